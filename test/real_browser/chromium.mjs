// Serves the site and this folder's checks, and runs those in Chromium.
import { spawn, spawnSync } from "node:child_process";
import { EventEmitter, once } from "node:events";
import { mkdtempSync, readFile, rmSync } from "node:fs";
import { createServer } from "node:http";
import { tmpdir } from "node:os";
import { basename, join } from "node:path";

const chromium = process.env.CHROME_PATH ?? "chromium";

export const isInstalled = () => !spawnSync(chromium, ["--version"]).error;

function serve(site) {
  return createServer(({ url }, response) => {
    const path = url.startsWith("/checks/")
      ? join(import.meta.dirname, basename(url))
      : join(site, url === "/" ? "index.html" : url);
    readFile(path, (error, body) => {
      const type = path.endsWith("js") ? "text/javascript" : "text/html";
      response.writeHead(error ? 404 : 200, { "content-type": type }).end(body);
    });
  }).listen(0, "127.0.0.1");
}

// The DevTools protocol sends JSON messages, each of which ends with a zero byte. A reply is named
// by its request's id, and an event by its method.
function connect(browser) {
  const messages = new EventEmitter();
  let unread = "";
  browser.stdio[4].setEncoding("utf8").on("data", (chunk) => {
    const texts = (unread + chunk).split("\0");
    unread = texts.pop();
    for (const message of texts.map((text) => JSON.parse(text))) messages.emit(message.id ?? message.method, message);
  });

  let requests = 0;
  async function send(method, params, sessionId) {
    const id = ++requests;
    browser.stdio[3].write(JSON.stringify({ id, method, params, sessionId }) + "\0");
    const [{ result, error }] = await once(messages, id);
    if (error) throw new Error(`${method}: ${error.message}`);
    return result;
  }

  return { messages, send };
}

// Calls `use` with a function that runs one check, and throws if that fails.
export async function withChromium(site, use) {
  const server = serve(site);
  const profile = mkdtempSync(join(tmpdir(), "doubling-"));
  const flags = ["--headless", "--no-sandbox", "--remote-debugging-pipe", `--user-data-dir=${profile}`];
  const stdio = ["ignore", "ignore", "ignore", "pipe", "pipe"];
  const browser = spawn(chromium, flags, { stdio, timeout: 240_000 });
  const closed = once(browser, "exit").then(() => server.close());
  const { messages, send } = connect(browser);

  try {
    const { targetId } = await send("Target.createTarget", { url: "about:blank" });
    const { sessionId } = await send("Target.attachToTarget", { targetId, flatten: true });
    await send("Page.enable", {}, sessionId);
    await send("Page.addScriptToEvaluateOnNewDocument", { source: "localStorage.clear()" }, sessionId);

    await use(async (file, name) => {
      const url = `http://127.0.0.1:${server.address().port}/`;
      await Promise.all([once(messages, "Page.loadEventFired"), send("Page.navigate", { url }, sessionId)]);
      const expression = `import("/checks/${file}").then(({ checks }) => checks[${JSON.stringify(name)}]())`;
      const request = { expression, userGesture: true, awaitPromise: true };
      const { exceptionDetails } = await send("Runtime.evaluate", request, sessionId);
      if (exceptionDetails) throw new Error(`"${name}" failed. ${exceptionDetails.exception.description}`);
    });
  } finally {
    send("Browser.close");
    await closed;
    rmSync(profile, { recursive: true, force: true, maxRetries: 10 });
  }
}
