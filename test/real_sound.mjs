#!/usr/bin/env node
// Page tests stop at the Speaker port. This opens the built site in Chromium, pastes the longest
// series that's allowed, and checks that samples reach the output while it plays, and then stop.
// It does that for a single column, for the steady addition of a typed table, for a period of that
// table, and for its averages. It then times series with blank or long labels, and checks that the
// dialog lists 5,000 rows within a second of a change.
import { spawn, spawnSync } from "node:child_process";
import { once } from "node:events";
import { mkdtempSync, readFile, rmSync, writeFileSync } from "node:fs";
import { createServer } from "node:http";
import { tmpdir } from "node:os";
import { join } from "node:path";
import { setTimeout as sleep } from "node:timers/promises";

const { SITE, SKIP_FILE, CHROME_PATH: chromium = "chromium" } = process.env;

if (spawnSync(chromium, ["--version"]).error) {
  writeFileSync(SKIP_FILE, "Chromium wasn't found.");
  process.exit(0);
}

// This runs in the page, and taps whatever is connected to the speakers.
function tapOutput() {
  const connect = AudioNode.prototype.connect;
  AudioNode.prototype.connect = function (target) {
    if (target instanceof AudioDestinationNode) {
      const analyser = connect.call(this, new AnalyserNode(this.context));
      window.peak = () => {
        const samples = new Float32Array(analyser.fftSize);
        analyser.getFloatTimeDomainData(samples);
        return Math.max(...samples);
      };
    }
    return connect.call(this, target);
  };
}

// This runs in the page too. It returns true once the series is the one that's chosen.
function pasteLongest(bells, lineFor) {
  if (document.querySelector(".bells").textContent === `0 of ${bells} bells`) return true;
  const buttons = [...document.querySelectorAll("button")];
  const press = (name) => buttons.find((button) => button.textContent === name).click();
  const field = document.querySelector("textarea");
  if (!field) return press("Paste a series");
  if (field.value) return press("Use this series");
  field.value = Array.from({ length: 5000 }, (_, row) => lineFor(row)).join("\n");
  field.dispatchEvent(new Event("input", { bubbles: true }));
}

// So does this. It returns true once steady addition is the only voice that's heard.
function hearAddition() {
  const menu = document.querySelectorAll("select")[1];
  if (menu.value !== "same_end") {
    menu.value = "same_end";
    menu.dispatchEvent(new Event("change", { bubbles: true }));
    return false;
  }
  const mute = document.querySelector("[aria-label='Mute the left voice']");
  if (mute.ariaPressed !== "true") return mute.click();
  return document.querySelector(".voice-1 .trend").textContent.endsWith("adds 2,000 per step");
}

// So does this. From 2,001,000 to 9,999,000 there are two doublings.
function choosePeriod() {
  const field = document.querySelector(".period input");
  field.value = "Day 1000";
  field.dispatchEvent(new Event("change", { bubbles: true }));
  const text = (selector) => document.querySelector(selector).textContent;
  return text(".kept").includes("4,000 of 5,000 rows") && text(".bells") === "0 of 2 bells";
}

// So does this. The last 12 rows go from 9,977,000 to 9,999,000.
function averageLongest() {
  const [menu, moment] = document.querySelectorAll(".adjustments select, [aria-label='Moment']");
  menu.value = "12";
  menu.dispatchEvent(new Event("change", { bubbles: true }));
  moment.value = "1000";
  moment.dispatchEvent(new Event("input", { bubbles: true }));
  return new Promise(requestAnimationFrame).then(() => document.querySelector(".value").textContent === "9,988,000");
}

// Page tests can't see colors. Each of the stretch table's is either clear or tinted blue.
function hasNoGrayRows() {
  const parts = [...document.querySelectorAll("section :is(table, thead, tbody, tr, th, td)")];
  return parts.length > 0 && parts.every((part) => {
    const [red, , blue, opacity] = getComputedStyle(part).backgroundColor.match(/[\d.]+/g).map(Number);
    return opacity === 0 || blue > red + 15;
  });
}

// The lit row's button has a fill or an outline that's well brighter than the row.
function hasClearButton() {
  const button = document.querySelector("tr:has([aria-current=true]) .choose");
  const brightness = (color) => color.match(/[\d.]+/g).slice(0, 3).reduce((sum, part) => sum + Number(part), 0);
  const { backgroundColor, borderTopColor, borderTopWidth } = getComputedStyle(button);
  const outline = parseFloat(borderTopWidth) > 0 ? brightness(borderTopColor) : 0;
  const row = Math.max(...["td", "tr"].map((tag) => brightness(getComputedStyle(button.closest(tag)).backgroundColor)));
  return Math.max(outline, brightness(backgroundColor)) > row + 150;
}

// This runs in the page, and pastes a table. It returns true if that's ready within `limit_ms`, and
// if multiplying and averaging it are each answered within a second.
async function answersInTime(labels, limit_ms) {
  const isDoneWithin = async (ms, change) => {
    const began = performance.now();
    await change();
    await new Promise((resolve) => requestAnimationFrame(() => setTimeout(resolve)));
    return performance.now() - began < ms;
  };
  const fill = (selector, value, event) => {
    document.querySelector(selector).value = value;
    document.querySelector(selector).dispatchEvent(new Event(event, { bubbles: true }));
  };
  const press = (name) => [...document.querySelectorAll("button")].find((it) => it.textContent === name).click();
  const shows = (selector, text) => document.querySelector(selector).textContent.includes(text);
  const lines = labels.map((label, row) => `${label}\t${100 * (row + 1)}`);

  await isDoneWithin(0, () => press("Paste a series"));
  await isDoneWithin(0, () => fill("textarea", `Town\tPeople\n${lines.join("\n")}`, "input"));
  return (await isDoneWithin(limit_ms, () => press("Use this series")))
    && shows(".kept", `of ${labels.length.toLocaleString("en")} rows`)
    && (await isDoneWithin(1000, () => fill(".adjustments input", "3", "input")))
    && shows(".value", "300")
    && (await isDoneWithin(1000, () => fill(".adjustments select", "7", "change")))
    && shows(".averages", "7 rows");
}

// And this. It returns true once the last of 5,000 rows has been listed, in time.
async function listLongest() {
  const field = document.querySelector("textarea");
  if (!field) return document.querySelector(".masthead button").click();
  const nextFrame = () => new Promise((resolve) => requestAnimationFrame(() => setTimeout(resolve)));
  const rows = Array.from({ length: 4999 }, (_, row) => `${row + 1}, ${5000 - row}`);
  const began = performance.now();
  field.value = `Years ago, People\n0, lots ${began}\n${rows.join("\n")}`;
  field.dispatchEvent(new Event("input", { bubbles: true }));
  await nextFrame();
  const list = document.querySelector(".rows");
  list.scrollTop = list.scrollHeight;
  await nextFrame();
  const isListed = list.textContent.endsWith(`0 years agoSilent: “lots ${began}” couldn’t be read`);
  return isListed && performance.now() - began < 1000;
}

const server = createServer((request, response) => {
  const name = request.url === "/" ? "index.html" : request.url;
  readFile(join(SITE, name), (error, body) => {
    const type = name.endsWith("js") ? "text/javascript" : "text/html";
    response.writeHead(error ? 404 : 200, { "content-type": type }).end(body);
  });
}).listen(0, "127.0.0.1");

const profile = mkdtempSync(join(tmpdir(), "doubling-"));
const flags = ["--headless", "--no-sandbox", "--remote-debugging-pipe", `--user-data-dir=${profile}`];
const stdio = ["ignore", "ignore", "ignore", "pipe", "pipe"];
const browser = spawn(chromium, flags, { stdio, timeout: 120_000 });

// The DevTools protocol sends JSON messages, each of which ends with a zero byte.
const replies = [];
let unread = "";
browser.stdio[4].on("data", (chunk) => {
  const messages = (unread + chunk).split("\0");
  unread = messages.pop();
  for (const { id, result } of messages.map((text) => JSON.parse(text))) replies[id - 1]?.(result);
});

function send(method, params, sessionId) {
  return new Promise((resolve) => {
    const id = replies.push(resolve);
    browser.stdio[3].write(JSON.stringify({ id, method, params, sessionId }) + "\0");
  });
}

async function waitUntil(expression, session) {
  const request = { expression, userGesture: true, awaitPromise: true };
  for (let tries = 0; tries < 300; tries++) {
    const reply = await send("Runtime.evaluate", request, session);
    if (reply?.result.value === true) return;
    await sleep(100);
  }
  throw new Error(`This never became true: ${expression}`);
}

async function playAndPause(session) {
  const pressesPlay = "document.querySelector('.play').click(), true";
  await waitUntil(pressesPlay, session);
  await waitUntil("peak() > 0.05", session);
  await waitUntil(pressesPlay, session);
  await waitUntil("peak() < 0.001 && document.querySelector('.play').textContent === 'Play'", session);
}

const closed = once(browser, "exit").then(() => server.close());
try {
  const { targetId } = await send("Target.createTarget", { url: "about:blank" });
  const { sessionId: session } = await send("Target.attachToTarget", { targetId, flatten: true });
  await send("Page.enable", {}, session);
  await send("Page.addScriptToEvaluateOnNewDocument", { source: `(${tapOutput})()` }, session);
  await send("Page.navigate", { url: `http://127.0.0.1:${server.address().port}/` }, session);

  const single = (row) => (row % 100 === 50 ? 0 : row + 1);
  await waitUntil(`(${pasteLongest})(12, ${single})`, session);
  await playAndPause(session);

  const typed = (row) => `Day ${row},${row % 100 === 50 ? "" : ` ${2 * row + 1}e3`}`;
  await waitUntil(`(${pasteLongest})(13, ${typed})`, session);
  await waitUntil(`(${hearAddition})()`, session);
  await playAndPause(session);

  await waitUntil(`(${choosePeriod})()`, session);
  await playAndPause(session);

  await waitUntil(`(${averageLongest})()`, session);
  await playAndPause(session);

  await waitUntil(`(${hasNoGrayRows})()`, session);
  await waitUntil("document.querySelector(\"[aria-label='Back to the start']\").click(), true", session);
  await waitUntil(`(${hasClearButton})()`, session);

  const firstNamed = (rows, rest) => ["Bellwether", ...Array(rows - 1).fill(rest)];
  for (const [labels, limit_ms] of [
    [["May", "June"], 500],
    [Array(4).fill("Before the railway was built"), 500],
    [firstNamed(200, ""), 1000],
    [firstNamed(5000, ""), 2000],
    [firstNamed(5000, "\u200b"), 2000],
  ]) {
    await waitUntil(`(${answersInTime})(${JSON.stringify(labels)}, ${limit_ms})`, session);
  }

  await waitUntil(`(${listLongest})()`, session);
} finally {
  send("Browser.close");
  await closed;
  rmSync(profile, { recursive: true, force: true, maxRetries: 10 });
}
