#!/usr/bin/env node
// Page tests stop at the Speaker port, can't see colors, and run on a simulated clock. This opens
// the built site in Chromium to check those things. Each check runs in the page, which it's given
// afresh. They take turns, so that none slows one that's being timed.
import { writeFileSync } from "node:fs";
import { isInstalled, withChromium } from "./real_browser/chromium.mjs";

if (!isInstalled()) {
  writeFileSync(process.env.SKIP_FILE, "Chromium wasn't found.");
  process.exit(0);
}

await withChromium(process.env.SITE, async (runCheck) => {
  for (const file of ["sound.mjs", "colors.mjs", "speed.mjs"]) {
    const { checks } = await import(`./real_browser/${file}`);
    for (const name of Object.keys(checks)) {
      console.log(`${file}: ${name}`);
      await runCheck(file, name);
    }
  }
});
