// Checks that samples reach the output while the longest series plays, and then stop.
import { compareWithAddition, fill, pasteLongestColumn, pasteLongestTable, press, text, until } from "./page.mjs";

// Returns a function that gives the loudest of the latest samples. The page connects to the speakers
// when it first plays, so this has to come before that.
function tapOutput() {
  const connect = AudioNode.prototype.connect;
  let analyser;
  AudioNode.prototype.connect = function (target) {
    if (target instanceof AudioDestinationNode) analyser = connect.call(this, new AnalyserNode(this.context));
    return connect.call(this, target);
  };

  return () => {
    if (!analyser) return 0;
    const samples = new Float32Array(analyser.fftSize);
    analyser.getFloatTimeDomainData(samples);
    return Math.max(...samples);
  };
}

// Makes a check that takes these steps, and then plays and pauses.
const playsAfter = (...steps) => async () => {
  const peak = tapOutput();
  for (const step of steps) await step();

  // Moving to a moment sounds briefly, which mustn't be taken for the listen.
  await until(() => peak() < 0.001);
  await press(text(".play"));
  await until(() => peak() > 0.05);
  await press("Pause");
  await until(() => peak() < 0.001 && text(".play") === "Play");
};

async function hearOnlyAddition() {
  await compareWithAddition();
  await press("Mute the left voice");
  await until(() => document.querySelector("[aria-label='Mute the left voice']").ariaPressed === "true");
  await until(() => text(".voice-1 .trend").endsWith("adds 2,000 per step"));
}

// From 2,001,000 to 9,999,000 there are two doublings.
async function choosePeriod() {
  await fill("From", "Day 1000");
  await until(() => text(".kept").includes("4,000 of 5,000 rows") && text(".bells") === "0 of 2 bells");
}

// The last 12 rows go from 9,977,000 to 9,999,000.
async function average() {
  await fill("Average over", "12");
  await fill("Moment", "1000");
  await until(() => text(".value") === "9,988,000");
}

export const checks = {
  "a single column sounds": playsAfter(pasteLongestColumn),
  "a typed table's steady addition sounds": playsAfter(pasteLongestTable, hearOnlyAddition),
  "it sounds in a period": playsAfter(pasteLongestTable, hearOnlyAddition, choosePeriod),
  "it sounds through that period's averages": playsAfter(pasteLongestTable, hearOnlyAddition, choosePeriod, average),
};
