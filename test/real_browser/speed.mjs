// Checks that the page answers promptly. A busy machine may hold up one try, so a check that's late
// is tried again.
import {
  compareWithAddition, fill, linesOf, nextFrame, pasteLongestColumn, pasteLongestTable, press, text, typeIntoDialog,
  until,
} from "./page.mjs";

async function isDoneWithin(limit_ms, change) {
  const began = performance.now();
  await change();
  return performance.now() - began < limit_ms;
}

// The page has the most to do when it keeps long series, and is comparing.
async function makeBusy() {
  await pasteLongestColumn();
  await pasteLongestTable();
  await compareWithAddition();
}

// Makes a check that a table with these labels is ready within `limit_ms`, and that multiplying and
// averaging it are each answered within a second.
const answersInTime = (labels, limit_ms) => async () => {
  await makeBusy();
  await until(async () => {
    await typeIntoDialog(`Town\tPeople\n${linesOf(labels.length, (row) => `${labels[row]}\t${100 * (row + 1)}`)}`);
    return (await isDoneWithin(limit_ms, () => press("Use this series")))
      && text(".kept").includes(`of ${labels.length.toLocaleString("en")} rows`)
      && (await isDoneWithin(1000, () => fill("Multiply by", "3")))
      && text(".value").includes("300")
      && (await isDoneWithin(1000, () => fill("Average over", "7")))
      && text(".averages").includes("7 rows");
  });
};

const firstNamed = (rows, rest) => ["Bellwether", ...Array(rows - 1).fill(rest)];

// The last row to be played has a new `word` each time, so an earlier try's list can't pass.
async function listsLongest() {
  const word = `lots ${performance.now()}`;
  const table = `Years ago, People\n0, ${word}\n${linesOf(4999, (row) => `${row + 1}, ${5000 - row}`)}`;
  const isInTime = await isDoneWithin(1000, async () => {
    await fill("Values", table);
    const list = document.querySelector(".rows");
    list.scrollTop = list.scrollHeight;
    await nextFrame();
  });
  return isInTime && text(".rows").endsWith(`0 years agoSilent: “${word}” couldn’t be read`);
}

export const checks = {
  "two names are ready in half a second": answersInTime(["May", "June"], 500),
  "four long names are ready in half a second": answersInTime(Array(4).fill("Before the railway was built"), 500),
  "200 rows with blank labels are ready in a second": answersInTime(firstNamed(200, ""), 1000),
  "5,000 rows with blank labels are ready in two seconds": answersInTime(firstNamed(5000, ""), 2000),
  "5,000 rows with unseen labels are ready in two seconds": answersInTime(firstNamed(5000, "\u200b"), 2000),

  async "the dialog lists 5,000 rows within a second of a change"() {
    await makeBusy();
    await press("Paste a series");
    await until(listsLongest);
  },
};
