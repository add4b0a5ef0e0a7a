// The steps that checks share. These run in the page, and find a control by its label.

export const text = (selector) => document.querySelector(selector)?.textContent ?? "";

export const nextFrame = () => new Promise((resolve) => requestAnimationFrame(() => setTimeout(resolve)));

// Waits for a condition to give something true, and returns that.
export async function until(condition, what = condition) {
  const deadline = performance.now() + 30_000;
  while (performance.now() < deadline) {
    const answer = await condition();
    if (answer) return answer;
    await new Promise((resolve) => setTimeout(resolve, 100));
  }
  throw new Error(`This never became true: ${what}`);
}

function control(selector, label) {
  const labelOf = (it) => it.ariaLabel ?? (it.labels[0]?.firstChild ?? it).textContent;
  const find = () => [...document.querySelectorAll(selector)].find((it) => labelOf(it) === label);
  return until(find, `there's a control called "${label}"`);
}

// This and `fill` return once the page has been drawn again.
export async function press(label) {
  (await control("button", label)).click();
  await nextFrame();
}

export async function fill(label, value) {
  const field = await control("input, select, textarea", label);
  field.value = value;
  for (const event of ["input", "change"]) field.dispatchEvent(new Event(event, { bubbles: true }));
  await nextFrame();
}

export const linesOf = (count, lineFor) => Array.from({ length: count }, (_, row) => lineFor(row)).join("\n");

export async function typeIntoDialog(table) {
  await press("Paste a series");
  await fill("Values", table);
}

// This is the longest that a series may be, and one row in each hundred is silent.
async function pasteLongest(bells, lineFor) {
  await typeIntoDialog(linesOf(5000, (row) => lineFor(row, row % 100 === 50)));
  await press("Use this series");
  await until(() => text(".bells") === `0 of ${bells} bells`);
}

export const pasteLongestColumn = () => pasteLongest(12, (row, isSilent) => (isSilent ? 0 : row + 1));

// Its values go from 1,000 to 9,999,000.
export const pasteLongestTable = () =>
  pasteLongest(13, (row, isSilent) => `Day ${row},${isSilent ? "" : ` ${2 * row + 1}e3`}`);

export const compareWithAddition = () => fill("Compare with", "same_end");
