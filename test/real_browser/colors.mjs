// Checks the colors of the table of stretches.
import { fill, pasteLongestTable, until } from "./page.mjs";

const channels = (color) => color.match(/[\d.]+/g).map(Number);
const brightness = (color) => channels(color).slice(0, 3).reduce((sum, channel) => sum + channel, 0);

function hasNoGrayRows() {
  const parts = [...document.querySelectorAll("section :is(table, thead, tbody, tr, th, td)")];
  return parts.length > 0 && parts.every((part) => {
    const [red, , blue, opacity] = channels(getComputedStyle(part).backgroundColor);
    return opacity === 0 || blue > red + 15;
  });
}

function hasClearButton() {
  const button = document.querySelector("tr:has([aria-current=true]) .choose");
  const { backgroundColor, borderTopColor, borderTopWidth } = getComputedStyle(button);
  const outline = parseFloat(borderTopWidth) > 0 ? brightness(borderTopColor) : 0;
  const row = Math.max(...["td", "tr"].map((tag) => brightness(getComputedStyle(button.closest(tag)).backgroundColor)));
  return Math.max(outline, brightness(backgroundColor)) > row + 150;
}

export const checks = {
  async "each part of the table is clear or tinted blue, whichever row is lit"() {
    await pasteLongestTable();
    await until(hasNoGrayRows);
    await fill("Moment", "1000");
    await until(hasNoGrayRows);
  },

  async "the lit row's button has a fill or an outline that's well brighter than the row"() {
    await pasteLongestTable();
    await until(hasClearButton);
  },
};
