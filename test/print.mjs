#!/usr/bin/env node
// Prints the page with Chromium's default settings, and reads back what's on the paper.
import assert from "node:assert/strict";
import { withPrinter } from "./support/printer.mjs";

const [meets, stalled, slipping] = ["#23733d", "#b8451a", "#8c1630"];
const [natives, weeds, bare, undisturbed] = ["#2c7a45", "#b8409c", "#ead9bd", "#1f4029"];

// How many shapes of each color there are, in each part of the page.
const expected = {
  "#scorecard .mark": { [meets]: 9, [stalled]: 6, [slipping]: 4 },
  ".plan .mark": { [meets]: 2, [stalled]: 1, [slipping]: 1 },
  ".legend .mark": { [meets]: 1, [stalled]: 1, [slipping]: 1 },
  ".legend .swatch": { [natives]: 1, [weeds]: 1, [bare]: 1, [undisturbed]: 1 },
};

const countColored = (fills) => fills.filter((fill) => fill !== "#ffffff").length;

await withPrinter(async (page) => {
  for (const scheme of ["light", "dark"]) {
    await page.open(scheme);
    for (const [part, counts] of Object.entries(expected)) {
      const fills = await page.print(part);
      for (const [color, count] of Object.entries(counts)) {
        const printed = fills.filter((fill) => fill === color).length;
        assert.equal(printed, count, `${part} in ${color}, from ${scheme} mode`);
      }
    }
  }

  // Whatever is drawn as a background, and in whichever table, a printout mustn't go without it.
  await page.click("[aria-label='Ore pad in 2023: Slipping']");
  for (const tab of [1, 2, 3, 4]) {
    await page.click(`[role=tab]:nth-of-type(${tab})`);
    const usual = await page.print("*");
    const complete = await page.print("*", { printBackground: true });
    assert.equal(countColored(usual), countColored(complete), `shapes, with tab ${tab} open`);
  }
});
