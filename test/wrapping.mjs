#!/usr/bin/env node
// Checks that no note of the example breaks between a number and its unit. A page test can't see
// where a line breaks, and reads every kind of space alike.
import assert from "node:assert/strict";
import { withTab } from "./chromium.mjs";

// Opens one of the lists' tabs, if this layout has it, and counts the lines of each length there.
async function measureLengths(title, selector) {
  const tabs = [...document.querySelectorAll("[role=tab]")];
  tabs.find((tab) => tab.textContent.startsWith(title))?.click();
  while (!document.querySelector(selector)?.checkVisibility()) {
    await new Promise(requestAnimationFrame);
  }

  const texts = [...document.querySelectorAll(selector)].flatMap((note) => [...note.childNodes]);
  return texts.flatMap((text) =>
    [...text.data.matchAll(/[\d,]+\sm\b/g)].map((length) => {
      const range = new Range();
      range.setStart(text, length.index);
      range.setEnd(text, length.index + length[0].length);
      return { note: text.data, lines: range.getClientRects().length };
    }),
  );
}

const notes = { "Work list": ".work-list td :is(.muted, .warning)", Clauses: ".clause .effect" };

await withTab(async (tab) => {
  await tab.load();
  for (const width of [1280, 1240, 1024, 834, 820, 700, 360]) {
    await tab.resize(width, 4000);
    await tab.run(() => new Promise((drawn) => requestAnimationFrame(() => setTimeout(drawn))));

    for (const [title, selector] of Object.entries(notes)) {
      const lengths = await tab.run(measureLengths, title, selector);
      assert(lengths.length > 0, `${title} has no lengths at ${width} px`);
      for (const { note, lines } of lengths) {
        assert.equal(lines, 1, `“${note}” breaks inside a length at ${width} px`);
      }
    }
  }
});
