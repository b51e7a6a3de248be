#!/usr/bin/env node
// Prints a long work list to a PDF. A page test has the print styles, but isn't split into sheets,
// and doesn't drop backgrounds as a printer does.
import assert from "node:assert/strict";
import { withTab } from "./chromium.mjs";
import { project, reading } from "./roads.mjs";

const jobs = Array.from({ length: 150 }, (_, i) => ({ name: `S${i + 1}`, from: i * 100 }));

// Each job is followed by sound road, and the ditches weren't surveyed.
const manyJobs = project("Many jobs", 15_000, [
  reading("gravel", 0, 15_000, 100),
  reading("ruts", 0, 15_000, 0),
  ...jobs.map(({ from }) => reading("gravel", from, from + 20, 10)),
]);

await withTab(async (tab) => {
  await tab.open(manyJobs);
  const settings = { preferCSSPageSize: true, printBackground: false, generateTaggedPDF: true };
  const pdf = atob((await tab.send("Page.printToPDF", settings)).data);
  assert(pdf.match(/\/Type \/Page\b/g).length > 2, "the list should take several sheets");

  // A tagged PDF has the label of each button that's drawn on one of its sheets.
  const printed = [...pdf.matchAll(/Show (S\d+) in the diagram/g)].map((match) => match[1]);
  assert.deepEqual(printed, jobs.map(({ name }) => name));

  // The only patterns on this page are the hatching.
  assert(pdf.includes("/Type /Pattern"), "unknown road isn't hatched on paper");
});
