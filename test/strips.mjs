#!/usr/bin/env node
// Checks the diagram's printed strips. A page test isn't split into sheets, and can't see what's
// drawn at the moment that the browser is asked to print.
import assert from "node:assert/strict";
import { withTab } from "./chromium.mjs";
import { project, reading } from "./roads.mjs";

// Its 70 jobs are from 1 to 208 m long, and one of them crosses from a strip to the next.
const twentyKilometers = project("Twenty kilometers", 20_000, [
  reading("gravel", 0, 20_000, 100),
  reading("ruts", 0, 20_000, 0),
  ...Array.from({ length: 70 }, (_, i) => reading("gravel", i * 285, i * 288 + 1, 10)),
]);

// A tagged PDF has a tree for each figure, whose leaves name the sheet that they're drawn on.
async function sheetsOfEachStrip(tab) {
  const settings = { preferCSSPageSize: true, generateTaggedPDF: true };
  const pdf = atob((await tab.send("Page.printToPDF", settings)).data);
  const found = pdf.matchAll(/(\d+) 0 obj\n<<\/Type \/StructElem(.*?)endobj/gs);
  const tags = new Map([...found].map(([, id, tag]) => [id, tag]));
  const ids = (text, pattern) => [...text.matchAll(pattern)].map((match) => match[1]);
  const sheets = (tag = "") => [
    ...ids(tag, /\/Pg (\d+)/g),
    ...ids(tag.split("/K ")[1] ?? "", /(\d+) 0 R/g).flatMap((child) => sheets(tags.get(child))),
  ];

  const figures = [...tags.values()].filter((tag) => tag.includes("/S /Figure"));
  return figures.map((figure) => new Set(sheets(figure)).size);
}

// A name can be read if it lies within its job, or else clear of the lane and of every other name.
function countReadableNames() {
  const box = (element) => element.getBoundingClientRect();
  const meet = (a, b) => a.left < b.right && b.left < a.right && a.top < b.bottom && b.top < a.bottom;
  const names = [...document.querySelectorAll(".printed-strip .jobs b")];
  const readable = names.filter((name) => {
    const [own, job] = [box(name), box(name.parentElement)];
    const isClear = own.top >= job.bottom && !names.some((it) => it !== name && meet(box(it), own));
    return name.checkVisibility() && (isClear || (job.left <= own.left && own.right <= job.right));
  });

  return new Set(readable.map((name) => name.textContent)).size;
}

// Counts the strips and the work list's rows as the menu's item calls on the printer.
async function printFromTheMenu() {
  const count = (selector) => document.querySelectorAll(selector).length;
  const printed = new Promise((resolve) => {
    window.print = () => resolve([count(".printed-strip"), count(".work-list td b")]);
  });

  for (const label of ["Project", "Print the plan"]) {
    const controls = () => [...document.querySelectorAll("button, [role=menuitem]")];
    const find = () => controls().find((it) => it.textContent.trim() === label);
    while (!find()) await new Promise(requestAnimationFrame);
    find().click();
  }

  return printed;
}

async function check(tab, strips, jobs) {
  assert.deepEqual(await sheetsOfEachStrip(tab), Array(strips).fill(1));

  // This is as wide as a sheet of Letter is between its margins.
  await tab.resize(965, 700);
  assert.deepEqual(await tab.run(printFromTheMenu), [strips, jobs]);
  await tab.send("Emulation.setEmulatedMedia", { media: "print" });
  assert.equal(await tab.run(countReadableNames), jobs);
}

await withTab(
  (tab) => tab.load().then(() => check(tab, 2, 18)),
  (tab) => tab.open(twentyKilometers).then(() => check(tab, 4, 70)),
);
