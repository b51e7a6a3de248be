#!/usr/bin/env node
// Kills the browser soon after a change, and looks for the change when it starts again. A page test
// can close a tab, but not the browser.
import assert from "node:assert/strict";
import { setTimeout as sleep } from "node:timers/promises";
import { withTab } from "./chromium.mjs";

const countClauses = () => document.querySelectorAll(".clause").length;

async function openBesideClauses(tab) {
  await tab.resize(1400, 900);
  await tab.load();
}

async function deleteAClause(tab) {
  await openBesideClauses(tab);
  assert.equal(await tab.run(countClauses), 13);
  await tab.run(() => document.querySelector('[aria-label="Delete clause 1"]').click());

  // Chromium waits at least five seconds before it puts localStorage on disk.
  await sleep(3000);
}

async function findItGone(tab) {
  await openBesideClauses(tab);

  // What a crash took comes back a moment after the page opens.
  const deadline = Date.now() + 10_000;
  while ((await tab.run(countClauses)) !== 12 && Date.now() < deadline) await sleep(100);
  assert.equal(await tab.run(countClauses), 12, "the change was lost");
}

await withTab(deleteAClause, findItGone);
