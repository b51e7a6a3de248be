#!/usr/bin/env node
// Checks that a change takes as long as its survey calls for, whatever the road's length or the
// figure for folding. Times are only compared with each other, so a slow machine passes too.
import assert from "node:assert/strict";
import { withTab } from "./chromium.mjs";
import { project, reading } from "./roads.mjs";

// The same 1,500 readings, each `stride` meters long.
function surveyedRoad(stride, foldLimit) {
  const readings = Object.entries({ gravel: 151, ruts: 71, ditches: 101 }).flatMap(([measure, top]) =>
    Array.from({ length: 500 }, (_, i) => reading(measure, i * stride, (i + 1) * stride, (i * i) % top)),
  );

  const name = `${stride / 2} km with folding at ${foldLimit}`;
  const road = { ...project(name, 500 * stride, readings), fold_limit: foldLimit };
  for (const effect of [{ bridge: stride }, { minimum: 2 * stride }]) {
    road.clauses.push({ treatment: "heavy_grading", effect, is_on: true });
  }

  return road;
}

async function typeAmount(amount) {
  const field = document.querySelector("[aria-label='Clause 1 test 1 amount']");
  field.focus();
  field.select();
  document.execCommand("insertText", false, amount);
  await new Promise((drawn) => requestAnimationFrame(() => setTimeout(drawn)));
}

// This is the processor's time, which leaves out any wait for the scripts that run beside this one.
async function quickestChange(tab) {
  await tab.send("Performance.enable", { timeDomain: "threadTicks" });
  const clock = async () => {
    const { metrics } = await tab.send("Performance.getMetrics");
    return metrics.find(({ name }) => name === "ThreadTime").value * 1000;
  };

  const times = [];
  for (const amount of ["40", "45", "50", "55", "60", "50"]) {
    const start = await clock();
    await tab.run(typeAmount, amount);
    times.push(Math.round((await clock()) - start));
  }

  return Math.min(...times);
}

await withTab(async (tab) => {
  await tab.resize(1440, 900);
  const roads = [surveyedRoad(4, 0), surveyedRoad(400, 0), surveyedRoad(400, 1000)];
  const times = roads.map(() => Infinity);
  for (let round = 0; round < 3; round++) {
    for (const [i, road] of roads.entries()) {
      await tab.send("Page.navigate", { url: "about:blank" });
      const origin = new URL(tab.address).origin;
      await tab.send("Storage.clearDataForOrigin", { origin, storageTypes: "all" });
      await tab.open(road);
      times[i] = Math.min(times[i], await quickestChange(tab));
    }
  }

  const report = roads.map(({ road }, i) => `${road.name}: ${times[i]} ms`).join("\n");
  console.log(report);
  assert(Math.max(...times) < 2 * times[0], "A long road takes twice as long as a short one.");
});
