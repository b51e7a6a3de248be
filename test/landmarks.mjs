#!/usr/bin/env node
// Checks that no landmark hides another, on crowded roads. A page test can't see how much of a name
// is left once it's cut short.
import assert from "node:assert/strict";
import { withTab } from "./chromium.mjs";
import { project } from "./roads.mjs";

const names = ["Dip", "Culvert", "Kalembwa market and livestock yard"];

// The landmarks are in no order, and crowd around the ends of the printed and the zoomed strips.
function crowdedRoad(seed) {
  const below = (limit) => (seed = (seed * 48271) % 2147483647) % limit;
  const pick = (choices) => choices[below(choices.length)];
  const crowded = project(`Road ${seed}`, 8400, []);
  crowded.road.landmarks = Array.from({ length: 3 + below(12) }, (_, i) => {
    const at = pick([0, 4200, 5250, 6300, 8400, 8400]) - below(pick([1, 20, 400, 1500]));
    return { at: Math.abs(at), name: `${pick(names)} ${i}` };
  });

  return crowded;
}

// Gives the left and right edges of each mark, and of what shows of each name.
async function measureStrips() {
  await new Promise((drawn) => requestAnimationFrame(() => setTimeout(drawn)));
  const box = (element) => element.getBoundingClientRect().toJSON();
  const axes = [...document.querySelectorAll(".axis .track")].filter((it) => it.checkVisibility());
  return axes.map((axis) => ({
    track: box(axis),
    caption: axis.closest("figure, section").querySelector("figcaption, .zoom small").textContent,
    shown: [...axis.querySelectorAll(".landmark")].map((landmark) => {
      const { left, right } = box(landmark);
      const mark = landmark.clientLeft > 0 ? [left, left + 2] : [right - 2, right];
      const text = document.createTreeWalker(landmark, NodeFilter.SHOW_TEXT).nextNode();
      const range = new Range();
      range.selectNode(text);
      const [whole, room] = [box(range), box(text.parentElement)];
      const label = [Math.max(whole.left, room.left), Math.min(whole.right, room.right)];
      return { name: text.data, mark, label, wholeWidth: whole.width };
    }),
  }));
}

function checkStrip({ track, caption, shown }, road) {
  const [from, to] = caption.split(" to ").map((place) => Number(place.replace("+", "")));
  const inView = road.landmarks.filter(({ at }) => from <= at && at <= to);
  const meet = (a, b) => Math.max(a[0], b[0]) < Math.min(a[1], b[1]);
  assert.equal(shown.length, inView.length);

  for (const { at, name } of inView) {
    const it = `On ${road.name}, ${caption} at ${track.width} px, “${name}”`;
    const { mark, label, wholeWidth } = shown.find((other) => other.name === name);
    const others = shown.filter((other) => other.name !== name);
    const x = track.left + ((at - from) / (to - from)) * track.width;
    assert(meet(mark, [x - 0.1, x + 0.1]), `${it} is marked in the wrong place`);

    for (const other of others) {
      assert(!meet(label, other.mark), `${it} lies over the mark of “${other.name}”`);
      assert(!meet(label, other.label), `${it} lies over “${other.name}”`);
    }

    const width = label[1] - label[0];
    assert(width <= 0 || meet(label, [mark[0] - 5, mark[1] + 5]), `${it} is far from its mark`);

    // Leaving every name out would pass the checks above.
    const isAlone = !others.some((other) => meet(other.mark, [x - 100, x + 100]));
    assert(!isAlone || width >= Math.min(wholeWidth - 1, 15), `${it} has room, but doesn't show`);
  }
}

await withTab(async (tab) => {
  for (let seed = 1; seed <= 24; seed++) {
    const width = [1440, 965, 360][seed % 3];
    await tab.resize(width, 900);
    await tab.send("Emulation.setEmulatedMedia", { media: "screen" });
    const crowded = crowdedRoad(seed);
    await tab.open(crowded);

    const strips = [];
    for (let zoom = 0; zoom < 4; zoom++) {
      strips.push(...(await tab.run(measureStrips)));
      await tab.run(() => document.querySelector("[aria-label='Zoom in']").click());
    }

    await tab.send("Emulation.setEmulatedMedia", { media: "print" });
    await tab.run(async () => {
      while (!document.querySelector(".printed-strip")) await new Promise(requestAnimationFrame);
    });
    strips.push(...(await tab.run(measureStrips)));
    assert.equal(strips.length, 6);
    for (const strip of strips) checkStrip(strip, crowded.road);
  }
});
