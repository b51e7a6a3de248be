#!/usr/bin/env node
// Checks from the pixels that unknown road never looks like sound road. A page test sees only the
// name of a block's tone, and not what the style sheets make of it.
import assert from "node:assert/strict";
import { withTab } from "./chromium.mjs";
import { project, reading } from "./roads.mjs";

const light = { name: "prefers-color-scheme", value: "light" };
const dark = { name: "prefers-color-scheme", value: "dark" };
const highContrast = { name: "forced-colors", value: "active" };

const looks = {
  light: { features: [light] },
  dark: { features: [dark] },
  "light high contrast": { features: [light, highContrast] },
  "dark high contrast": { features: [dark, highContrast] },
  print: { media: "print" },
};

const treatments = ["light_grading", "heavy_grading", "new_gravel", "ditch_cleaning", "ditch_recutting"];

// Both layers are unknown from 0 to 200. From 900 on, there are ruts but no gravel reading.
const everyTone = project("Every tone", 1000, [
  reading("gravel", 200, 900, 100),
  reading("gravel", 550, 600, 10),
  reading("ruts", 200, 600, 0),
  reading("ruts", 600, 700, 30),
  reading("ruts", 700, 1000, 60),
  reading("ditches", 200, 600, 0),
  reading("ditches", 600, 800, 40),
  reading("ditches", 800, 1000, 80),
]);

// With a budget but no rates, no job is funded.
const noneFunded = { ...everyTone, budget: 0 };

const oneUnknownMeter = project("One unknown meter", 60_000, [
  reading("ditches", 0, 10_000, 0),
  reading("ditches", 10_001, 60_000, 0),
]);

async function takePicture(tab, look) {
  await tab.send("Emulation.setEmulatedMedia", looks[look]);
  await tab.run(() => Promise.allSettled(document.getAnimations().map((it) => it.finished)));
  const { data } = await tab.send("Page.captureScreenshot");
  return { tab, look, png: data };
}

// Returns the colors in a patch of each match. The usual patch is clear of its border and its label.
async function patches({ tab, png }, selector, patch = { x: 2, y: 2, width: 8, height: 4 }) {
  const found = await tab.run(readPatchesInPage, png, selector, patch);
  assert(found.length > 0, `nothing shows for ${selector}`);
  return found;
}

async function readPatchesInPage(png, selector, { x, y, width, height }) {
  const bytes = Uint8Array.from(atob(png), (char) => char.charCodeAt(0));
  const image = await createImageBitmap(new Blob([bytes]));
  const canvas = new OffscreenCanvas(image.width, image.height).getContext("2d");
  canvas.drawImage(image, 0, 0);
  const shown = [...document.querySelectorAll(selector)].filter((it) => it.checkVisibility());
  return shown.map((element) => {
    const { left, top } = element.getBoundingClientRect();
    const { data } = canvas.getImageData(Math.round(left) + x, Math.round(top) + y, width, height);
    return Array.from({ length: width * height }, (_, i) => [...data.slice(i * 4, i * 4 + 3)]);
  });
}

const gray = ([red, green, blue]) => 0.3 * red + 0.59 * green + 0.11 * blue;
const isGreen = ([red, green, blue]) => green > Math.max(red, blue) + 2;
const areAlike = (a, b) => a.every((channel, i) => Math.abs(channel - b[i]) < 16);
const isPlain = (patch) => patch.every((color) => areAlike(color, patch[0]));

// Stripes have to show in gray too, for a printer with no colors or an eye that confuses them.
function isHatched(patch) {
  const grays = patch.map(gray);
  return Math.max(...grays) - Math.min(...grays) >= 30;
}

async function checkTones(picture) {
  const { look } = picture;
  const painted = (tone) => patches(picture, `:is(.block.mark, .swatch)[data-tone=${tone}]`);
  for (const patch of await painted("unknown")) {
    assert(isHatched(patch), `${look}: unknown road isn't hatched`);
    assert(!patch.some(isGreen), `${look}: unknown road is green`);
  }

  for (const patch of await patches(picture, ".doubt")) {
    assert(isHatched(patch), `${look}: partly surveyed work isn't hatched`);
  }

  // Every other tone is one plain color, which is its own, and is the same in the key.
  const tones = ["sound", ...treatments];
  const seen = [];
  for (const tone of tones) {
    const colors = (await painted(tone)).flat();
    assert(isPlain(colors), `${look}: ${tone} isn't one plain color`);
    assert(!seen.some((other) => areAlike(other, colors[0])), `${look}: ${tone} looks like another`);
    seen.push(colors[0]);
  }
}

// The mark is black and white, and under it each job has the same plain color as in the key.
async function checkUnfunded(picture) {
  const { look } = picture;
  for (const patch of await patches(picture, ".block.unfunded", { x: 2, y: 1, width: 8, height: 4 })) {
    const grays = patch.map(gray);
    assert(Math.max(...grays) - Math.min(...grays) >= 200, `${look}: unfunded work isn't marked`);
  }

  const body = { x: 2, y: 8, width: 8, height: 16 };
  for (const tone of treatments) {
    const [key] = await patches(picture, `.legend [data-tone=${tone}]`);
    const jobs = await patches(picture, `.jobs [data-tone=${tone}]`, body);
    assert(isPlain([...key, ...jobs.flat()]), `${look}: unfunded ${tone} has lost its color`);
  }
}

// The meter is far under a pixel wide, and the sound road beside it is drawn later.
async function checkOneMeter(picture) {
  const [[sound]] = await patches(picture, ".drainage [data-tone=sound]");
  const edge = { x: 0, y: 2, width: 2, height: 4 };
  for (const patch of await patches(picture, ".drainage [data-tone=unknown]", edge)) {
    const standsOut = patch.every((color) => Math.abs(gray(color) - gray(sound)) >= 30);
    assert(standsOut, `${picture.look}: one unknown meter doesn't show`);
  }
}

await withTab(async (tab) => {
  await tab.resize(1280, 1600);
  const checks = [[everyTone, checkTones], [oneUnknownMeter, checkOneMeter], [noneFunded, checkUnfunded]];
  for (const [road, check] of checks) {
    await tab.open(road);
    for (const look of Object.keys(looks)) await check(await takePicture(tab, look));
  }
});
