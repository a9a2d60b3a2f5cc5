#!/usr/bin/env node
// Checks the pixels of nests whose crossings crowd together.
import assert from "node:assert/strict";
import { withPage } from "./chromium.mjs";

const range = (count) => [...Array(count).keys()];
const radians = (degrees) => (degrees * Math.PI) / 180;
const polar = (radius, degrees) => [Math.cos, Math.sin].map((f) => radius * f(radians(degrees)));

// `isRaised(first, second)` says whether the first twig is on top at the crossing of that name.
function planOf(twigs, isRaised) {
  return {
    ring: 40,
    twigs: twigs.map(({ x, y, heading, length, bend }, grain) => ({
      grain,
      length,
      bend,
      pose: { x, y, heading },
      raised: range(twigs.length).filter((other) => other !== grain && isRaised(grain, other)),
    })),
  };
}

const inTurn = (first, second) => ((first + second) % 2 === 1) === first < second;

const wreath = range(20).map((at) => {
  const [x, y] = polar(70, 18 * at).map(Math.round);
  return { x, y, heading: (18 * at + 90) % 360, length: 560, bend: 150 };
});

async function aWreathHasARimOfBark(page) {
  await page.show(planOf(wreath, inTurn));
  assert.equal(await page.count("#board .grip-held"), 20);
  const rim = range(360).flatMap((degrees) => range(11).map((out) => polar(70 + out, degrees)));
  const held = [0xbb, 0x71, 0x40];
  const colors = await page.colorsAt(rim);
  const bark = colors.filter((color) => color.every((part, at) => Math.abs(part - held[at]) <= 20));
  const percent = Math.round((100 * bark.length) / rim.length);
  assert.ok(percent > 50, `only ${percent}% of the rim is in the held color`);
  console.log(`${percent}% of the wreath's rim is in the held color.`);
}

await withPage(async (page) => {
  await aWreathHasARimOfBark(page);
});
