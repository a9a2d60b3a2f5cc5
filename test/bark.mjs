#!/usr/bin/env node
// Checks the pixels of nests whose crossings crowd together.
import assert from "node:assert/strict";
import { withPage } from "./chromium.mjs";

const range = (count) => [...Array(count).keys()];
const radians = (degrees) => (degrees * Math.PI) / 180;
const polar = (radius, degrees) => [Math.cos, Math.sin].map((f) => radius * f(radians(degrees)));

// `isRaised(first, second)` says whether the first twig is on top at the crossing of that name.
function planOf(twigs, isRaised) {
  return {
    ring: 40,
    twigs: twigs.map(({ x, y, heading, length, bend }, grain) => ({
      grain,
      length,
      bend,
      pose: { x, y, heading },
      raised: range(twigs.length).filter((other) => other !== grain && isRaised(grain, other)),
    })),
  };
}

const inTurn = (first, second) => ((first + second) % 2 === 1) === first < second;

const wreath = range(20).map((at) => {
  const [x, y] = polar(70, 18 * at).map(Math.round);
  return { x, y, heading: (18 * at + 90) % 360, length: 560, bend: 150 };
});

async function aWreathHasARimOfBark(page) {
  await page.show(planOf(wreath, inTurn));
  assert.equal(await page.count("#board .grip-held"), 20);
  const rim = range(360).flatMap((degrees) => range(11).map((out) => polar(70 + out, degrees)));
  const held = [0xbb, 0x71, 0x40];
  const colors = await page.colorsAt(rim);
  const bark = colors.filter((color) => color.every((part, at) => Math.abs(part - held[at]) <= 20));
  const percent = Math.round((100 * bark.length) / rim.length);
  assert.ok(percent > 50, `only ${percent}% of the rim is in the held color`);
  console.log(`${percent}% of the wreath's rim is in the held color.`);
}

// Each twig is bare and has a flat color. Its red gives its number, and any shadow dims its blue.
const flatColors =
  ".shine, .flecks, .leaves, .short-end, .bark[transform] { display: none }" +
  ".bark { stroke: none }" +
  range(20).map((id) => `[data-twig="${id}"] { --bark: rgb(${12 * id} 0 255) }`).join("");

const twigShown = ([red, , blue]) => (blue > 250 ? Math.round(red / 12) : "no bark");

// Random numbers from 0 up to a limit, which are the same on every run.
function dice(seed) {
  let state = 1 + seed * 7919;
  return (limit) => (state = (state * 48271) % 2147483647) % limit;
}

const minus = (a, b) => [a[0] - b[0], a[1] - b[1]];
const distance = (a, b) => Math.hypot(...minus(a, b));

// A twig's tiny offset can decide whether it crosses one that it only grazes.
function arcOf({ x, y, heading, length, bend }, grain) {
  const offset = [Math.cos, Math.sin].map((f) => f(2.4 * grain + 1) * 0.01 * Math.sqrt(grain + 2));
  const radius = length / radians(bend);
  const [outX, outY] = polar(1, heading - 90);
  const center = [x + offset[0] - outX * radius, y + offset[1] - outY * radius];
  return {
    center,
    radius,
    aside: (point) => Math.abs(distance(point, center) - radius),
    pastEnd(point) {
      const [dx, dy] = minus(point, center);
      const turn = Math.atan2(outX * dy - outY * dx, outX * dx + outY * dy);
      return Math.abs(turn) * radius - length / 2;
    },
  };
}

// Where the second arc passes from the first one's left to its right, if it does.
function crossingOf(first, second) {
  const gap = distance(first.center, second.center);
  const ahead = (gap ** 2 + first.radius ** 2 - second.radius ** 2) / (2 * gap);
  const aside = Math.sqrt(first.radius ** 2 - ahead ** 2);
  const [x, y] = minus(second.center, first.center).map((part) => part / gap);
  const point = [first.center[0] + x * ahead - y * aside, first.center[1] + y * ahead + x * aside];
  return first.pastEnd(point) <= 0 && second.pastEnd(point) <= 0 ? point : null;
}

// Distances from a center line, which allow for a pixel. A twig's bark tapers, its dark edge
// reaches to 5.5, and its knots to 8.
const [surelyOn, pastTheEdge, surelyOff] = [2.7, 6.7, 9];

// The points where twigs that cross overlap, each with any twig that's on top of all the rest.
function overlaps(twigs, isRaised) {
  const arcs = twigs.map(arcOf);
  const crossings = arcs.map((first) => arcs.map((second) => crossingOf(first, second)));

  // If two twigs cross twice, the nearer crossing decides.
  function isOver(one, other, point) {
    const [mine, theirs] = [crossings[one][other], crossings[other][one]].map((found) =>
      found ? distance(found, point) : Infinity,
    );
    return mine < theirs - 2 ? isRaised(one, other) : theirs < mine - 2 && !isRaised(other, one);
  }

  const grid = range(150).flatMap((x) => range(150).map((y) => [2 * x - 150, 2 * y - 150]));
  return grid.flatMap((point) => {
    const within = (reach, past) =>
      arcs.flatMap((arc, id) => (arc.aside(point) < reach && arc.pastEnd(point) < past ? id : []));
    const [on, near] = [within(surelyOn, -2), within(surelyOff, 2)];
    if (within(pastTheEdge, 2).length > on.length) return [];
    if (!on.some((one) => on.some((other) => isOver(one, other, point)))) return [];
    const top = on.find((one) => near.every((other) => other === one || isOver(one, other, point)));
    return [{ point, top }];
  });
}

// Twigs that are thrown into a small heap, or laid round a small hole.
function crowd(below) {
  const [count, spread, hole] = [3 + below(18), 5 + below(80), below(2) * (20 + below(80))];
  return range(count).map(() => {
    const heading = below(360);
    const [x, y] = polar(hole, heading - 90).map((at) => Math.round(at + below(spread) - spread / 2));
    return { x, y, heading, length: 100 + below(461), bend: 5 + below(196) };
  });
}

async function overlapsShowTheTopTwigOrElseAny(page) {
  let [withTop, without] = [0, 0];
  for (const seed of range(16)) {
    const below = dice(seed);
    const twigs = seed === 0 ? wreath : crowd(below);
    const raised = twigs.map(() => twigs.map(() => below(2) === 1));
    const isRaised = (first, second) => raised[first][second];
    const places = overlaps(twigs, isRaised);
    await page.show(planOf(twigs, isRaised), flatColors);
    const colors = await page.colorsAt(places.map(({ point }) => point));
    places.forEach(({ point, top }, at) => {
      const shown = twigShown(colors[at]);
      const isRight = top === undefined ? shown !== "no bark" : shown === top;
      assert.ok(isRight, `nest ${seed} shows ${shown} at (${point}), and not ${top ?? "bark"}`);
      top === undefined ? without++ : withTop++;
    });
  }

  assert.ok(withTop > 1000 && without > 200, "too few overlaps were tried");
  console.log(`${withTop} points show their top twig, and ${without} that have none show bark.`);
}

// One twig lies under a comb of others, whose gaps in it could run together.
async function aTwigShowsBetweenCloseCrossings(page) {
  for (const [apart, heading] of [[15, 90], [16, 60], [18, 150], [20, 90], [22, 40]]) {
    const step = apart / Math.sin(radians(heading));
    const teeth = range(6).map((at) => ({ x: Math.round(step * (at - 2.5)), y: 0, heading }));
    for (const lowest of [0, 6]) {
      const poses = teeth.toSpliced(lowest, 0, { x: 0, y: 0, heading: 0 });
      const twigs = poses.map((pose) => ({ ...pose, length: 400, bend: 5 }));
      await page.show(planOf(twigs, (_, second) => second === lowest), flatColors);
      const between = range(5).map((at) => [(teeth[at].x + teeth[at + 1].x) / 2, 0]);
      const shown = (await page.colorsAt(between)).map(twigShown);
      assert.ok(!shown.includes("no bark"), `twigs ${apart} apart show ${shown} between them`);
    }
  }
}

await withPage(async (page) => {
  await aWreathHasARimOfBark(page);
  await overlapsShowTheTopTwigOrElseAny(page);
  await aTwigShowsBetweenCloseCrossings(page);
});
