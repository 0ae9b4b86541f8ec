#!/usr/bin/env node
// Pastes large maps into the built page, and checks their exports with code that shares nothing with
// the page's. One has 320,000 points that nearly match, and one 576,000 that fit exactly. A third
// has 400,000, in two halves that each fit but that have slid apart. The last has 484,000, which
// straddle the 180th meridian and are written with decimal commas.
import assert from "node:assert/strict";
import { timed, withSlimmer } from "./support/steps.mjs";

const maps = [
  { side: 20, pointsPerEdge: 200, error: 0.00002 },
  { side: 12, pointsPerEdge: 1000, error: 0 },
  { side: 10, pointsPerEdge: 1000, error: 0, slide: -0.00013 },
  { side: 11, pointsPerEdge: 1000, error: 0, straddles: true },
];

// Each shear can be undone, so the warped squares still fit together.
function warped(x, y) {
  for (const wave of [2, 7, 23, 71]) {
    x += Math.sin(y * wave) * (0.4 / wave);
    y += Math.sin(x * wave) * (0.4 / wave);
  }
  return [-100 + x / 4, 35 + y / 4];
}

// This puts the meridian 2 degrees into the map, with most of its points on the positive side.
function straddlingRow([x, y]) {
  const longitude = x + 278 > 180 ? x - 82 : x + 278;
  return `${longitude.toFixed(6)};${y.toFixed(6)}`.replaceAll(".", ",");
}

function pastedText({ side, pointsPerEdge, error, slide = 0, straddles }) {
  const lines = [];
  for (let district = 0; district < side * side; district++) {
    lines.push(`Ward ${district}`);
    let [x, y] = [district % side, Math.floor(district / side)];
    for (const [across, up] of [[1, 0], [0, 1], [-1, 0], [0, -1]]) {
      for (let step = 0; step < pointsPerEdge; step++) {
        const along = (start, stride) => (start * pointsPerEdge + stride * step) / pointsPerEdge;
        const position = warped(along(x, across), along(y, up));
        const slip = Math.sin(lines.length) * error + (district % side < side / 2 ? 0 : slide);
        const slipped = position.map((number) => number + slip);
        lines.push(straddles ? straddlingRow(slipped) : slipped.map((it) => it.toFixed(6)).join(", "));
      }
      [x, y] = [x + across, y + up];
    }
  }
  return lines.join("\n");
}

function isInside([x, y], ring) {
  const crossed = ring.slice(1).filter(([x2, y2], at) => {
    const [x1, y1] = ring[at];
    return y1 > y !== y2 > y && x < x1 + ((y - y1) * (x2 - x1)) / (y2 - y1);
  });
  return crossed.length % 2 === 1;
}

function check(features, { side, error, slide, straddles }) {
  assert.equal(features.length, side * side);
  const [points, edges] = [new Map(), new Map()];
  const note = (map, key, name) => map.set(key, [...(map.get(key) ?? []), name]);
  for (const { properties, geometry } of features) {
    assert.equal(geometry.type, "Polygon");
    assert.equal(geometry.coordinates.length, 1);
    const [ring] = geometry.coordinates;
    assert(isInside(properties.label, ring), `${properties.name}'s label is outside it`);
    if (straddles) assert(ring.every(([x]) => 177.5 < x && x < 181.5), `${properties.name} is astray`);
    ring.slice(1).forEach((point, at) => {
      note(points, `${point}`, properties.name);
      note(edges, [`${ring[at]}`, `${point}`].sort().join(" "), properties.name);
    });
  }

  // By Euler's formula, any gap or sliver between neighbors would be one face too many.
  assert.equal(edges.size - points.size + 1, features.length);
  if (error > 0) return;

  const neighbors = new Set([...edges.values()].filter((names) => names.length > 1).map(String));
  if (slide) {
    // Across the seam, two junctions may both stay where they were, with a tiny border between.
    const isWest = (name) => name.split(" ")[1] % side < side / 2;
    const inOneHalf = [...neighbors].filter((pair) => new Set(pair.split(",").map(isWest)).size === 1);
    assert.equal(inOneHalf.length, 2 * side * (side - 1) - side);
    return;
  }

  assert.equal(neighbors.size, 2 * side * (side - 1));
  assert.equal([...points.values()].filter((names) => names.length >= 3).length, (side - 1) ** 2);
}

await withSlimmer(async (page) => {
  for (const map of maps) {
    await page.paste(pastedText(map), map.side ** 2);
    await page.click("Export", "GeoJSON");
    assert.equal(await page.textOf("#upsets, #covered"), undefined);
    for (const position of ["0", "34", "66"]) {
      await timed(`slider at ${position}`, () => page.enter("How far borders may move", position));
      check(JSON.parse(await page.exported("GeoJSON")).features, map);
    }
  }
});
