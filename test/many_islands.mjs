#!/usr/bin/env node
// Pastes a district with 10,000 islets into the built page, drops them, and brings them back.
import assert from "node:assert/strict";
import { timed, withSlimmer } from "./support/steps.mjs";

function square(x, y, side) {
  return `${x},${y} ${x + side},${y} ${x + side},${y + side} ${x},${y + side} ${x},${y}`;
}

const islets = Array.from({ length: 10_000 }, (_, at) =>
  square(260.5 + (at % 100), Math.floor(at / 100), 0.5),
);

await withSlimmer(async (page) => {
  async function dropUnder(size, report) {
    await page.click("Simplify");
    return timed(size, async () => {
      await page.choose(".panel select", size);
      await page.waitForText("#dropped", report);
    });
  }

  await page.paste(["Coast:", square(0, 0, 200), ...islets].join("\n"), 1);
  const whole = await page.exported("TopoJSON");
  assert.equal(JSON.parse(whole).objects.districts.geometries[0].arcs.length, 10_001);

  assert((await dropUnder("1 square pixel on a phone", "10,000 islands were dropped.")) < 10_000);
  const slim = await page.exported("TopoJSON");
  assert.equal(JSON.parse(slim).objects.districts.geometries[0].type, "Polygon");
  assert.equal(JSON.parse(slim).arcs.length, 1);
  assert(slim.length < 1000);

  await dropUnder("Keep all", "No islands were dropped.");
  assert.equal(await page.exported("TopoJSON"), whole);
});
