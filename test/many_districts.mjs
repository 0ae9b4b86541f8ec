#!/usr/bin/env node
// Pastes 3,000 squares into the built page, merges them by a property, and checks the exported sums.
// It does that once with three properties, and once with a hundred.
import assert from "node:assert/strict";
import { timed, withSlimmer } from "./support/steps.mjs";

const [rows, columns] = [50, 60];

function pastedText(extraKeys) {
  const features = Array.from({ length: rows * columns }, (_, at) => {
    const [x, y] = [at % columns, Math.floor(at / columns)];
    const corners = [[x, y], [x + 1, y], [x + 1, y + 1], [x, y + 1], [x, y]];
    const extras = Object.fromEntries(extraKeys.map((key) => [key, (x + 1) / 100]));
    return {
      type: "Feature",
      properties: { name: `${at + 1}`, row: y + 1, votes: x + 1, ...extras },
      geometry: { type: "Polygon", coordinates: [corners.map((it) => it.map((n) => n * 10))] },
    };
  });
  return JSON.stringify({ type: "FeatureCollection", features });
}

await withSlimmer(async (page) => {
  const exported = async () => JSON.parse(await page.exported("GeoJSON")).features;

  for (const extras of [0, 97]) {
    const extraKeys = Array.from({ length: extras }, (_, at) => `p${at}`);
    await page.paste(pastedText(extraKeys), rows * columns, extras > 0 ? "Replace the map" : null);

    await page.click("Merge");
    const milliseconds = await timed("merge and add up", async () => {
      await page.choose(".by-property select", "row");
      await page.click("Merge by it");
      await page.waitForDistricts(rows);
      await page.click("Export");
      await page.choose("[aria-label=votes]", "Add up");
    });
    assert(milliseconds < 10_000);

    const addedKeys = extraKeys.slice(0, 20);
    await timed(`add up ${addedKeys.length} more`, async () => {
      for (const key of addedKeys) await page.choose(`[aria-label=${key}]`, "Add up");
    });

    const features = await exported();
    assert.equal(features.length, rows);
    features.forEach(({ properties: { label, tiny, ...carried }, geometry }, at) => {
      const extraSums = Object.fromEntries(addedKeys.map((key) => [key, 18.3]));
      assert.deepEqual(carried, { name: `${at + 1}`, votes: 1830, ...extraSums });
      assert.equal(geometry.type, "Polygon");
    });
  }

  await page.click("Merge");
  await timed("split all", async () => {
    await page.click("Split all", "Split them");
    await page.waitForDistricts(rows * columns);
  });
  const votes = (await exported()).map((feature) => feature.properties.votes);
  assert.deepEqual(votes, Array.from(votes, (_, at) => (at % columns) + 1));
});
