#!/usr/bin/env node
// Pastes 3,000 squares into the built page, merges them by a property, and checks the exported sums.
// It does that once with three properties, and once with a hundred.
import assert from "node:assert/strict";
import { withPage } from "./support/chromium.mjs";
import { catchCopies, choose, click, enter, timed, waitForDistricts } from "./support/steps.mjs";

const [rows, columns] = [50, 60];

function pastedText(extraKeys) {
  const features = Array.from({ length: rows * columns }, (_, at) => {
    const [x, y] = [at % columns, Math.floor(at / columns)];
    const corners = [[x, y], [x + 1, y], [x + 1, y + 1], [x, y + 1], [x, y]];
    const extras = Object.fromEntries(extraKeys.map((key) => [key, (x + 1) / 100]));
    return {
      type: "Feature",
      properties: { name: `${at + 1}`, row: y + 1, votes: x + 1, ...extras },
      geometry: { type: "Polygon", coordinates: [corners.map((it) => it.map((n) => n * 10))] },
    };
  });
  return JSON.stringify({ type: "FeatureCollection", features });
}

await withPage(process.env.SITE, async (inPage) => {
  async function exported() {
    for (const button of ["Export", "GeoJSON", "Copy it"]) await inPage(click, button);
    return JSON.parse(await inPage(() => window.copied)).features;
  }

  await inPage(waitForDistricts, 15);
  await inPage(catchCopies);
  for (const extras of [0, 97]) {
    const extraKeys = Array.from({ length: extras }, (_, at) => `p${at}`);
    await inPage(click, "Paste your own");
    await inPage(enter, "Outlines", pastedText(extraKeys));
    await timed("pipeline", async () => {
      await inPage(click, "Read outlines");
      if (extras > 0) await inPage(click, "Replace the map");
      await inPage(waitForDistricts, rows * columns);
    });

    await inPage(click, "Merge");
    const milliseconds = await timed("merge and add up", async () => {
      await inPage(choose, ".by-property select", "row");
      await inPage(click, "Merge by it");
      await inPage(waitForDistricts, rows);
      await inPage(click, "Export");
      await inPage(choose, "[aria-label=votes]", "Add up");
    });
    assert(milliseconds < 10_000);

    const addedKeys = extraKeys.slice(0, 20);
    await timed(`add up ${addedKeys.length} more`, async () => {
      for (const key of addedKeys) await inPage(choose, `[aria-label=${key}]`, "Add up");
    });

    const features = await exported();
    assert.equal(features.length, rows);
    features.forEach(({ properties: { label, tiny, ...carried }, geometry }, at) => {
      const extraSums = Object.fromEntries(addedKeys.map((key) => [key, 18.3]));
      assert.deepEqual(carried, { name: `${at + 1}`, votes: 1830, ...extraSums });
      assert.equal(geometry.type, "Polygon");
    });
  }

  await inPage(click, "Merge");
  await timed("split all", async () => {
    for (const button of ["Split all", "Split them"]) await inPage(click, button);
    await inPage(waitForDistricts, rows * columns);
  });
  const votes = (await exported()).map((feature) => feature.properties.votes);
  assert.deepEqual(votes, Array.from(votes, (_, at) => (at % columns) + 1));
});
