#!/usr/bin/env node
// Pastes a district with 10,000 islets into the built page, drops them, and brings them back.
import assert from "node:assert/strict";
import { withPage } from "./support/chromium.mjs";
import { catchCopies, choose, click, enter, timed, waitForDistricts } from "./support/steps.mjs";

function square(x, y, side) {
  return `${x},${y} ${x + side},${y} ${x + side},${y + side} ${x},${y + side} ${x},${y}`;
}

const islets = Array.from({ length: 10_000 }, (_, at) =>
  square(260.5 + (at % 100), Math.floor(at / 100), 0.5),
);

// This runs in the page.
async function waitForReport(report) {
  while (document.querySelector("#dropped").textContent !== report) {
    const alert = document.querySelector(".alert.danger");
    if (alert) throw Error(alert.textContent);
    await new Promise((resolve) => setTimeout(resolve, 50));
  }
}

await withPage(process.env.SITE, async (inPage) => {
  async function exported() {
    for (const button of ["Export", "TopoJSON", "Copy it"]) await inPage(click, button);
    return inPage(() => window.copied);
  }

  async function dropUnder(size, report) {
    await inPage(click, "Simplify");
    return timed(size, async () => {
      await inPage(choose, ".panel select", size);
      await inPage(waitForReport, report);
    });
  }

  await inPage(waitForDistricts, 15);
  await inPage(catchCopies);
  await inPage(click, "Paste your own");
  await inPage(enter, "Outlines", ["Coast:", square(0, 0, 200), ...islets].join("\n"));
  await timed("pipeline", async () => {
    await inPage(click, "Read outlines");
    await inPage(waitForDistricts, 1);
  });
  const whole = await exported();
  assert.equal(JSON.parse(whole).objects.districts.geometries[0].arcs.length, 10_001);

  assert((await dropUnder("1 square pixel on a phone", "10,000 islands were dropped.")) < 10_000);
  const slim = await exported();
  assert.equal(JSON.parse(slim).objects.districts.geometries[0].type, "Polygon");
  assert.equal(JSON.parse(slim).arcs.length, 1);
  assert(slim.length < 1000);

  await dropUnder("Keep all", "No islands were dropped.");
  assert.equal(await exported(), whole);
});
