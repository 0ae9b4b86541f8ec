#!/usr/bin/env node
// Pastes crowded maps into the built page, and has Chromium measure the names and circles on the
// phone and in the exported SVG. So this holds the page's guess at a name's size to a real font.
import assert from "node:assert/strict";
import { fileURLToPath } from "node:url";
import { withPage } from "./support/chromium.mjs";
import { withSlimmer } from "./support/steps.mjs";

const words = ["Precinct", "WWWW", "mmm", "I", "St. Agnes", "Щёлково", "шишми", "北区", "حي", "@%&", "🌲"];

let seed = 1;
const below = (limit) => (seed = (seed * 48271) % 2147483647) % limit;

function block(count, side, left, bottom, pitch = side) {
  return Array.from({ length: count * count }, (_, at) => {
    return [left + (at % count) * pitch, bottom + Math.floor(at / count) * pitch, side, side];
  });
}

// Each plot of the county has nothing, a town, a strip, a district or a block of small ones.
function scattered() {
  return block(6, 60, 0, 0).flatMap(([left, bottom]) => {
    const [x, y, side] = [left + 1 + below(20), bottom + 1 + below(20), 3 + below(5)];
    const plots = [[], [[x, y, side, side]], [[x, y, 4, 36]], [[x, y, 36, 4]], [[x, y, 30, 30]]];
    return plots[below(7)] ?? block(2 + below(3), side, x, y, side + below(3));
  });
}

// A map is a list of rectangles, whose units are pixels on a phone.
const county = [0, 0, 360, 360];
const maps = [
  [[0, 0, 360, 240], ...block(10, 6, 150, 90)],
  block(12, 30, 0, 0),
  block(30, 12, 0, 0),
  block(60, 6, 0, 0),
  [county, ...block(55, 3, 5, 5, 6)],
  ...Array.from({ length: 12 }, () => [county, ...scattered()]),
];

function pastedText(rectangles, isPlain) {
  const lines = rectangles.map(([x, y, width, height], at) => {
    const name = isPlain ? "Precinct" : Array(1 + below(3)).fill(words[below(words.length)]).join("");
    const [right, top] = [x + width, y + height];
    return `${name} ${at}: ${x},${y} ${right},${y} ${right},${top} ${x},${top}`;
  });
  return lines.join("\n");
}

// This runs in the blank page, and shows the file at a phone's size, in a reader's font.
function show(file, font) {
  const text = file.replace("sans-serif", font);
  const svg = new DOMParser().parseFromString(text, "image/svg+xml").documentElement;
  svg.setAttribute("width", svg.viewBox.baseVal.width);
  document.body.replaceChildren(svg);
}

// This runs in either page.
function measure(selector) {
  const svg = document.querySelector(selector);
  const box = ({ x, y, width, height }) => [x, y, width, height];
  const all = (tag, read) => [...svg.querySelectorAll(tag)].map(read);
  const numbers = (element, names) => names.map((name) => Number(element.getAttribute(name)));
  return {
    view: box(svg.viewBox.baseVal),
    names: all("text", (it) => [it.textContent, ...numbers(it, ["x", "y"])]),
    boxes: all("text", (it) => box(it.getBBox())),
    circles: all("circle", (it) => numbers(it, ["cx", "cy", "r"])),
    labels: all("path", (it) => it.dataset.label?.split(",").map(Number)),
  };
}

// This runs in the blank page. It draws the file at twice a phone's size, and gives the share of
// each box that isn't dark.
async function lightShares(file, view, boxes) {
  const canvas = new OffscreenCanvas(2 * view[2], 2 * view[3]);
  const image = new Image();
  image.src = URL.createObjectURL(new Blob([file], { type: "image/svg+xml" }));
  await image.decode();
  const context = canvas.getContext("2d", { willReadFrequently: true });
  context.drawImage(image, 0, 0, canvas.width, canvas.height);
  return boxes.map(([x, y, width, height]) => {
    const { data } = context.getImageData(2 * (x - view[0]), 2 * (y - view[1]), 2 * width, 2 * height);
    return data.filter((level, at) => at % 4 === 0 && level > 140).length / (data.length / 4);
  });
}

const overlap = (a, b) => [0, 1].every((at) => a[at] < b[at] + b[at + 2] && b[at] < a[at] + a[at + 2]);
const holds = (a, b) => [0, 1].every((at) => a[at] <= b[at] && b[at] + b[at + 2] <= a[at] + a[at + 2]);

function check({ view, names, boxes, circles }, tiny) {
  const rings = circles.map(([x, y, radius]) => [x - radius, y - radius, 2 * radius, 2 * radius]);
  boxes.forEach((box, at) => {
    const name = names[at][0];
    assert(!boxes.slice(0, at).some((other) => overlap(box, other)), `${name} overprints a name`);
    assert(![...tiny, ...rings].some((other) => overlap(box, other)), `${name} hides a district`);
    assert(holds(view, box), `${name} is cut off`);
  });
  assert.equal(circles.length, tiny.length);
  circles.forEach(([x, y], at) => assert(holds(tiny[at], [x, y, 0, 0]), "a circle is astray"));
}

const exports = [];
await withSlimmer(async (page) => {
  for (const [number, rectangles] of maps.entries()) {
    await page.paste(pastedText(rectangles, number < 5), rectangles.length);
    const text = await page.exported("SVG");
    const count = (await page.textOf("#left-out")) ?? "0";
    const phone = await page.run(measure, ".phone svg");
    exports.push({ rectangles, text, phone, leftOut: parseInt(count.replace(",", "")) });
  }
});

await withPage(fileURLToPath(new URL("support/blank", import.meta.url)), async (inPage) => {
  for (const { rectangles, text, phone, leftOut } of exports) {
    const top = Math.max(...rectangles.map(([, y, , height]) => y + height));
    const grounds = rectangles.map(([x, y, width, height]) => [x, top - y - height, width, height]);
    const tiny = grounds.filter(([, , width, height]) => Math.min(width, height) < 8);
    await inPage(show, text, "DejaVu Sans, sans-serif"); // That's a wide one, if it's installed.
    check(await inPage(measure, "svg"), tiny);
    await inPage(show, text, "sans-serif");
    const file = await inPage(measure, "svg");
    const shares = await inPage(lightShares, text, file.view, tiny);
    assert(Math.min(...shares) > 0.4, "a tiny district is blotted out");

    check(file, tiny);
    check(phone, tiny);
    assert.deepEqual([phone.names, phone.circles], [file.names, file.circles]);
    assert.equal(file.names.length + leftOut, rectangles.length);
    assert.equal(file.labels.length, rectangles.length);
    file.labels.forEach((label, at) => assert(holds(grounds[at], [...label, 0, 0])));
  }
});
