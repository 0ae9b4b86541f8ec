// What the scripts do to the page.
import { withPage } from "./chromium.mjs";

const sampleDistricts = 15;

// Opens the built page, waits for its sample, and calls `use` with the steps that can be taken.
export function withSlimmer(use) {
  return withPage(process.env.SITE, async (inPage) => {
    const page = {
      run: inPage,
      enter: (label, value) => inPage(enter, label, value),
      choose: (selector, label) => inPage(choose, selector, label),
      textOf: (selector) => inPage((it) => document.querySelector(it)?.textContent, selector),
      waitForText: (selector, text) => inPage(waitFor, selector, { text }),

      async click(...labels) {
        for (const label of labels) await inPage(click, label);
      },

      // The map before may have had as many districts, so this also waits for the work to end.
      async waitForDistricts(count) {
        await inPage(waitFor, ".working", { count: 0 });
        await inPage(waitFor, ".district", { count });
      },

      // `agreement` is the button to press if the page is going to ask first.
      async paste(text, districts, agreement) {
        await page.click("Paste your own");
        await timed("paste", () => page.enter("Outlines", text));
        await timed(`read ${districts} districts`, async () => {
          await page.click("Read outlines");
          if (agreement) await page.click(agreement);
          await page.waitForDistricts(districts);
        });
      },

      async exported(format) {
        await timed(`export ${format}`, () => page.click("Export", format, "Copy it"));
        return inPage(() => window.copied);
      },
    };

    await timed("sample", () => page.waitForDistricts(sampleDistricts));
    await inPage(catchCopies);
    await use(page);
  });
}

export async function timed(what, work) {
  const start = performance.now();
  await work();
  const milliseconds = Math.round(performance.now() - start);
  console.log(`${what}: ${milliseconds} ms`);
  return milliseconds;
}

// The rest run in the page.

// Waits until the selector finds that many elements, or one with that text. A refusal is an error.
async function waitFor(selector, { count, text }) {
  const isThere = (found) => (text ? found[0]?.textContent === text : found.length === count);
  while (!isThere(document.querySelectorAll(selector))) {
    const alert = document.querySelector(".alert.danger");
    if (alert) throw Error(alert.textContent);
    await new Promise((resolve) => setTimeout(resolve, 50));
  }
}

async function click(label) {
  [...document.querySelectorAll("button")].find((it) => it.textContent === label).click();
  await new Promise((resolve) => requestAnimationFrame(() => setTimeout(resolve)));
}

async function enter(label, value) {
  const field = document.querySelector(`[aria-label="${label}"]`);
  const clipboardData = new DataTransfer();
  clipboardData.setData("text/plain", value);
  const paste = new ClipboardEvent("paste", { clipboardData, bubbles: true, cancelable: true });
  if (field.dispatchEvent(paste)) {
    field.value = value;
    field.dispatchEvent(new Event("input", { bubbles: true }));
  }
  await new Promise((resolve) => requestAnimationFrame(() => setTimeout(resolve)));
}

async function choose(selector, label) {
  const field = document.querySelector(selector);
  field.value = [...field.options].find((it) => it.textContent === label).value;
  for (const kind of ["input", "change"]) field.dispatchEvent(new Event(kind, { bubbles: true }));
  await new Promise((resolve) => requestAnimationFrame(() => setTimeout(resolve)));
}

function catchCopies() {
  navigator.clipboard.writeText = async (text) => void (window.copied = text);
}
