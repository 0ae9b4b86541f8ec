// What the scripts do to the page. All but the last of these run in it.
export async function waitForDistricts(count) {
  while (document.querySelectorAll(".district").length !== count) {
    const alert = document.querySelector(".alert.danger");
    if (alert) throw Error(alert.textContent);
    await new Promise((resolve) => setTimeout(resolve, 50));
  }
}

export async function click(label) {
  [...document.querySelectorAll("button")].find((it) => it.textContent === label).click();
  await new Promise((resolve) => requestAnimationFrame(() => setTimeout(resolve)));
}

export async function enter(label, value) {
  const field = document.querySelector(`[aria-label="${label}"]`);
  const clipboardData = new DataTransfer();
  clipboardData.setData("text/plain", value);
  const paste = new ClipboardEvent("paste", { clipboardData, bubbles: true, cancelable: true });
  if (field.dispatchEvent(paste)) {
    field.value = value;
    field.dispatchEvent(new Event("input", { bubbles: true }));
  }
  await new Promise((resolve) => requestAnimationFrame(() => setTimeout(resolve)));
}

export async function choose(selector, label) {
  const field = document.querySelector(selector);
  field.value = [...field.options].find((it) => it.textContent === label).value;
  for (const kind of ["input", "change"]) field.dispatchEvent(new Event(kind, { bubbles: true }));
  await new Promise((resolve) => requestAnimationFrame(() => setTimeout(resolve)));
}

export function catchCopies() {
  navigator.clipboard.writeText = async (text) => void (window.copied = text);
}

export async function timed(what, work) {
  const start = performance.now();
  await work();
  const milliseconds = Math.round(performance.now() - start);
  console.log(`${what}: ${milliseconds} ms`);
  return milliseconds;
}
