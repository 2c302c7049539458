// Looks at the built page. A picture is how green each of its pixels is, row by row.
import { readFile } from "node:fs/promises";
import { withTab } from "./browser.mjs";
import { waitFor } from "./listen.mjs";

const sight = await readFile(new URL("sight.js", import.meta.url), "utf8");

export const element = (selector) => `document.querySelector(${JSON.stringify(selector)})`;

export function canvasPicture(tab, selector) {
  return tab.evaluate(`sight.greens(sight.ofCanvas(${JSON.stringify(selector)}))`);
}

// What's on the screen where this element is.
export async function screenPicture(tab, selector) {
  const clip = await tab.evaluate(`{
    const { x, y, width, height } = ${element(selector)}.getBoundingClientRect();
    ({ x: x + scrollX, y: y + scrollY, width, height, scale: 1 });
  }`);
  const { data } = await tab.send("Page.captureScreenshot", { clip });
  return tab.evaluate(`sight.ofScreenshot("${data}").then(sight.greens)`);
}

function waitForPage(tab) {
  const isDrawn = "!window.isLeaving && window.coins?.width > 300";
  return waitFor("the counter to be drawn", () => tab.evaluate(isDrawn).catch(() => false));
}

export async function reload(tab) {
  await tab.evaluate("window.isLeaving = true");
  await tab.send("Page.reload");
  await waitForPage(tab);
}

export async function test(title, steps) {
  await withTab(sight, async (tab) => {
    await waitForPage(tab);
    await steps(tab);
  });
  console.log(`ok: ${title}`);
}
