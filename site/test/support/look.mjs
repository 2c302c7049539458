// Looks at the built page. A picture is how green each of its pixels is, row by row.
import { element, pageScript, testerWith } from "./page.mjs";

export const test = testerWith(await pageScript("sight.js"));

export function canvasPicture(tab, selector) {
  return tab.evaluate(`sight.greens(sight.ofCanvas(${JSON.stringify(selector)}))`);
}

// What's on the screen where this element is.
export async function screenPicture(tab, selector) {
  const clip = await tab.evaluate(`{
    const { x, y, width, height } = ${element(selector)}.getBoundingClientRect();
    ({ x: x + scrollX, y: y + scrollY, width, height, scale: 1 });
  }`);
  const { data } = await tab.send("Page.captureScreenshot", { clip });
  return tab.evaluate(`sight.ofScreenshot("${data}").then(sight.greens)`);
}
