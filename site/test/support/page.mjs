// Opens the built page for a test, waits for it, and gives it saved coins.
import assert from "node:assert/strict";
import { readFile } from "node:fs/promises";
import { setTimeout as sleep } from "node:timers/promises";
import { withTab } from "./browser.mjs";

// The text of one of this folder's scripts that run in the page.
export const pageScript = (name) => readFile(new URL(name, import.meta.url), "utf8");

export const element = (selector) => `document.querySelector(${JSON.stringify(selector)})`;

// Returns the first answer of `ask` that isn't false.
export async function waitFor(what, ask) {
  for (const deadline = Date.now() + 40_000; Date.now() < deadline; await sleep(50)) {
    const answer = await ask();
    if (answer) return answer;
  }
  assert.fail(`gave up waiting for ${what}`);
}

function waitForPage(tab) {
  const isDrawn = "!window.isLeaving && window.coins?.width > 300";
  return waitFor("the counter to be drawn", () => tab.evaluate(isDrawn).catch(() => false));
}

export async function reload(tab) {
  await tab.evaluate("window.isLeaving = true");
  await tab.send("Page.reload");
  await waitForPage(tab);
}

// Reloads the page with just these as the visitor's own coins.
export async function saveCoins(tab, names, design) {
  const coins = names.map((name, serial) => ({ serial: `${serial}`, name, design }));
  await tab.evaluate(`localStorage.setItem("coins", ${JSON.stringify(JSON.stringify({ coins }))})`);
  await reload(tab);
}

export async function pointOnCounter(tab, across, down) {
  const box = await tab.evaluate("coins.getBoundingClientRect().toJSON()");
  return { x: box.x + across * box.width, y: box.y + down * box.height };
}

// Returns a function that runs one test in a new browser, where `prelude` runs before the page.
export function testerWith(prelude) {
  return async (title, steps) => {
    await withTab(prelude, async (tab) => {
      await waitForPage(tab);
      await steps(tab);
    });
    console.log(`ok: ${title}`);
  };
}
