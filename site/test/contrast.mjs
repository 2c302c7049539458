#!/usr/bin/env node
// Looks at the built page with forced colors, as in a high-contrast theme.
import assert from "node:assert/strict";
import { screenPicture, test } from "./support/look.mjs";
import { element, waitFor } from "./support/page.mjs";

const compartments = [1, 2, 3, 4, 5, 6].map((place) => `.tray label:nth-of-type(${place})`);
const states = [1, 2, 3, 4].map((place) => `.loupe li:nth-child(${place})`);

// The page gets no frames, so a coin keeps its state however long it takes to look at it.
async function testInBothThemes(title, steps) {
  for (const theme of ["dark", "light"]) {
    await test(`in a ${theme} theme, ${title}`, async (tab) => {
      const features = [{ name: "forced-colors", value: "active" }, { name: "prefers-color-scheme", value: theme }];
      await tab.send("Emulation.setEmulatedMedia", { features });
      await tab.betweenFrames(() => steps(tab));
    });
  }
}

function waitForTransitions(tab) {
  return waitFor("the page to be still", () => tab.evaluate("document.getAnimations().length === 0"));
}

// Whether as much has changed, and starkly, as a frame two pixels wide would change.
function isPlainlyMarked(picture, unmarked) {
  const before = unmarked.flat();
  const changed = picture.flat().filter((green, i) => Math.abs(green - before[i]) > 100);
  return changed.length >= 4 * (picture.length + picture[0].length) - 16;
}

async function picturesOf(tab, selectors) {
  const pictures = [];
  for (const selector of selectors) pictures.push(await screenPicture(tab, selector));
  return pictures;
}

async function click(tab, selector) {
  const box = await tab.evaluate(`${element(selector)}.getBoundingClientRect().toJSON()`);
  await tab.click({ x: box.x + box.width / 2, y: box.y + box.height / 2 });
  await tab.send("Input.dispatchMouseEvent", { type: "mouseMoved", x: 1, y: 1 });
}

// The places of those that are marked now, but weren't before.
async function newlyMarked(tab, selectors, before) {
  const now = await picturesOf(tab, selectors);
  const brightness = (picture) => picture.flat().reduce((total, green) => total + green, 0);
  const page = (await screenPicture(tab, "h1"))[0][0];
  const isBolder = (i) => (brightness(now[i]) > brightness(before[i])) === page < 128;
  return [...selectors.keys()].filter((i) => isPlainlyMarked(now[i], before[i]) && isBolder(i));
}

await testInBothThemes("the chosen coin and its state are marked", async (tab) => {
  await tab.press("s");
  const [moonChosen, spinning] = [await picturesOf(tab, compartments), await picturesOf(tab, states)];
  await click(tab, compartments[1]);
  await click(tab, "#controls button:nth-child(3)");
  await waitForTransitions(tab);
  assert.deepEqual(await newlyMarked(tab, states, spinning), [2]);
  assert.deepEqual(await newlyMarked(tab, compartments, moonChosen), [1]);
  await tab.press("x");
  assert.deepEqual(await newlyMarked(tab, states, spinning), [3]);
});

// Everything on the page that can be on or off. A radio button is seen as its compartment.
const choices = `[...document.querySelectorAll("[aria-pressed], [aria-current], :is([type=radio], [type=checkbox])")]`;

// Gives each of them a number, and returns its name and whether it's on.
function survey(tab) {
  return tab.evaluate(`${choices}.map((choice, i) => {
    (choice.type === "radio" ? choice.closest("label") : choice).dataset.choice = i;
    const isOn = choice.checked ?? (choice.ariaPressed ?? choice.ariaCurrent) === "true";
    return [(choice.closest("label") ?? choice).textContent, isOn];
  })`);
}

await testInBothThemes("whatever can be on or off shows which it is", async (tab) => {
  await tab.evaluate(`${element("#open-mint")}.click()`);
  const seen = new Map();
  async function look() {
    await tab.evaluate("document.activeElement.blur()");
    await waitForTransitions(tab);
    for (const [i, [name, isOn]] of (await survey(tab)).entries()) {
      if (!seen.has(name)) seen.set(name, {});
      seen.get(name)[isOn] ??= await screenPicture(tab, `[data-choice="${i}"]`);
    }
  }

  for (const key of "rsdx") {
    await tab.press(key);
    await look();
  }

  for (const i of (await survey(tab)).keys()) {
    await tab.evaluate(`${choices}[${i}].click()`);
    await look();
  }

  const unmarked = [...seen].filter(([, pictures]) => !isPlainlyMarked(pictures.true, pictures.false));
  assert.deepEqual(unmarked.map(([name]) => name), []);
  assert.equal(seen.size, 16);
});
