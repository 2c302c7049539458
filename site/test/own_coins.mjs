#!/usr/bin/env node
// Listens to the built page with a tray full of the largest coins that a visitor can strike.
import assert from "node:assert/strict";
import { hear, loudness, moonPitch, strengthAt, test } from "./support/listen.mjs";
import { saveCoins, waitFor } from "./support/page.mjs";

// In hertz. It's 0.253 × 0.004 × 3500 / 0.025² / 2.
const ownPitch = 2833.6;

const design = {
  diameter: 50, gauge: 40, metal: "bronze", edge: "milled", emblem: "sol", has_hole: true, value: 99,
};
const names = [..."ABCDEF"].map((letter) => "É".repeat(11) + letter);

await test("a saved coin whirs at its own pitch, and twelve of them don't clip", async (tab) => {
  await saveCoins(tab, names, design);
  const choices = `document.querySelectorAll(".tray input")`;
  assert.equal(await tab.evaluate(`${choices}.length`), 12);
  await tab.evaluate(`${choices}[11].click()`);
  for (const key of "cs") await tab.press(key);
  await hear(tab, "its whir", (sound) => {
    return loudness(sound.left) > 0.005 && strengthAt(sound, ownPitch) > 3 * strengthAt(sound, moonPitch);
  });

  for (const key of "c" + "s".repeat(12)) await tab.press(key);
  const count = `coins.ariaLabel.split("${names[5]}, ").length - 1`;
  await waitFor("twelve coins", async () => (await tab.evaluate(count)) === 12);
  const { left, right } = await hear(tab, "twelve coins", ({ left }) => loudness(left) > 0.02);
  assert([...left, ...right].every((sample) => Math.abs(sample) < 1));
});
