#!/usr/bin/env node
// Listens to what a fresh page plays as its sound starts.
import assert from "node:assert/strict";
import { readFile } from "node:fs/promises";
import {
  hear, loudness, moonPitch, samplesSoFar, soundSince, test, waitFor,
} from "./support/listen.mjs";

const starter = await readFile(new URL("support/starter.js", import.meta.url), "utf8");

// How hard a Moon is struck at one sample, which is how far its four tones change between the 5 ms
// before that and the 5 ms after.
function blowAt({ left, right, rate }, at) {
  const span = Math.round(rate / 200);
  let total = 0;
  for (const ratio of [1, 1.73, 2.33, 3.91]) {
    let x = 0, y = 0;
    for (let i = -span; i < span; i++) {
      const weight = Math.sign(i) * Math.sin((Math.PI * i) / span) ** 2;
      const sample = weight * ((left[at + i] ?? 0) + (right[at + i] ?? 0));
      x += sample * Math.cos((2 * Math.PI * moonPitch * ratio * i) / rate);
      y += sample * Math.sin((2 * Math.PI * moonPitch * ratio * i) / rate);
    }
    total += (Math.sqrt(ratio) * Math.hypot(x, y)) / span;
  }
  return total;
}

// For each ring of a Moon that's spun on the glass, how many milliseconds into the sound it comes.
// A flick is a blow of 0.13, and the taps of a whir stay under 0.08. Two flicks at once count twice.
function ringsIn(sound) {
  const onset = sound.left.findIndex((sample) => sample !== 0);
  const rings = [];
  for (let at = onset; at < sound.left.length - 480; at += 60) {
    const blow = blowAt(sound, at);
    if (blow < 0.105) continue;
    const milliseconds = Math.round(((at - onset) * 1000) / sound.rate);
    rings.push(...Array(Math.round(blow / 0.13)).fill(milliseconds));
    at += 480;
  }
  return rings;
}

async function holdBack(tab, part) {
  await tab.evaluate(`${starter}; starter.holdBack("${part}")`);
}

// Lets the sound start, this many milliseconds later by the page's clock.
async function startAfter(tab, milliseconds) {
  await tab.frames(6);
  await tab.evaluate(`starter.pass(${milliseconds}); starter.release()`);
}

// Checks the rings in the first 0.6 s that's heard, and that the whir is going at the end of it.
async function expectRings(tab, rings) {
  const findOnset = "ear.left.findIndex((sample) => sample !== 0) + 1";
  const onset = (await waitFor("any sound", () => tab.evaluate(findOnset))) - 1;
  await waitFor("the audio thread", async () => (await samplesSoFar(tab)) >= onset + 29_000);
  const { left, right, rate } = await soundSince(tab, onset);
  assert.deepEqual(ringsIn({ left: left.slice(0, 29_000), right, rate }), rings);
  await hear(tab, "the whir", (sound) => loudness(sound.left) > 0.005);
}

await test("a first key's flick rings once, as the sound starts", async (tab) => {
  await holdBack(tab, "script");
  await tab.press("s");
  await startAfter(tab, 100);
  await expectRings(tab, [0]);
});
