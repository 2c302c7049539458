#!/usr/bin/env node
// Listens to what a fresh page plays as its sound starts.
import assert from "node:assert/strict";
import {
  beginCall, endCall, hear, isSilent, loudness, moonPitch, samplesSoFar, soundSince, test,
} from "./support/listen.mjs";
import { pageScript, pointOnCounter, reload, waitFor } from "./support/page.mjs";

const starter = await pageScript("starter.js");

// How hard a blow a Moon gets at one sample, which is how far its four tones change between the 5 ms
// before that and the 5 ms after.
function blowAt({ left, right, rate }, at) {
  const span = Math.round(rate / 200);
  let total = 0;
  for (const ratio of [1, 1.73, 2.33, 3.91]) {
    let x = 0, y = 0;
    for (let i = -span; i < span; i++) {
      const weight = Math.sign(i) * Math.sin((Math.PI * i) / span) ** 2;
      const sample = weight * ((left[at + i] ?? 0) + (right[at + i] ?? 0));
      x += sample * Math.cos((2 * Math.PI * moonPitch * ratio * i) / rate);
      y += sample * Math.sin((2 * Math.PI * moonPitch * ratio * i) / rate);
    }
    total += (Math.sqrt(ratio) * Math.hypot(x, y)) / span;
  }
  return total;
}

// For each ring of a Moon that's spun on the glass, how many milliseconds into the sound it comes.
// A flick is a blow of 0.13, and the taps of a whir stay under 0.08. Two flicks at once count twice.
function ringsIn(sound) {
  const onset = sound.left.findIndex((sample) => sample !== 0);
  const rings = [];
  for (let at = onset; at < sound.left.length - 480; at += 60) {
    const blow = blowAt(sound, at);
    if (blow < 0.105) continue;
    const milliseconds = Math.round(((at - onset) * 1000) / sound.rate);
    rings.push(...Array(Math.round(blow / 0.13)).fill(milliseconds));
    at += 480;
  }
  return rings;
}

async function holdBack(tab, part) {
  await tab.evaluate(`${starter}; starter.holdBack("${part}")`);
}

// Lets the sound start, this many milliseconds later by the page's clock.
async function startAfter(tab, milliseconds) {
  await tab.frames(6);
  await tab.evaluate(`starter.pass(${milliseconds}); starter.release()`);
}

// Checks the rings in the first 0.6 s that's heard, and that the whir is going at the end of it.
async function expectRings(tab, rings) {
  const findOnset = "ear.left.findIndex((sample) => sample !== 0) + 1";
  const onset = (await waitFor("any sound", () => tab.evaluate(findOnset))) - 1;
  await waitFor("the audio thread", async () => (await samplesSoFar(tab)) >= onset + 29_000);
  const { left, right, rate } = await soundSince(tab, onset);
  assert.deepEqual(ringsIn({ left: left.slice(0, 29_000), right, rate }), rings);
  await hear(tab, "the whir", (sound) => loudness(sound.left) > 0.005);
}

async function expectSilence(tab) {
  await waitFor("the synthesizer to be connected", () => tab.evaluate("starter.isConnected"));
  await tab.frames(6);
  await hear(tab, "silence", isSilent);
  assert(isSilent(await soundSince(tab, 0)), "something was heard");
}

// Each of these spins a Moon on the glass. A pointer is held for this long by the page's clock.
const spins = {
  key: (tab) => tab.press("s"),
  click: async (tab, held) => tab.click(await pointOnCounter(tab, 0.5, 0.85), () => hold(tab, held)),
  touch: async (tab, held) => tab.tap(await pointOnCounter(tab, 0.5, 0.85), () => hold(tab, held)),
};

async function hold(tab, milliseconds) {
  await tab.frames(30);
  await tab.evaluate(`starter.pass(${milliseconds})`);
}

// The sound begins to start as a mouse's button goes down, and only as a finger is lifted.
for (const [input, part, held, wait, rings] of [
  ["key", "script", 0, 100, [0]],
  ["key", "device", 0, 490, [0]],
  ["click", "script", 250, 240, [0]],
  ["touch", "device", 1000, 490, [0]],
  ["key", "script", 0, 2000, []],
  ["click", "device", 1800, 200, []],
  ["touch", "script", 250, 510, []],
]) {
  const heard = rings.length ? "rings once" : "only whirs";
  await test(`a first ${input}, held ${held} ms, ${heard} if the ${part} takes ${wait} ms more`, async (tab) => {
    await holdBack(tab, part);
    await spins[input](tab, held);
    await startAfter(tab, wait);
    await expectRings(tab, rings);
  });
}

await test("a ring is dropped if its coin is cleared, slapped or muted before the start", async (tab) => {
  await holdBack(tab, "script");
  for (const key of "scsxsmm") {
    await tab.press(key);
    await tab.frames(3);
  }
  await startAfter(tab, 100);
  await expectRings(tab, []);
});

await test("nothing that the opening coins did before the first key is heard", async (tab) => {
  const features = [{ name: "prefers-reduced-motion", value: "no-preference" }];
  await tab.send("Emulation.setEmulatedMedia", { features });
  await reload(tab);
  const hasKnocked = `/Tide, (settling|heads).*Moon, (spinning|settling)/.test(coins.ariaLabel)`;
  await waitFor("the Tide to end its roll", () => tab.evaluate(hasKnocked));
  await holdBack(tab, "device");
  await tab.press("x");
  await startAfter(tab, 100);
  await expectSilence(tab);
});

await test("a flick during a call has no ring afterward, even just after the start", async (tab) => {
  await holdBack(tab, "script");
  await tab.press("q");
  await startAfter(tab, 100);
  await expectSilence(tab);
  await beginCall(tab);
  await tab.press("s");
  await tab.frames(6);
  await endCall(tab);
  await tab.press("q");
  await expectRings(tab, []);
});

await test("a flick whose own key wakes the suspended sound has no ring", async (tab) => {
  await holdBack(tab, "script");
  await tab.press("q");
  await startAfter(tab, 100);
  await expectSilence(tab);
  await tab.evaluate("ear.context.suspend()");
  await tab.betweenFrames(async () => {
    await tab.press("s");
    await waitFor("the sound to wake", () => tab.evaluate(`ear.context.state === "running"`));
  });
  await expectRings(tab, []);
});
