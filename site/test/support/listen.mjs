// Plays the built page, and listens to what its audio thread sends to the speakers. It runs in real
// time, so each check waits for its sound, and a busy machine only makes it slower.
import assert from "node:assert/strict";
import { pageScript, testerWith, waitFor } from "./page.mjs";

export const test = testerWith(await pageScript("ear.js"));

// In hertz. The Moon's is 0.253 × 0.0032 × 2680 / 0.022² / 2.
export const moonPitch = 2241.5;

export function loudness(samples) {
  return Math.sqrt(samples.reduce((total, sample) => total + sample * sample, 0) / samples.length);
}

// The most that there is of one pitch in any 20 ms of a sound.
export function strengthAt({ left, rate }, hertz) {
  const span = Math.round(rate / 50);
  let most = 0;
  for (let start = 0; start + span <= left.length; start += span >> 1) {
    let x = 0, y = 0;
    for (let i = start; i < start + span; i++) {
      x += left[i] * Math.cos((2 * Math.PI * hertz * i) / rate);
      y += left[i] * Math.sin((2 * Math.PI * hertz * i) / rate);
    }
    most = Math.max(most, Math.hypot(x, y) / span);
  }
  return most;
}

export function isSilent({ left, right }) {
  return loudness(left) === 0 && loudness(right) === 0;
}

// A synthesizer that took 44.1 kHz for 48, or the other way round, would be 8% out of tune.
function isMoon(sound) {
  const outOfTune = Math.max(...[0.919, 1.088].map((ratio) => strengthAt(sound, ratio * moonPitch)));
  return loudness(sound.left) > 0.005 && strengthAt(sound, moonPitch) > 1.5 * outOfTune;
}

export const samplesSoFar = (tab) => tab.evaluate("ear.left.length");

export const soundSince = (tab, start) =>
  tab.evaluate(`({
    left: ear.left.slice(${start}), right: ear.right.slice(${start}), rate: ear.context.sampleRate,
  })`);

// Listens to half a second at a time, from now on, and returns the first that fits.
export function hear(tab, what, fits) {
  return waitFor(what, async () => {
    const start = await samplesSoFar(tab);
    await waitFor("the audio thread", async () => (await samplesSoFar(tab)) >= start + 24_000);
    const sound = await soundSince(tab, start);
    return fits(sound) && sound;
  });
}

// The flick's own ring is over in two seconds, so a Moon that's heard after that is whirring.
export async function hearWhir(tab) {
  const age = `parseFloat(document.querySelector(".loupe dl > :last-child dd").textContent)`;
  await waitFor("a coin to run for two seconds", async () => {
    return (await isMoving(tab)) && (await tab.evaluate(age)) >= 2;
  });
  const whir = await hear(tab, "a Moon's whir", isMoon);
  assert(await isMoving(tab), "nothing was heard until the coin clapped down");
  return whir;
}

export async function isMoving(tab) {
  return /rolling|spinning|settling/.test(await tab.evaluate("coins.ariaLabel"));
}

// During a call a phone suspends the sound, and refuses to resume it.
export const beginCall = (tab) =>
  tab.evaluate("ear.context.resume = () => Promise.reject(new Error()); ear.context.suspend()");

// The sound then stays suspended until something wakes it.
export const endCall = (tab) => tab.evaluate("delete ear.context.resume");
