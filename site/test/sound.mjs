#!/usr/bin/env node
// Listens to the built page's whirs and slaps, and to its sound going off and coming back.
import assert from "node:assert/strict";
import { setTimeout as sleep } from "node:timers/promises";
import {
  beginCall, endCall, hear, hearWhir, isMoving, isSilent, loudness, samplesSoFar, soundSince,
  strengthAt, test,
} from "./support/listen.mjs";
import { pointOnCounter, waitFor } from "./support/page.mjs";

// In hertz.
const fingerPitch = 110;

// Presses these keys during a call, and returns the first half second that's heard afterward.
async function hearAfterCall(tab, keys) {
  await beginCall(tab);
  for (const key of keys) {
    await tab.press(key);
    await tab.frames(6);
  }
  await sleep(300);
  const start = await samplesSoFar(tab);
  await endCall(tab);
  await tab.press("q");
  await waitFor("the audio thread", async () => (await samplesSoFar(tab)) >= start + 24_000);
  return soundSince(tab, start);
}

await test("a first key starts the whir, and a slap thumps and silences it", async (tab) => {
  await tab.press("s");
  const whir = await hearWhir(tab);
  const start = await samplesSoFar(tab);
  await tab.press("x");
  await hear(tab, "silence", isSilent);
  const slap = await soundSince(tab, start);
  assert(strengthAt(slap, fingerPitch) > 5 * strengthAt(whir, fingerPitch), "there was no thump");
});

await test("a first click on the wood is heard on the left", async (tab) => {
  await tab.click(await pointOnCounter(tab, 0.12, 0.77));
  const { left, right } = await hearWhir(tab);
  assert(loudness(left) > 1.5 * loudness(right));
});

await test("a first touch on the stone is heard on the right", async (tab) => {
  await tab.tap(await pointOnCounter(tab, 0.85, 0.25));
  const { left, right } = await hearWhir(tab);
  assert(loudness(right) > 1.5 * loudness(left));
});

await test("the sound comes back after it's switched off, or the browser suspends it", async (tab) => {
  await tab.press("s");
  await hearWhir(tab);
  await tab.press("m");
  await hear(tab, "silence", isSilent);
  assert(await isMoving(tab), "it was silent only once the coin had stopped");
  await tab.press("m");
  await hearWhir(tab);

  await tab.evaluate("ear.context.suspend()");
  await tab.press("s");
  await hearWhir(tab);
});

await test("nothing that ended during a call is heard after it, and the whir comes back", async (tab) => {
  // The coins are slapped, cleared away or muted, with and without others that were flicked first.
  for (const keys of ["x", "c", "rrrrx", "sdc", "m"]) {
    await tab.press("s");
    await hear(tab, "a coin", ({ left }) => loudness(left) > 0.005);
    assert(isSilent(await hearAfterCall(tab, keys)), `something was heard after the keys ${keys}`);
  }
  await hearAfterCall(tab, "mcs");
  await hearWhir(tab);
});

await test("no flick or slap is heard later, even if the sound is back by the next frame", async (tab) => {
  const outages = {
    "switched off": [() => tab.press("m"), () => tab.press("m")],
    suspended: [() => beginCall(tab), () => endCall(tab).then(() => tab.evaluate("ear.context.resume()"))],
  };
  for (const [outage, [begin, end]] of Object.entries(outages)) {
    for (const keys of ["x", "sx"]) {
      await tab.press("s");
      await hear(tab, "a coin", ({ left }) => loudness(left) > 0.005);
      await begin();
      await tab.frames(6);
      await sleep(300);
      const start = await samplesSoFar(tab);
      await tab.betweenFrames(async () => {
        for (const key of keys) await tab.press(key);
        await end();
      });
      await tab.frames(6);
      await hear(tab, "silence", isSilent);
      assert(isSilent(await soundSince(tab, start)), `the keys ${keys} were heard from while ${outage}`);
    }
  }
});
