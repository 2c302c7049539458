#!/usr/bin/env node
// Plays the built page when the browser lets it down, in ways that a page test can't arrange.
import assert from "node:assert/strict";
import { element, pointOnCounter, testerWith, waitFor } from "./support/page.mjs";

const test = testerWith("");
const testWithoutAudio = testerWith("delete window.AudioContext");

const textOf = (tab, selector) => tab.evaluate(`${element(selector)}.innerText`);

await test("a coin that's held as the window loses the focus isn't thrown", async (tab) => {
  await tab.press("c");
  const middle = await pointOnCounter(tab, 0.5, 0.5);
  await tab.click(middle, async () => {
    await waitFor("the coin to be held", () => tab.evaluate(`coins.matches(".holding")`));
    await tab.evaluate(`dispatchEvent(new Event("blur"))`);
  });
  await tab.frames(3);
  assert.equal(await tab.evaluate("coins.ariaLabel"), "The counter is empty.");
});

await testWithoutAudio("without an AudioContext the page says so, and plays on", async (tab) => {
  for (const key of "cd") await tab.press(key);
  const moonOnGlass = () => textOf(tab, ".book tbody tr:nth-child(6) > :nth-child(3)");
  await waitFor("the Moon's record", async () => (await moonOnGlass()) !== "–");
  assert.equal(await moonOnGlass(), "9.2 s");
  assert.equal(await textOf(tab, ".switches [role=alert]"), "No sound: that takes https and a recent browser.");
  assert.equal(await tab.evaluate(`document.querySelectorAll(".switches [role=switch]").length`), 1);
});
