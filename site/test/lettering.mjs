#!/usr/bin/env node
// Reads the name round a coin's heads, by unrolling it and comparing it with the name in the tray,
// which the browser lays out. Lengths are on a coin whose radius is 100.
import assert from "node:assert/strict";
import { canvasPicture, screenPicture, test } from "./support/look.mjs";
import { element, saveCoins } from "./support/page.mjs";

// The lettering's room is between the beads and the rim, and this many radians each way from the
// top. The stars begin at 2.7.
const [inner, outer, reach] = [66, 90, 2.4];

// On copper, only what's raised is this green.
const isRaised = (green) => green > 141;

const design = {
  diameter: 50, gauge: 40, metal: "copper", edge: "smooth", emblem: "sol", has_hole: false, value: 1,
};

const listOf = (length, item) => Array.from({ length }, (_, i) => item(i));
const sum = (numbers) => numbers.reduce((total, number) => total + number, 0);

// The lettering of a face, as rows of dots that are true where there's ink.
function unrolled(face) {
  const half = face.length / 2;
  return listOf(2 * (outer - inner), (row) => listOf(300 * reach, (column) => {
    const [radius, angle] = [((outer - row / 2) / 100) * half, column / 150 - reach];
    return isRaised(face[Math.floor(half - radius * Math.cos(angle))][Math.floor(half + radius * Math.sin(angle))]);
  }));
}

const inkedColumns = (dots) => dots[0].map((_, x) => dots.some((row) => row[x]));

// The first and last column of each stretch of ink.
function stretches(dots) {
  const columns = inkedColumns(dots).map(Number).join("");
  return [...columns.matchAll(/1+/g)].map((run) => [run.index, run.index + run[0].length - 1]);
}

// How much ink there is in each cell of a grid that's laid over just the writing.
function shades(dots, across, down) {
  const [columns, rows] = [inkedColumns(dots), dots.map((row) => row.includes(true))];
  const cell = (inked, i, count) => {
    const [from, size] = [inked.indexOf(true), inked.lastIndexOf(true) + 1 - inked.indexOf(true)];
    return [Math.floor(from + (i * size) / count), Math.ceil(from + ((i + 1) * size) / count)];
  };
  return listOf(across * down, (i) => {
    const part = dots.slice(...cell(rows, Math.floor(i / across), down));
    const inside = part.flatMap((row) => row.slice(...cell(columns, i % across, across)));
    return sum(inside.map(Number)) / inside.length;
  });
}

// This is 1 for the same writing, and about 0 for unrelated ones.
function likeness(one, other, name) {
  const [a, b] = [one, other].map((dots) => {
    const cells = shades(dots, 4 * name.length, 7);
    return cells.map((shade) => shade - sum(cells) / cells.length);
  });
  const dot = (first, second) => sum(first.map((shade, i) => shade * second[i]));
  return dot(a, b) / Math.sqrt(dot(a, a) * dot(b, b));
}

const compartment = (place) => `.tray label:nth-of-type(${7 + place})`;

// The name as the tray has it, but large, in capitals and in the coin's own font.
async function nameInTray(tab, place) {
  const name = `${compartment(place)} strong`;
  await tab.evaluate(`${element(name)}.style.cssText = \`
    position: fixed; top: 0; left: 0; z-index: 9; margin: 0; padding: 20px; white-space: nowrap;
    font: bold 40px Georgia, serif; text-transform: uppercase; color: white; background: black\``);
  const picture = await screenPicture(tab, name);
  await tab.evaluate(`${element(name)}.style.cssText = ""`);
  return picture.slice(2, -2).map((row) => row.slice(2, -2).map((green) => green > 127));
}

async function headsInMint(tab, name) {
  await tab.evaluate(`${element(`${compartment(0)} input`)}.click(), ${element("#open-mint")}.click()`);
  await tab.frames(1);
  await tab.evaluate(`{
    const field = ${element(".mint .name input")};
    field.value = ${JSON.stringify(name)};
    field.dispatchEvent(new Event("input", { bubbles: true }));
  }`);
  await tab.frames(2);
  return canvasPicture(tab, "#mint-heads");
}

// Whether nothing has been raised outside the lettering's room.
function isClear(face, nameless) {
  const half = face.length / 2;
  return face.every((row, y) => row.every((green, x) => {
    const [right, up] = [x + 0.5 - half, half - y - 0.5];
    const radius = (100 * Math.hypot(right, up)) / half;
    const isInRoom = radius > inner - 1 && radius < outer && Math.abs(Math.atan2(right, up)) < reach;
    return isInRoom || !isRaised(green - 8) || isRaised(nameless[y][x]);
  }));
}

async function expectToReadAsInTray(tab, names) {
  await saveCoins(tab, names, design);
  const nameless = await headsInMint(tab, "");
  for (const [place, name] of names.entries()) {
    const written = await nameInTray(tab, place);
    const minted = await headsInMint(tab, name);
    const saved = await canvasPicture(tab, `${compartment(place)} canvas`);

    // The tray's picture is the coarser. Lettering that's backward scores 0.5 at most.
    for (const [where, face, least] of [["in the mint", minted, 0.85], ["in the tray", saved, 0.75]]) {
      const score = likeness(unrolled(face), written, name);
      assert(score > least, `heads ${where} is only ${score.toFixed(2)} like ${name}`);
    }
    assert(isClear(minted, nameless), `${name} runs into the emblem, the rim or the stars`);
  }
}

await test("a Hebrew or Arabic name reads on heads as it does in the tray", async (tab) => {
  await expectToReadAsInTray(tab, ["שלום", "דינר 25", "دينار", "درهم الميناء", "نیم\u200cسکه"]);

  // Of its five letters, the three in the middle are one stroke.
  assert.equal(stretches(unrolled(await headsInMint(tab, "دينار"))).length, 3);
});

// Each name has a word that's read from the right, with anything at all before and after it.
function drawNames(count) {
  let seed = 1;
  const oneOf = (choices) => choices[(seed = (seed * 48271) % 2147483647) % choices.length];
  const alphabets = ["אבגדהכלמסעפצקרשת", "ابتجدرسصطعفكلمنهوي", "پچژکگیلمه", "ߊߋߌߓߕߖߘߞߡߛ", "\ufb2a\ufb31\ufb3b\ufb4a"];
  const word = (letters) => listOf(oneOf([2, 3, 4]), () => oneOf([...letters])).join("");
  const others = ["", "25", "1.5", "٢٥", "Ab", "(x)", "?", "[", "אב", "لا"];
  return listOf(count, (i) => {
    const parts = [oneOf(others), word(alphabets[i % alphabets.length]), oneOf(others)];
    return parts.join(oneOf(["", " "])).trim();
  });
}

await test("a right-to-left name reads on heads as in the tray, whatever it's mixed with", async (tab) => {
  const names = drawNames(18);
  while (names.length > 0) await expectToReadAsInTray(tab, names.splice(0, 6));

  // These are the widest and the tallest.
  await expectToReadAsInTray(tab, ["ش".repeat(12), "W".repeat(11) + "א", "لإ أج", "שָׁלוֹם"]);
});

await test("a saved name that an override turns round reads on heads as in the tray", async (tab) => {
  const name = "Du\u202ecat";
  await saveCoins(tab, [name], design);
  const heads = unrolled(await canvasPicture(tab, `${compartment(0)} canvas`));
  assert(likeness(heads, await nameInTray(tab, 0), name) > 0.75);
});

await test("a saved name that ends in an override leaves the close-up's words alone", async (tab) => {
  await saveCoins(tab, ["Ducat\u202e"], design);
  await tab.evaluate(`${element(`${compartment(0)} input`)}.click()`);
  for (const key of "dx") await tab.press(key);
  const lefts = await tab.evaluate(`{
    const parts = [...${element(".loupe h2")}.childNodes], letter = new Range();
    const words = parts.find((part) => part.textContent.endsWith("glass"));
    [..."glass"].map((_, i) => {
      letter.setStart(words, words.length - 5 + i);
      letter.setEnd(words, words.length - 4 + i);
      return letter.getBoundingClientRect().left;
    });
  }`);
  assert.deepEqual(lefts, lefts.toSorted((a, b) => a - b));
});

await test("Latin letters stand apart, each a twenty-first of the way round", async (tab) => {
  await saveCoins(tab, ["Ducat"], design);
  const letters = stretches(unrolled(await headsInMint(tab, "Ducat")));
  const steps = letters.map(([from, to]) => (((from + to) / 300 - reach) * 21) / (2 * Math.PI));
  assert.equal(steps.length, 5);
  assert(steps.every((step, i) => Math.abs(step - (i - 2)) < 0.08), `they're at ${steps}`);
});

await test("twelve ß are lettered as 24 letters S, clear of the stars", async (tab) => {
  await saveCoins(tab, ["Ducat"], design);
  const [nameless, heads] = [await headsInMint(tab, ""), await headsInMint(tab, "ß".repeat(12))];
  assert.equal(await tab.evaluate(`${element("#mint-heads")}.ariaLabel.split(" ").at(-1)`), "S".repeat(24));
  assert.equal(stretches(unrolled(heads)).length, 24);
  assert(isClear(heads, nameless));
});
