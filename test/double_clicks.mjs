#!/usr/bin/env node
// A busy page hears a click long after it was made. A page test can't make it do that, so this
// double-clicks in Chromium, while the page is held up.
import assert from "node:assert/strict";
import { setTimeout as sleep } from "node:timers/promises";
import { isDeepStrictEqual } from "node:util";
import { click, close, holdUp, middleOf, mouse, open, run, send, until } from "./chromium.mjs";

const byMouse = (at, timestamp) =>
  ["mousePressed", "mouseReleased"].map((type) => mouse(type, at, { timestamp }));

// A finger doesn't come down in quite the same place twice.
const byFinger = (at, timestamp, count) => [
  { type: "touchStart", touchPoints: [{ x: at.x, y: at.y + 12 * count }] },
  { type: "touchEnd", touchPoints: [] },
].map((touch) => send("Input.dispatchTouchEvent", { ...touch, timestamp }));

// A hand doesn't wait for the page, so each event is sent on time, and says when that was.
async function clickTimes(times, at, { by = byMouse, gap = 200 } = {}) {
  const start = Date.now(), sent = [];
  for (let count = 0; count < times; count++) {
    await sleep(count && gap);
    sent.push(...by(at, (start + count * gap) / 1000, count));
  }

  await Promise.all(sent);
}

// However fast the machine is, the next click then keeps the page busy for a while.
const slowNextClick = () => run(`addEventListener("click", () => {
  for (const end = Date.now() + 600; Date.now() < end; );
}, { once: true, capture: true })`);

const firstLength = () => run(`document.querySelector(".measures").textContent.split(", ")[1]`);

async function liftOnHeavyDesign() {
  const onScreen = await open(1280, 800, { isStill: true });
  for (const label of ["Repeat 12 times", "New board", "Rings"]) await click(label);
  for (let line = 0; line < 6; line++) {
    const places = Array.from({ length: 45 }, (_, at) => {
      const angle = ((8 + 30 * line + 137 * at) * Math.PI) / 180;
      return onScreen([2400 * Math.sin(angle), -2400 * Math.cos(angle)]);
    });
    await Promise.all([
      mouse("mousePressed", places[0]),
      ...places.slice(1).map((place) => mouse("mouseMoved", place)),
      mouse("mouseReleased", places.at(-1)),
    ]);
    await until(`!document.querySelector(".slack, [inert]")`);
  }

  await click("Reshape");
  await run(`document.querySelector(".pick").click()`);
  assert.equal(await firstLength(), "702 cm");
  await slowNextClick();
  await clickTimes(2, onScreen([40, -2050]));
  assert.equal(await firstLength(), "698 cm");
  await click("Undo");
  assert.equal(await firstLength(), "702 cm");
}

const listed = ["Take off band 1", "New board", "Honeycomb"];

// Each has the buttons to press first, and then a label or a place on the board to click.
const targets = [
  { before: [], at: [0, -2700] },
  { before: [], at: "Take off band 1" },
  { before: ["Help"], at: "Close" },
  { before: ["Help"], at: [2400, 300] },
  { before: ["Help"], at: "Clear" },
  { before: [...listed, "Earlier designs"], at: "Design 1: 61 pegs, 12 bands" },
  { before: listed, at: "Dismiss", size: [390, 400] },
  { before: ["New board"], at: "Squares" },
  { before: ["New board"], at: [2400, 300] },
  { before: ["New board"], at: "Clear" },
];

async function pageAfter({ before, at, size = [1280, 800] }, act) {
  const onScreen = await open(...size, { isStill: true });
  for (const label of before) await click(label);
  await run(`addEventListener("click", () => (window.wasClicked = true), { capture: true })`);
  await act(Array.isArray(at) ? onScreen(at) : await middleOf(at));

  // A finger's click comes a little after it's lifted.
  await until(`window.wasClicked`);
  await sleep(150);
  return run(`({
    design: localStorage.design,
    pegs: document.querySelectorAll(".peg").length,
    isCovered: !!document.querySelector("dialog, [role=menu]"),
    choices: [...document.querySelectorAll("[aria-pressed=true]")].map((it) => it.ariaLabel),
  })`);
}

const doubleClicks = {
  "a mouse, when its first click is slow": (at) => slowNextClick().then(() => clickTimes(2, at)),
  "a finger, when its first tap is slow": (at) =>
    slowNextClick().then(() => clickTimes(2, at, { by: byFinger })),
  "a finger, when the page is already busy": (at) =>
    Promise.all([holdUp(600), sleep(50).then(() => clickTimes(2, at, { by: byFinger }))]),
};

async function twiceIsOnce() {
  const wrong = [];
  for (const target of targets) {
    const once = await pageAfter(target, (at) => clickTimes(1, at));
    assert.equal(once.isCovered, false);
    for (const [way, act] of Object.entries(doubleClicks)) {
      const twice = await pageAfter(target, act);
      if (!isDeepStrictEqual(twice, once)) wrong.push(`${target.before}: ${target.at}, by ${way}`);
    }
  }

  assert.deepEqual(wrong, []);
}

// These are heard together, but were made half a second apart.
async function separateTapsCount() {
  const page = await pageAfter(targets[0], (at) =>
    Promise.all([holdUp(800), sleep(50).then(() => clickTimes(2, at, { gap: 500 }))]));
  assert.equal(page.pegs, 61);
}

try {
  await twiceIsOnce();
  await separateTapsCount();
  await liftOnHeavyDesign();
} finally {
  await close();
}
