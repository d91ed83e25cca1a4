#!/usr/bin/env node
// A busy browser hands over several of the pointer's moves as one event. A page test can't make it
// do that, so this drags a peg and a band on a board of 72 in Chromium, while the page is held up.
import assert from "node:assert/strict";
import { setTimeout as sleep } from "node:timers/promises";
import { click, close, holdUp, mouse, open, run, until } from "./chromium.mjs";

let onScreen;

async function stroke(places, { isHeldUp = false } = {}) {
  const points = places.map(onScreen);
  await mouse("mousePressed", points[0]);
  if (isHeldUp) {
    const held = holdUp(400);
    await sleep(100);
    await Promise.all([held, ...points.slice(1).map((point) => mouse("mouseMoved", point))]);
  } else {
    for (const point of points.slice(1)) await mouse("mouseMoved", point);
  }

  await mouse("mouseReleased", points.at(-1));
  await until(`!document.querySelector(".slack, [inert]")`);
}

const box = (left, top, right, bottom) => [[left, top], [right, top], [right, bottom], [left, bottom]];
const lastRow = () => run(`[...document.querySelectorAll(".measures")].at(-1)?.textContent`);

try {
  onScreen = await open(1280, 900);
  for (const label of ["New board", "No pegs", "Repeat 12 times"]) await click(label);

  for (const y of [0, -700, -1100, -2400]) await stroke([[0, y]]);
  for (let family = 0; family < 5; family++) await stroke(box(-250, -250, 250, 250));
  await stroke(box(-150, -1300, 150, -500));
  assert.equal(await run(`document.querySelectorAll(".band").length`), 72);

  await stroke([[0, -1100], [-300, -2700], [300, -2700], [300, -1900]], { isHeldUp: true });
  assert.equal(await lastRow(), "3 pegs, 28 cm");

  // A band is led round the outer peg, and hooks the one beyond it.
  for (const label of ["Undo", "Reshape"]) await click(label);
  await stroke([[80, -900], [300, -2700], [-300, -2700], [-550, -953]], { isHeldUp: true });
  assert.equal(await lastRow(), "4 pegs, 37 cm");
  await click("Draw");

  // A line has to go the pointer's way too.
  await click("Clear");
  await stroke(box(-250, -250, 250, 250), { isHeldUp: true });
  assert.equal(await lastRow(), "1 peg, 2 cm");
} finally {
  await close();
}
