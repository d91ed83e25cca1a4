#!/usr/bin/env node
// A busy page hears a click long after it was made. A page test can't make it do that, so this
// double-clicks in Chromium, while the page is held up.
import assert from "node:assert/strict";
import { setTimeout as sleep } from "node:timers/promises";
import { click, close, open, run, send, until } from "./chromium.mjs";

const mouse = (type, at, more) =>
  send("Input.dispatchMouseEvent", { type, ...at, button: "left", clickCount: 1, ...more });

// A hand doesn't wait for the page, so each event is sent on time, and says when that was.
async function clickTimes(times, at, gap) {
  const start = Date.now(), sent = [];
  for (let count = 0; count < times; count++) {
    const timestamp = (start + count * gap) / 1000;
    await sleep(count && gap);
    for (const type of ["mousePressed", "mouseReleased"]) sent.push(mouse(type, at, { timestamp }));
  }

  await Promise.all(sent);
}

// However fast the machine is, the next click then keeps the page busy for a while.
const slowNextClick = () => run(`addEventListener("click", () => {
  for (const end = Date.now() + 600; Date.now() < end; );
}, { once: true, capture: true })`);

const firstLength = () => run(`document.querySelector(".measures").textContent.split(", ")[1]`);

async function liftOnHeavyDesign() {
  const onScreen = await open(1280, 800, { isStill: true });
  for (const label of ["Repeat 12 times", "New board", "Rings"]) await click(label);
  for (let line = 0; line < 6; line++) {
    const places = Array.from({ length: 45 }, (_, at) => {
      const angle = ((8 + 30 * line + 137 * at) * Math.PI) / 180;
      return onScreen([2400 * Math.sin(angle), -2400 * Math.cos(angle)]);
    });
    await Promise.all([
      mouse("mousePressed", places[0]),
      ...places.slice(1).map((place) => mouse("mouseMoved", place)),
      mouse("mouseReleased", places.at(-1)),
    ]);
    await until(`!document.querySelector(".slack, [inert]")`);
  }

  await click("Reshape");
  await run(`document.querySelector(".pick").click()`);
  assert.equal(await firstLength(), "702 cm");
  await slowNextClick();
  await clickTimes(2, onScreen([40, -2050]), 200);
  assert.equal(await firstLength(), "698 cm");
  await click("Undo");
  assert.equal(await firstLength(), "702 cm");
}

try {
  await liftOnHeavyDesign();
} finally {
  await close();
}
