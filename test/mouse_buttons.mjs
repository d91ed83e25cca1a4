#!/usr/bin/env node
// Only a mouse's left button works the board. A page test has no middle button, and can't drag with
// the right one, so this tries those in Chromium.
import assert from "node:assert/strict";
import { close, mouse, open, run } from "./chromium.mjs";

async function stroke(button, points) {
  await mouse("mousePressed", points[0], { button });
  for (const point of points.slice(1)) await mouse("mouseMoved", point, { button });
  await mouse("mouseReleased", points.at(-1), { button });
}

const readPage = () => run(`({
  pegs: document.querySelectorAll(".peg").length,
  hasTopPeg: !!document.querySelector(".peg[cx='0'][cy='-2700']"),
  canUndo: !document.querySelector("[aria-label=Undo]").disabled,
})`);

try {
  const onScreen = await open(1280, 800);
  const top = onScreen([0, -2700]), below = onScreen([0, -2400]);
  for (const [button, points] of [["right", [top]], ["middle", [top]], ["right", [top, below]]]) {
    await stroke(button, points);
    assert.deepEqual(await readPage(), { pegs: 61, hasTopPeg: true, canUndo: false });
  }

  await stroke("left", [top]);
  assert.deepEqual(await readPage(), { pegs: 55, hasTopPeg: false, canUndo: true });
} finally {
  await close();
}
