#!/usr/bin/env node
// A busy browser hands over several of the pointer's moves as one event. A page test can't make it
// do that, so this drags a peg and a band on a board of 72 in Chromium, while the page is held up.
import assert from "node:assert/strict";
import { spawn } from "node:child_process";
import { once } from "node:events";
import fs from "node:fs";
import http from "node:http";
import os from "node:os";
import path from "node:path";
import { setTimeout as sleep } from "node:timers/promises";

const types = { ".html": "text/html", ".js": "text/javascript", ".css": "text/css" };
const server = http.createServer((request, response) => {
  const file = path.join(process.env.SITE, request.url === "/" ? "index.html" : request.url);
  fs.readFile(file, (error, body) => {
    response.writeHead(error ? 404 : 200, { "content-type": types[path.extname(file)] ?? "" });
    response.end(body);
  });
});
await once(server.listen(0, "127.0.0.1"), "listening");

const profile = fs.mkdtempSync(path.join(os.tmpdir(), "loops-"));
const flags = ["--headless", "--no-sandbox", "--remote-debugging-pipe", "--window-size=1280,900"];
const chromium = spawn(process.env.CHROME_PATH ?? "chromium", [...flags, `--user-data-dir=${profile}`], {
  stdio: ["ignore", "ignore", "ignore", "pipe", "pipe"],
  timeout: 120_000,
});
await once(chromium, "spawn").catch(() => {
  fs.writeFileSync(process.env.SKIP_FILE, "Chromium wasn't found.");
  process.exit(0);
});

const replies = [];
let unread = "", sessionId;
chromium.stdio[4].on("data", (chunk) => {
  const messages = (unread + chunk).split("\0");
  unread = messages.pop();
  for (const message of messages.map(JSON.parse)) replies[message.id]?.(message.result);
});
chromium.on("exit", () => server.close());

const send = (method, params) => new Promise((resolve) => {
  const id = replies.push(resolve) - 1;
  chromium.stdio[3].write(`${JSON.stringify({ id, method, params, sessionId })}\0`);
});
const run = async (expression) =>
  (await send("Runtime.evaluate", { expression, returnByValue: true }))?.result.value;

async function until(condition) {
  while (!(await run(condition))) await sleep(50);
}

async function click(label) {
  const button = `[...document.querySelectorAll("button, [role=menuitem]")]
    .find((it) => (it.ariaLabel ?? it.textContent) === "${label}")`;
  await until(`!!${button}`);
  await run(`${button}.click()`);
}

let board;
const mouse = (type, [x, y]) => send("Input.dispatchMouseEvent", {
  type,
  x: board.x + ((x + 3100) * board.width) / 6200,
  y: board.y + ((y + 3100) * board.width) / 6200,
  button: "left",
  clickCount: 1,
});

async function stroke(places, { isHeldUp = false } = {}) {
  await mouse("mousePressed", places[0]);
  if (isHeldUp) {
    const held = run("for (const end = Date.now() + 400; Date.now() < end; );");
    await sleep(100);
    await Promise.all([held, ...places.slice(1).map((place) => mouse("mouseMoved", place))]);
  } else {
    for (const place of places.slice(1)) await mouse("mouseMoved", place);
  }

  await mouse("mouseReleased", places.at(-1));
  await until(`!document.querySelector(".slack, [inert]")`);
}

const box = (left, top, right, bottom) => [[left, top], [right, top], [right, bottom], [left, bottom]];
const lastRow = () => run(`[...document.querySelectorAll(".measures")].at(-1)?.textContent`);

try {
  const url = `http://127.0.0.1:${server.address().port}/`;
  const { targetId } = await send("Target.createTarget", { url });
  ({ sessionId } = await send("Target.attachToTarget", { targetId, flatten: true }));
  for (const label of ["New board", "No pegs", "Repeat 12 times"]) await click(label);
  board = await run(`document.querySelector("#board").getBoundingClientRect().toJSON()`);

  for (const y of [0, -700, -1100, -2400]) await stroke([[0, y]]);
  for (let family = 0; family < 5; family++) await stroke(box(-250, -250, 250, 250));
  await stroke(box(-150, -1300, 150, -500));
  assert.equal(await run(`document.querySelectorAll(".band").length`), 72);

  await stroke([[0, -1100], [-300, -2700], [300, -2700], [300, -1900]], { isHeldUp: true });
  assert.equal(await lastRow(), "3 pegs, 28 cm");

  // A band is led round the outer peg, and hooks the one beyond it.
  for (const label of ["Undo", "Reshape"]) await click(label);
  await stroke([[80, -900], [300, -2700], [-300, -2700], [-550, -953]], { isHeldUp: true });
  assert.equal(await lastRow(), "4 pegs, 37 cm");
  await click("Draw");

  // A line has to go the pointer's way too.
  await click("Clear");
  await stroke(box(-250, -250, 250, 250), { isHeldUp: true });
  assert.equal(await lastRow(), "1 peg, 2 cm");
} finally {
  sessionId = undefined;
  send("Browser.close");
  await once(chromium, "exit");
  fs.rmSync(profile, { recursive: true, force: true, maxRetries: 5 });
}
