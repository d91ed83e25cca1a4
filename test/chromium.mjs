// What the scripts share: the built site, in a Chromium that gets real input.
import { spawn } from "node:child_process";
import { once } from "node:events";
import fs from "node:fs";
import http from "node:http";
import os from "node:os";
import path from "node:path";
import { setTimeout as sleep } from "node:timers/promises";

const types = { ".html": "text/html", ".js": "text/javascript", ".css": "text/css" };
const server = http.createServer((request, response) => {
  const file = path.join(process.env.SITE, request.url === "/" ? "index.html" : request.url);
  fs.readFile(file, (error, body) => {
    response.writeHead(error ? 404 : 200, { "content-type": types[path.extname(file)] ?? "" });
    response.end(body);
  });
});
await once(server.listen(0, "127.0.0.1"), "listening");

const profile = fs.mkdtempSync(path.join(os.tmpdir(), "loops-"));
const flags = ["--headless", "--no-sandbox", "--remote-debugging-pipe"];
const chromium = spawn(process.env.CHROME_PATH ?? "chromium", [...flags, `--user-data-dir=${profile}`], {
  stdio: ["ignore", "ignore", "ignore", "pipe", "pipe"],
  timeout: 300_000,
});
await once(chromium, "spawn").catch(() => {
  fs.writeFileSync(process.env.SKIP_FILE, "Chromium wasn't found.");
  process.exit(0);
});

const replies = [];
let unread = "", sessionId;
chromium.stdio[4].on("data", (chunk) => {
  const messages = (unread + chunk).split("\0");
  unread = messages.pop();
  for (const message of messages.map(JSON.parse)) replies[message.id]?.(message.result);
});
chromium.on("exit", () => server.close());

export const send = (method, params) => new Promise((resolve) => {
  const id = replies.push(resolve) - 1;
  chromium.stdio[3].write(`${JSON.stringify({ id, method, params, sessionId })}\0`);
});
export const run = async (expression) =>
  (await send("Runtime.evaluate", { expression, returnByValue: true }))?.result.value;

// `at` is a point in the window. `more` can give another button, or the event's time.
export const mouse = (type, at, more) =>
  send("Input.dispatchMouseEvent", { type, ...at, button: "left", clickCount: 1, ...more });

export async function until(condition) {
  while (!(await run(condition))) await sleep(50);
}

async function find(label) {
  const button = `[...document.querySelectorAll("button, [role=menuitem]")]
    .find((it) => (it.ariaLabel ?? it.textContent) === "${label}")`;
  await until(`!!${button}`);
  return button;
}

export const click = async (label) => run(`${await find(label)}.click()`);

const boxOf = (element) => run(`${element}.getBoundingClientRect().toJSON()`);

export async function middleOf(label) {
  const { x, y, width, height } = await boxOf(await find(label));
  return { x: x + width / 2, y: y + height / 2 };
}

// Opens the page as on a first visit. Gives the function from the board's units to the window's.
export async function open(width, height, { isStill = false } = {}) {
  if (!sessionId) {
    const { targetId } = await send("Target.createTarget", { url: "about:blank" });
    ({ sessionId } = await send("Target.attachToTarget", { targetId, flatten: true }));
  }

  await run(`localStorage.clear()`);
  await send("Emulation.setDeviceMetricsOverride", { width, height, deviceScaleFactor: 1, mobile: false });
  const motion = { name: "prefers-reduced-motion", value: isStill ? "reduce" : "no-preference" };
  await send("Emulation.setEmulatedMedia", { features: [motion] });
  await send("Page.navigate", { url: `http://127.0.0.1:${server.address().port}/` });
  await until(`!!document.querySelector(".band") && !document.querySelector(".slack")`);

  const board = await boxOf(`document.querySelector("#board")`);
  const scale = board.width / 6200;
  return ([x, y]) => ({ x: board.x + (x + 3100) * scale, y: board.y + (y + 3100) * scale });
}

export const holdUp = (ms) => run(`for (const end = Date.now() + ${ms}; Date.now() < end; );`);

export async function close() {
  sessionId = undefined;
  send("Browser.close");
  await once(chromium, "exit");
  fs.rmSync(profile, { recursive: true, force: true, maxRetries: 5 });
}
