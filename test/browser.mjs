// Opens a tab in Chromium for a script, which is skipped if there's no Chromium.
import { spawn, spawnSync } from "node:child_process";
import { once } from "node:events";
import { writeFileSync } from "node:fs";
import { site, until } from "./server.mjs";

if (spawnSync("chromium", ["--version"]).status !== 0) {
  writeFileSync(process.env.SKIP_FILE, "There's no chromium on the PATH.");
  process.exit(0);
}

const flags = ["--headless", "--no-sandbox", "--remote-debugging-pipe", "--user-data-dir=profile"];
const chromium = spawn("chromium", flags, { stdio: ["ignore", "ignore", "ignore", "pipe", "pipe"] });
process.on("exit", () => chromium.kill());
const replies = chromium.stdio[4].setEncoding("utf8");
let unread = "";
let lastId = 0;
let sessionId;

// Sends a command of the DevTools protocol.
export async function ask(method, params) {
  const id = ++lastId;
  chromium.stdio[3].write(JSON.stringify({ id, method, params, sessionId }) + "\0");
  for (;;) {
    while (!unread.includes("\0")) unread += replies.read() ?? (await once(replies, "readable"), "");
    const message = JSON.parse(unread.slice(0, unread.indexOf("\0")));
    unread = unread.slice(unread.indexOf("\0") + 1);
    if (message.id === id) return message.result;
  }
}

const { targetId } = await ask("Target.createTarget", { url: "about:blank", width: 1280, height: 900, newWindow: true });
({ sessionId } = await ask("Target.attachToTarget", { targetId, flatten: true }));

export async function signInAs(cookies) {
  for (const [name, value] of cookies.split("; ").map((cookie) => cookie.split("="))) {
    await ask("Network.setCookie", { name, value, url: site });
  }
}

// Gives what an expression finds in the page, once it finds anything.
export function found(expression) {
  return until(async () => (await ask("Runtime.evaluate", { expression, returnByValue: true }))?.result.value);
}
