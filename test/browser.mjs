// Opens a tab in Chromium for a script, which is skipped if there's no Chromium.
import assert from "node:assert/strict";
import { spawn, spawnSync } from "node:child_process";
import { writeFileSync } from "node:fs";
import { site, until } from "./server.mjs";

if (spawnSync("chromium", ["--version"]).status !== 0) {
  writeFileSync(process.env.SKIP_FILE, "There's no chromium on the PATH.");
  process.exit(0);
}

const flags = ["--headless", "--no-sandbox", "--remote-debugging-pipe", "--user-data-dir=profile"];
const chromium = spawn("chromium", flags, { stdio: ["ignore", "ignore", "ignore", "pipe", "pipe"] });
process.on("exit", () => chromium.kill());
const waiting = new Map();
let unread = "";
let lastId = 0;
let sessionId;

chromium.stdio[4].setEncoding("utf8").on("data", (text) => {
  const messages = (unread + text).split("\0");
  unread = messages.pop();
  for (const { id, result } of messages.map((it) => JSON.parse(it))) waiting.get(id)?.(result);
});

// Sends a command of the DevTools protocol.
export function ask(method, params) {
  const id = ++lastId;
  chromium.stdio[3].write(JSON.stringify({ id, method, params, sessionId }) + "\0");
  return new Promise((resolve) => waiting.set(id, resolve));
}

const { targetId } = await ask("Target.createTarget", { url: "about:blank", width: 1280, height: 900, newWindow: true });
({ sessionId } = await ask("Target.attachToTarget", { targetId, flatten: true }));

// So that nothing is measured while it slides into place.
await ask("Emulation.setEmulatedMedia", { features: [{ name: "prefers-reduced-motion", value: "reduce" }] });

// The server draws a screen first. It takes presses once the script has begun to call the server.
await ask("Page.enable");
await ask("Page.addScriptToEvaluateOnNewDocument", {
  source: "{ const send = fetch; fetch = (...given) => ((window.hasCalled = true), send(...given)) }",
});

export async function signInAs(cookies) {
  for (const [name, value] of cookies.split("; ").map((cookie) => cookie.split("="))) {
    await ask("Network.setCookie", { name, value, url: site });
  }
}

// Gives what an expression finds in the page, once it finds anything.
export function found(expression) {
  return until(async () => (await ask("Runtime.evaluate", { expression, returnByValue: true }))?.result.value);
}

// Runs a function in the page, and gives its result.
export async function inPage(run, ...given) {
  const expression = `(${run})(...${JSON.stringify(given)})`;
  const { result, exceptionDetails } = await ask("Runtime.evaluate", { expression, returnByValue: true, awaitPromise: true });
  if (exceptionDetails) throw new Error(exceptionDetails.exception.description);
  return result.value;
}

// This and `click` return once the page shows `text`.
export async function visit(path, text) {
  await ask("Page.navigate", { url: site + path });
  await found("window.hasCalled");
  await shown(text);
}

// Presses the last control whose label starts with `label`, which is a dialog's if one is open.
export async function click(label, text) {
  const point = await inPage((start) => {
    const controls = [...document.querySelectorAll("button, a, [role=menuitem]")];
    const control = controls.findLast((it) => (it.ariaLabel ?? it.textContent).trim().startsWith(start));
    control.scrollIntoView({ block: "center" });
    const box = control.getBoundingClientRect();
    return { x: box.left + box.width / 2, y: box.top + box.height / 2 };
  }, label);
  for (const type of ["mousePressed", "mouseReleased"]) {
    await ask("Input.dispatchMouseEvent", { type, ...point, button: "left", clickCount: 1 });
  }

  await shown(text);
}

export async function shown(text) {
  const timer = setTimeout(() => assert.fail(`the page never showed "${text}"`), 30_000);
  await found(`document.body?.innerText.includes(${JSON.stringify(text)})`);
  clearTimeout(timer);
}

// Each paragraph on the screen, as its lines. A line has its visible characters in the order that
// they're written, each with the `x` at which it's drawn.
export function paragraphs() {
  return inPage(() => {
    const found = [];
    const walker = document.createTreeWalker(document.body, NodeFilter.SHOW_TEXT);
    const range = document.createRange();
    let lastBlock, lastBottom;
    for (let node; (node = walker.nextNode()); ) {
      let block = node.parentElement;
      while (["inline", "contents"].includes(getComputedStyle(block).display)) block = block.parentElement;
      for (const { 0: char, index } of node.data.matchAll(/[^\s\p{C}]/gu)) {
        range.setStart(node, index);
        range.setEnd(node, index + char.length);
        const box = range.getBoundingClientRect();
        if (box.width === 0) continue;
        if (block !== lastBlock) found.push([[]]);
        else if (box.top + box.height / 2 > lastBottom) found.at(-1).push([]);
        found.at(-1).at(-1).push({ char, x: box.left + box.width / 2 });
        [lastBlock, lastBottom] = [block, box.bottom];
      }
    }

    return found;
  });
}
