#!/usr/bin/env node
// Measures in Chromium that large amounts can be read in full, even on a small phone.
import assert from "node:assert/strict";
import { ask, click, inPage, signInAs, visit } from "./browser.mjs";
import { join, send, signIn, start } from "./server.mjs";

// This runs in the page. It gives each amount or duration that's shown, and what's wrong with it.
function measureFigures(screenWidth) {
  const blockOf = (it) => (["inline", "contents"].includes(getComputedStyle(it).display) ? blockOf(it.parentElement) : it);
  const walker = document.createTreeWalker(document.querySelector("dialog[open]") ?? document.querySelector("main"), NodeFilter.SHOW_TEXT);
  const words = [];
  for (let node; (node = walker.nextNode()); ) {
    for (const { 0: text, index } of node.data.matchAll(/\$[\d,]+\.\d\d|\S+/g)) {
      const range = new Range();
      range.setStart(node, index);
      range.setEnd(node, index + text.length);
      for (const box of range.getClientRects()) {
        words.push({ text, box, block: blockOf(node.parentElement), isSplit: range.getClientRects().length > 1 });
      }
    }
  }

  function fault({ box, block, isSplit }) {
    if (isSplit) return "is split over two lines";
    if (box.left < 0 || box.right > screenWidth) return "runs off the screen";
    for (let around = block; around; around = around.parentElement) {
      const room = around.getBoundingClientRect();
      if (room.width > 0 && (box.left < room.left - 1 || box.right > room.right + 1)) return `spills out of its ${around.localName}`;
    }

    const middle = (box.top + box.bottom) / 2;
    const isNear = (other) => other.top < middle && middle < other.bottom && other.left < box.right + 4 && box.left < other.right + 4;
    const neighbor = words.find((other) => other.block !== block && isNear(other.box));
    return neighbor ? `runs into "${neighbor.text}"` : null;
  }

  return words.filter(({ text }) => /^(\$[\d,]+\.\d\d|\d+h)$/.test(text)).map((word) => [word.text, fault(word)]);
}

const faults = new Map();

// `figures` have to be among those that are shown.
async function check(screen, widths, ...figures) {
  for (const width of widths) {
    await ask("Emulation.setDeviceMetricsOverride", { width, height: 800, deviceScaleFactor: 1, mobile: false });
    await inPage(() => new Promise((done) => requestAnimationFrame(() => setTimeout(done))));
    const measured = await inPage(measureFigures, width);
    for (const figure of figures) assert(measured.some(([text]) => text === figure), `${screen} lacks ${figure} at ${width}`);
    for (const [text, fault] of measured.filter((it) => it[1])) {
      const key = `${screen}: ${text} ${fault}`;
      faults.set(key, [faults.get(key)?.[0] ?? width, width]);
    }
  }
}

await start();
const office = await signIn("admin@example.com");
const customer_id = await send(office, "customers/add", { name: "Nord" });
const nils = await join(office, "customers/invite", { customer_id, name: "Nils", email: "nils@example.com" });
await signInAs(office);
await ask("Emulation.setTouchEmulationEnabled", { enabled: true });

const between = (from, to) => ({ from: { at: `${from}:00` }, to: { at: `${to}:00` } });

async function enter({ from, to }, terms, ...periods) {
  const details = { vessel: "Niki", port_name: "Volos", cargo: "Wheat", zone: "Europe/Athens", start: from, end: to, ...terms };
  const id = await send(office, "port_calls/add", { customer_id, details });
  const seen = (await send(office, "port_calls/get", { id })).call.entry.particulars.terms;
  for (const period of periods) {
    await send(nils, "periods/propose", { id, seen, cause: "shore_breakdown", proposal: { ...period, counts: "not_at_all", note: "" } });
  }

  return id;
}

const month = await enter(between("2026-02-04T10:00", "2026-03-10T11:00"), { allowed: 72, rate: 35_000 }, between("2026-02-05T08:00", "2026-02-05T18:00"));
await visit(`/port-calls/${month}`, "Could fall to");
await check("a month's stay", [360], "$1,086,458.33", "745h", "$14,583.33", "$1,071,875.00");

const year = between("2024-01-01T00:00", "2025-01-01T00:00");
const dearest = { allowed: 0, rate: 1_000_000 };
const longest = await enter(year, dearest, between("2024-01-02T00:00", "2024-06-01T00:00"));
await visit(`/port-calls/${longest}`, "Could fall to");
await check("a year's stay", [360, 390], "$366,000,000.00", "$150,958,333.33", "$215,041,666.67");
await visit("/", "Being claimed");
await check("the list", [360, 390], "$366,000,000.00", "$150,958,333.33", "$367,086,458.33", "$150,972,916.66");

// ## Every amount at its largest, on each screen and at each width

const widths = [...Array.from({ length: 100 }, (_, i) => 360 + i * 8), 1200, 1280, 1440, 1920];
const disputed = await enter(year, { ...dearest, rate: 999_999.99 }, year, year, between("2024-01-01T00:00", "2024-01-02T00:01"));
const { terms } = (await send(office, "port_calls/get", { id: disputed })).call.entry.particulars;
const seen = { call_id: disputed, number: 1, version: 1, terms };
await send(office, "periods/counter", { seen, proposal: { ...year, counts: "by_half", note: "" } });

// The list's totals have no limit, so this takes them past ten billion.
const signed = [];
for (let i = 0; i < 60; i++) {
  const id = await (i % 2 ? enter(year, dearest, year) : enter(year, dearest));
  if (i % 2) continue;
  const { particulars } = (await send(office, "port_calls/get", { id })).call.entry;
  for (const person of i === 0 ? [nils] : [nils, office]) await send(person, "sign_off/sign", { seen: { call_id: id, particulars, settled: [] } });
  signed.push(id);
}

// Long names take room from the amounts beside them. These stays are the latest, so they're listed first.
const longNamed = await send(office, "customers/add", { name: "W".repeat(100) });
const names = { vessel: "W".repeat(80), port_name: "Volos ".repeat(13), cargo: "Wheat", zone: "Europe/Athens" };
const later = between("2028-01-01T00:00", "2029-01-01T00:00");
for (const id of [longNamed, customer_id]) {
  await send(office, "port_calls/add", { customer_id: id, details: { ...names, ...dearest, start: later.from, end: later.to } });
}

await send(nils, "account/rename", { change: { was: "Nils", now: "W".repeat(100) } });
const was = await send(office, "port_calls/as_typed", { id: longest });
await send(office, "port_calls/correct", { id: longest, change: { was, now: { ...was, ...names, rate: 999_999.99 } } });
await send(nils, "periods/counter", {
  seen: { ...seen, call_id: longest },
  proposal: { ...year, counts: "not_at_all", note: "W".repeat(1_000) },
});

for (const enabled of [true, false]) {
  await ask("Emulation.setTouchEmulationEnabled", { enabled });
  await signInAs(office);
  await visit(`/port-calls/${disputed}`, "Could fall to");
  await check("disputes", widths, "$365,999,996.34", "$182,999,998.17");
  for (const [button, text] of [["Accept all", "lock for both"], ["Accept #2", "locks for both"], ["Counter #2", "If accepted, this"]]) {
    await click(button, text);
    await check(button, [360, 600, 1280]);
    await click("Cancel", "Could fall to");
  }

  await visit(`/port-calls/${longest}`, "Could fall to");
  await check("long names", widths, "$999,999.99");
  await click("History", "entered the port call");
  await check("long names in the history", widths, "$999,999.99");
  await visit(`/port-calls/${signed[0]}`, "Sign off $");
  await click("History", "signed off");
  await check("signing", widths, "$366,000,000.00");
  await visit(`/port-calls/${signed[1]}/statement`, "have agreed");
  await check("the statement", widths, "$366,000,000.00");
  for (const person of [office, nils]) {
    await signInAs(person);
    await visit("/", "Being claimed");
    await check("a long list", widths, "$10,614,000,000.00");
  }
}

assert.deepEqual([...faults].map(([fault, [least, most]]) => `${fault}, from ${least} to ${most} pixels`), []);
process.exit(0);
