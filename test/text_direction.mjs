#!/usr/bin/env node
// Reads the screens in Chromium by where each character is drawn, since text that's turned backward
// is still in order in the page.
import assert from "node:assert/strict";
import { execFileSync } from "node:child_process";
import { click, paragraphs, signInAs, visit } from "./browser.mjs";
import { join, send, signIn, start } from "./server.mjs";

const spell = (chars) => chars.map((it) => it.char).join("");
const asDrawn = (lines) => spell(lines.flatMap((line) => line.toSorted((one, other) => one.x - other.x)));
const unspaced = (text) => text.replaceAll(" ", "");
const backward = (text) => [...text].reverse().join("");

// Each phrase has to be on the screen, and to run from left to right wherever it is.
async function expectInOrder(...phrases) {
  const screen = await paragraphs();
  for (const phrase of phrases.map(unspaced)) {
    const having = screen.filter((lines) => spell(lines.flat()).includes(phrase));
    assert(having.length > 0, `"${phrase}" isn't shown`);
    for (const drawn of having.map(asDrawn)) assert(drawn.includes(phrase), `"${phrase}" is drawn as "${drawn}"`);
  }
}

// ## Text that's already saved

// In this data, the Niki's cargo was corrected to "Wheat" and U+202E. Nils then put U+2069 and
// U+202E after his name, and both sides signed.
execFileSync("tar", ["-xzf", `${import.meta.dirname}/saved_before_senders/data.tar.gz`]);
await start();
const office = await signIn("admin@example.com");
await signInAs(office);

const niki = (await send(office, "port_calls/list", {})).find((row) => row.vessel === "Niki");
await visit(`/port-calls/${niki.id}`, "nils@example.com");
await click("History", "entered the port call");
await expectInOrder("for Nord", "the daily rate from $24,000.00 to $48,000.00", "nils@example.com", "signed off $144,000.00");
await visit(`/port-calls/${niki.id}/statement`, "Signatures");
await expectInOrder("for Nord", "nils@example.com");

// ## Hebrew and Arabic

const details = {
  vessel: "النور", port_name: "Volos", cargo: "Wheat", zone: "Europe/Athens", allowed: 72, rate: 24_000,
  start: { at: "2026-02-04T10:00:00" }, end: { at: "2026-02-10T10:00:00" },
};
const rain = { from: { at: "2026-02-05T08:00:00" }, to: { at: "2026-02-05T11:00:00" }, counts: "not_at_all", note: "" };

async function propose(person, id, proposal) {
  const { terms } = (await send(person, "port_calls/get", { id })).call.entry.particulars;
  await send(person, "periods/propose", { id, seen: terms, cause: "rain", proposal });
}

{
  const { customer_id } = await send(office, "port_calls/get", { id: niki.id });
  const david = await join(office, "customers/invite", { customer_id, name: "דוד כהן", email: "david@example.com" });
  const id = await send(office, "port_calls/add", { customer_id, details });
  await propose(david, id, rain);
  await visit(`/port-calls/${id}`, "david@example.com");
  await click("History", "entered the port call");
  const screen = (await paragraphs()).map(asDrawn);
  for (const line of [
    `${backward("النور")} at Volos`,
    `${backward("דוד כהן")} (david@example.com) proposed #1 Rain: Thu 5 Feb 08:00 – 11:00, counting not at all.`,
  ]) {
    assert(screen.includes(unspaced(line)), `no line is drawn as "${line}"`);
  }
}

process.exit(0);
