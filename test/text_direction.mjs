#!/usr/bin/env node
// Reads the screens in Chromium by where each character is drawn, since text that's turned backward
// is still in order in the page.
import assert from "node:assert/strict";
import { execFileSync } from "node:child_process";
import { ask, click, inPage, paragraphs, shown, signInAs, visit } from "./browser.mjs";
import { join, post, send, signIn, site, start } from "./server.mjs";

const spell = (chars) => chars.map((it) => it.char).join("");
const asDrawn = (lines) => spell(lines.flatMap((line) => line.toSorted((one, other) => one.x - other.x)));
const unspaced = (text) => text.replaceAll(" ", "");
const backward = (text) => [...text].reverse().join("");

// Each phrase has to be on the screen, and to run from left to right wherever it is.
async function expectInOrder(...phrases) {
  const screen = await paragraphs();
  for (const phrase of phrases.map(unspaced)) {
    const having = screen.filter((lines) => spell(lines.flat()).includes(phrase));
    assert(having.length > 0, `"${phrase}" isn't shown`);
    for (const drawn of having.map(asDrawn)) assert(drawn.includes(phrase), `"${phrase}" is drawn as "${drawn}"`);
  }
}

// ## Text that's already saved

// In this data, the Niki's cargo was corrected to "Wheat" and U+202E. Nils then put U+2069 and
// U+202E after his name, and both sides signed.
execFileSync("tar", ["-xzf", `${import.meta.dirname}/saved_before_senders/data.tar.gz`]);
await start();
const office = await signIn("admin@example.com");
await signInAs(office);

const niki = (await send(office, "port_calls/list", {})).find((row) => row.vessel === "Niki");
await visit(`/port-calls/${niki.id}`, "nils@example.com");
await click("History", "entered the port call");
await expectInOrder("for Nord", "the daily rate from $24,000.00 to $48,000.00", "nils@example.com", "signed off $144,000.00");
await visit(`/port-calls/${niki.id}/statement`, "Signatures");
await expectInOrder("for Nord", "nils@example.com");

// ## Hebrew and Arabic

const details = {
  vessel: "النور", port_name: "Volos", cargo: "Wheat", zone: "Europe/Athens", allowed: 72, rate: 24_000,
  start: { at: "2026-02-04T10:00:00" }, end: { at: "2026-02-10T10:00:00" },
};
const rain = { from: { at: "2026-02-05T08:00:00" }, to: { at: "2026-02-05T11:00:00" }, counts: "not_at_all", note: "" };

async function propose(person, id, proposal) {
  const { terms } = (await send(person, "port_calls/get", { id })).call.entry.particulars;
  await send(person, "periods/propose", { id, seen: terms, cause: "rain", proposal });
}

{
  const { customer_id } = await send(office, "port_calls/get", { id: niki.id });
  const david = await join(office, "customers/invite", { customer_id, name: "דוד כהן", email: "david@example.com" });
  const id = await send(office, "port_calls/add", { customer_id, details });
  await propose(david, id, rain);
  await visit(`/port-calls/${id}`, "david@example.com");
  await click("History", "entered the port call");
  const screen = (await paragraphs()).map(asDrawn);
  for (const line of [
    `${backward("النور")} at Volos`,
    `${backward("דוד כהן")} (david@example.com) proposed #1 Rain: Thu 5 Feb 08:00 – 11:00, counting not at all.`,
  ]) {
    assert(screen.includes(unspaced(line)), `no line is drawn as "${line}"`);
  }
}

// ## Any text, in every field and on every screen

// What's typed here is all Hebrew, Arabic or invisible, and the server may put U+FFFD in a file's name.
// Any other character is the page's own, and has to be drawn to the right of all that's written before
// it, and to the left of the rest.
const isTyped = ({ char }) => /[\u0590-\u06ff\ufffd]/.test(char);
const isInPlace = (own, at, line) => isTyped(own) || line.every((other, i) => i === at || i < at === other.x < own.x);
const disturbed = new Set();

async function check() {
  // A printed statement has the title at its top.
  await inPage(() => document.body.append(Object.assign(document.createElement("p"), { textContent: document.title })));
  for (const lines of await paragraphs()) {
    if (!lines.every((line) => line.every(isInPlace))) disturbed.add(spell(lines.flat()).replace(/[\u0590-\u06ff]+/g, "…"));
  }
}

function attach(name, size, { leaves } = {}) {
  return inPage((name, size, leaves) => {
    const dataTransfer = new DataTransfer();
    dataTransfer.items.add(new File([new Uint8Array(size)], name));
    document.querySelector(".drop-zone").dispatchEvent(new DragEvent("drop", { dataTransfer, bubbles: true, cancelable: true }));
    if (leaves) document.querySelector("[role=tab]").click();
  }, name, size, leaves);
}

// Each way to begin or end a run of right-to-left text, and to end a paragraph, which ends them all.
const controls = [..."\u202a\u202b\u202c\u202d\u202e\u2066\u2067\u2068\u2069\u200e\u200f\u061c\n\r\t\x1c\x1f\x85\u2028\u2029"];
let seed = 1;
const pick = (choices) => choices[(seed = (seed * 48_271) % 2_147_483_647) % choices.length];
const drawnAfter = (letter) => letter + Array.from({ length: 12 }, () => pick(pick([controls, [..."בج١ "]]))).join("");
const texts = ["אב", "١٢", "ג\u202e", "ד\u2069\u202e", "ה\u2067", "ו\u2029ז", "ח\x1cט\x85י", ...[..."כלמנ"].map(drawnAfter)];

const boss = await signIn("boss@example.com");
const named = (name) => ({ vessel: name, port_name: name, cargo: name });

async function correct(id, changed) {
  const was = await send(office, "port_calls/as_typed", { id });
  return post(office, "port_calls/correct", { id, change: { was, now: { ...was, ...changed } } });
}

for (const [i, text] of texts.entries()) {
  const customer_id = await send(office, "customers/add", { name: text });
  const customer = await join(office, "customers/invite", { customer_id, name: text, email: `nils${i}@example.com` });
  const clerk = await join(office, "people/invite", { name: text, email: `clerk${i}@example.com`, role: "staff" });
  await send(boss, "people/invite", { name: text, email: `אב@example${i}.גד`, role: "staff" });
  await send(boss, "customers/invite", { customer_id, name: text, email: `הו@example${i}.זח` });

  const id = await send(clerk, "port_calls/add", { customer_id, details: { ...details, ...named(text) } });
  const particulars = async () => (await send(clerk, "port_calls/get", { id })).call.entry.particulars;
  await send(customer, "sign_off/sign", { seen: { call_id: id, particulars: await particulars(), settled: [] } });
  await signInAs(clerk);
  await visit(`/port-calls/${id}/statement`, `nils${i}@`).then(check);

  await propose(customer, id, { ...rain, note: text });
  await visit(`/port-calls/${id}`, "Invited");
  await click("Documents", "Attach documents");
  await attach(text, 10);
  await shown("Owner: ");
  assert.equal(await (await fetch(`${site}/documents/${id}/1`, { headers: { cookie: clerk } })).text(), "\0".repeat(10));
  await attach(text, 10_000_001);
  await shown("too large").then(check);

  // Off that tab, a file that fails is named in a notice.
  await attach(text, 10_000_001, { leaves: true });
  await shown("Dismiss").then(check);

  for (const name of ["שלום", "النور"]) assert((await correct(id, { ...named(name), rate: 48_000 })).ok);
  await visit(`/port-calls/${id}`, "Invited");
  await click("Change", "Void the port call");
  await click("Void the port call", "Void it").then(check);
  await send(clerk, "port_calls/void", { id, seen: await particulars(), reason: text });
  await visit(`/port-calls/${id}`, "Voided by");
  await click("History", "entered the port call").then(check);

  for (const [button, field] of [["Rename", "New name"], ["Invite someone from", "Their name"]]) {
    await visit("/customers", "Invited");
    await click(`${button} ${text}`, field).then(check);
  }

  await signInAs(customer);
  await visit("/", "Voided by").then(check);
}

await signInAs(office);
await visit("/", "Niki").then(check);
await visit("/people", "boss@example.com");
await click("Disable boss@example.com", "were withdrawn").then(check);

// A form that's being edited quotes what someone else has saved meanwhile, unless that was refused.
async function checkQuoting(field, save, saveElsewhere) {
  await inPage((it) => document.querySelector(it).focus(), field);
  await ask("Input.insertText", { text: "ש" });
  if (!(await saveElsewhere("ת\u202e")).ok) assert((await saveElsewhere("ת")).ok);
  await click(save, "Keep mine").then(check);
}

const { id: atlas } = (await send(office, "customers/list", {})).find((it) => it.name === "Άτλας");
const id = await send(office, "port_calls/add", { customer_id: atlas, details });
await visit(`/port-calls/${id}/correct`, "Save correction");
await checkQuoting("main input", "Save correction", (vessel) => correct(id, { vessel }));
await visit("/account", "Save name");
await checkQuoting("main input", "Save name", (now) => post(office, "account/rename", { change: { was: "Admin", now } }));
await visit("/customers", "Άτλας");
await click("Rename Άτλας", "New name");
await checkQuoting("dialog input", "Save", (now) => post(office, "customers/rename", { id: atlas, change: { was: "Άτλας", now } }));

assert.deepEqual([...disturbed], []);
process.exit(0);
