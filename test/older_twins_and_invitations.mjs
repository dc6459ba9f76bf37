#!/usr/bin/env node
// Starts the built server on data from the last release that didn't save who sent an invitation,
// and that took "Άτλας" and "ΑΤΛΑΣ" for different names. Boss, an admin, has invited boss2.
import assert from "node:assert/strict";
import { execFileSync } from "node:child_process";
import { send, signIn, start } from "./server.mjs";

execFileSync("tar", ["-xzf", `${import.meta.dirname}/saved_before_senders/data.tar.gz`]);
await start();
const office = await signIn("admin@example.com");

async function expectPortCalls(secondTwin) {
  const rows = await send(office, "port_calls/list", {});
  assert.deepEqual(rows.map((row) => [row.vessel, row.customer, row.charge]).sort(), [
    ["Eleni", "Άτλας", 72_000],
    ["Niki", "Nord", 144_000],
    ["Sofia", secondTwin, 72_000],
  ]);
}

await expectPortCalls("ΑΤΛΑΣ");
const { id } = (await send(office, "customers/list", {})).find((it) => it.name === "ΑΤΛΑΣ");
await send(office, "customers/rename", { id, change: { was: "ΑΤΛΑΣ", now: "Άτλας Β" } });
await expectPortCalls("Άτλας Β");

const person = async (email) => (await send(office, "people/list", {})).find((it) => it.email === email);
const boss = await person("boss@example.com");
assert.deepEqual(await send(office, "people/set_disabled", { id: boss.id, is_disabled: true }), []);
assert((await person("boss2@example.com")).is_invited);

process.exit(0);
