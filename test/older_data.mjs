#!/usr/bin/env node
// Starts the built server on data from the last release that had no weekends, holidays or clause.
// Both of its port calls have a weekend that was settled by hand, after the allowed time ran out.
import assert from "node:assert/strict";
import { execFileSync } from "node:child_process";
import { send, signIn, start } from "./server.mjs";

execFileSync("tar", ["-xzf", `${import.meta.dirname}/saved_before_terms/data.tar.gz`]);
await start();

for (const email of ["admin@example.com", "nils@example.com"]) {
  const rows = await send(await signIn(email), "port_calls/list", {});
  assert.deepEqual(rows.map((row) => [row.vessel, row.stage === "closed", row.charge, row.at_stake]).sort(), [
    ["Agia Marina", false, 28_000, 6_000],
    ["Niki", true, 28_000, 0],
  ]);

  for (const { terms, settled } of rows) {
    assert(!terms.weekend && !terms.has_clause && terms.holidays.length + terms.excepted.length === 0);
    assert.deepEqual(settled.map((period) => period.is_marked), [false]);
  }
}

process.exit(0);
