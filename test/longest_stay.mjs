#!/usr/bin/env node
// Gives the built server a stay of 366 days with a weekend, 30 holidays, the clause and 200 periods.
// Chromium opens its screen and its statement, whose charge has to match a count by Node's own time
// zones, and then accepts 200 offers at once. It's skipped if there's no Chromium.
import assert from "node:assert/strict";
import { setTimeout as sleep } from "node:timers/promises";
import { ask, found, signInAs } from "./browser.mjs";
import { join, post, send, signIn, site, start } from "./server.mjs";

// A screen has to open in a second, which slow/opens_in_a_second.sh checks. The default
// leaves room for a busy one, and still fails if each offer counts the stay afresh.
const limit = Number(process.env.LIMIT_MS ?? 3_000);

// ## The server

await start();
const office = await signIn("admin@example.com");
const customer_id = await send(office, "customers/add", { name: "Nord" });
const nils = await join(office, "customers/invite", { customer_id, name: "Nils", email: "nils@example.com" });

const day = (n) => new Date(Date.UTC(2024, 0, 1 + n)).toISOString().slice(0, 10);
const holidays = Array.from({ length: 30 }, (_, id) => ({ id, date: day(id * 12 + 2) }));

// The periods are out of order, and each lasts about `days`. Those that aren't settled are countered,
// unless that would take them from the office when all are to wait for it.
async function enter({ settled, allowed, days, allForOffice = false }) {
  const details = {
    vessel: "Niki", port_name: "Volos", cargo: "Wheat", zone: "Europe/Athens", allowed, rate: 24_000,
    start: { at: `${day(0)}T00:00:00` }, end: { at: `${day(366)}T00:00:00` }, holidays, has_clause: true,
    weekend: { from: { day: "saturday", at: "12:00:00" }, to: { day: "monday", at: "08:00:00" } },
  };

  const id = await send(office, "port_calls/add", { customer_id, details });
  const { terms } = (await send(office, "port_calls/get", { id })).call.entry.particulars;
  for (let i = 0; i < 200; i++) {
    const [one, other] = i < 100 ? [nils, office] : [office, nils];
    const first = (i * 149) % (365 - days);
    const proposal = {
      from: { at: `${day(first)}T09:0${i % 10}:00` }, to: { at: `${day(first + days)}T15:0${i % 7}:00` },
      counts: days > 0 || i % 3 ? "by_half" : "not_at_all", is_marked: i % 4 === 0, note: "",
    };

    await send(one, "periods/propose", { id, seen: terms, cause: "rain", proposal });
    const seen = { call_id: id, number: i + 1, version: 1, terms };
    if (i < settled) {
      // The refusal of a wrong charge gives the right one.
      const refusal = await (await post(other, "periods/accept", { seen, charge: -1 })).text();
      const charge = Number(refusal.match(/\$([\d,]+\.\d\d)/)[1].replaceAll(",", ""));
      await send(other, "periods/accept", { seen, charge });
    } else if (!allForOffice || other === nils) {
      await send(other, "periods/counter", { seen, proposal: { ...proposal, is_marked: !proposal.is_marked } });
    }
  }

  return send(office, "port_calls/get", { id });
}

const athens = new Intl.DateTimeFormat("sv", { timeZone: "Europe/Athens", dateStyle: "short", timeStyle: "short" });

function plainCharge(file) {
  const { stay, allowed } = file.call.entry.particulars.terms;
  const settled = file.periods.filter((it) => it.outcome !== "open").map((it) => it.offer.stretch);
  let counted = 0;
  for (let hour = stay.from; hour < stay.to; hour += 60) {
    const shown = athens.format(hour * 60_000);
    const inWeek = ((new Date(shown.slice(0, 10)).getUTCDay() + 6) % 7) * 24 + Number(shown.slice(11, 13));
    const isExcepted = inWeek >= 5 * 24 + 12 || inWeek < 8 || holidays.some((it) => shown.startsWith(it.date));
    const near = settled.filter(({ span }) => span.from < hour + 60 && hour < span.to);
    for (let minute = hour; minute < hour + 60; minute++) {
      const hasRunOut = counted >= allowed * 3_600;
      if (isExcepted && !hasRunOut) continue;
      const covering = near.filter((it) => it.span.from <= minute && minute < it.span.to && (it.is_marked || !hasRunOut));
      counted += Math.min(60, ...covering.map((it) => (it.counts === "by_half" ? 30 : 0)));
    }
  }

  const dollars = (Math.max(0, counted - allowed * 3_600) * 24_000) / 86_400;
  return dollars.toLocaleString("en-US", { style: "currency", currency: "USD" });
}

// ## The browser

await signInAs(office);

// Gives the charge that's shown, and the milliseconds from asking for the page until it's laid out.
async function open(path) {
  await ask("Page.navigate", { url: "about:blank" });
  await sleep(300);
  await ask("Page.navigate", { url: site + path });
  return found(`document.querySelector(".total dd") && [document.querySelector(".total dd").innerText, performance.now()]`);
}

// Presses a button, and gives what `expression` finds once it finds anything.
async function press(label, expression) {
  const began = performance.now();
  await found(`[...document.querySelectorAll("button")].find((it) => it.textContent.trim() === "${label}").click(), true`);
  const result = await found(expression);
  const took = performance.now() - began;
  console.log(`"${label}" took ${Math.round(took)} ms`);
  assert(took < limit);
  return result;
}

for (const shape of [
  { settled: 0, allowed: 72, days: 0 },
  { settled: 100, allowed: 4_500, days: 0 },
  { settled: 100, allowed: 2_500, days: 180 },
  { settled: 200, allowed: 2_500, days: 0 },
]) {
  const file = await enter(shape);
  const expected = plainCharge(file);
  for (const screen of ["", "/statement"]) {
    let took = Infinity;
    for (let tries = 0; tries < 3 && took >= limit; tries++) {
      let shown;
      [shown, took] = await open(`/port-calls/${file.id}${screen}`);
      assert.equal(shown, expected);
    }

    console.log(`${JSON.stringify(shape)}${screen} opened in ${Math.round(took)} ms`);
    assert(took < limit);
  }
}

const { id } = await enter({ settled: 0, allowed: 2_500, days: 0, allForOffice: true });
await open(`/port-calls/${id}`);
const promised = await press("Accept all 200", `document.querySelector("dialog > p strong")?.innerText`);
const left = await press("Accept and lock", `!document.querySelector(".my-turn") && document.querySelector(".total dd").innerText`);
const accepted = await send(nils, "port_calls/get", { id });
assert(accepted.periods.every((it) => it.outcome !== "open"));
assert.deepEqual([promised, left], [plainCharge(accepted), plainCharge(accepted)]);

process.exit(0);
