// Starts the built server for a script, and calls it as the page would.
import assert from "node:assert/strict";
import { spawn } from "node:child_process";
import { setTimeout as sleep } from "node:timers/promises";

export const site = process.env.URL;
export const password = "a-long-password";
export let log = "";

export async function start() {
  const settings = { SMTP: "log", ADMIN_EMAIL: "admin@example.com", ADMIN_PASSWORD: password };
  const server = spawn(process.env.PROGRAM, { env: { ...process.env, ...settings } });
  for (const stream of [server.stdout, server.stderr]) stream.on("data", (text) => (log += text));
  server.on("exit", () => assert.fail(`the server stopped: ${log}`));
  process.on("exit", () => server.kill());
  setTimeout(() => assert.fail("the script took over five minutes"), 300_000);
  await until(() => fetch(`${site}/healthz`).then((reply) => reply.ok, () => false));
}

export async function until(find) {
  for (;;) {
    const found = await find();
    if (found) return found;
    await sleep(20);
  }
}

export function post(cookie, route, body) {
  const headers = { cookie, "content-type": "application/json", origin: site };
  return fetch(`${site}/_calls/${route}`, { method: "POST", headers, body: JSON.stringify(body) });
}

export async function send(cookie, route, body) {
  const reply = await post(cookie, route, body);
  const text = await reply.text();
  assert(reply.ok, `${route}: ${text}`);
  return text && JSON.parse(text);
}

export async function signIn(email) {
  const reply = await post("", "account/sign_in", { email, password });
  return reply.headers.getSetCookie().map((cookie) => cookie.split(";")[0]).join("; ");
}

// Invites someone by one of the two routes for that, and signs them in by the link in the log.
export async function join(cookie, route, invitation) {
  const since = log.length;
  await send(cookie, route, invitation);
  const [, code] = await until(() => log.slice(since).match(/http:\S+#([\w.-]+)/));
  await send("", "reset/set_password", { code, password });
  return signIn(invitation.email);
}
