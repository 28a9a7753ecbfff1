#!/usr/bin/env node
// Fills the built server with a large harbor, checks what it marks, and prints how long the heaviest
// screens take. Then it has twenty requests race to fit one part, and sends the longest sheets.
// Last, it has requests race to swap parts and to raise each mooring, and signs them all off.
import assert from "node:assert/strict";
import { spawn } from "node:child_process";
import { once } from "node:events";
import { mkdtempSync, rmSync } from "node:fs";
import { tmpdir } from "node:os";
import { join } from "node:path";
import { setTimeout as sleep } from "node:timers/promises";

const MOORINGS = 300;
const PARTS_EACH = 6;
const YEARS = 10;

const origin = `http://127.0.0.1:${process.env.PORT}`;
const login = { email: "admin@example.com", password: "a-long-password" };
const range = (size) => [...Array(size).keys()];
const daysFromNow = (days) => new Date(Date.now() + days * 86_400_000).toISOString().slice(0, 10);
let cookie = "";

function post(name, body = {}) {
  const headers = { "content-type": "application/json", origin, cookie };
  return fetch(`${origin}/_calls/${name}`, { method: "POST", headers, body: JSON.stringify(body) });
}

async function call(name, body) {
  const reply = await post(name, body);
  const text = await reply.text();
  assert.equal(reply.status, 200, `${name}: ${text}`);
  return JSON.parse(text);
}

async function timed(name, body) {
  const start = performance.now();
  const result = await call(name, body);
  console.log(`${name} took ${Math.round(performance.now() - start)} ms`);
  return result;
}

async function signIn() {
  const isUp = () => fetch(`${origin}/healthz`).then((reply) => reply.ok, () => false);
  for (let tries = 0; tries < 300 && !(await isUp()); tries++) await sleep(100);
  const reply = await post("account/sign_in", login);
  cookie = reply.headers.getSetCookie().map((line) => line.split(";")[0]).join("; ");
}

// Each part loses 0.5 mm a year, and is now 14.5 mm, with a year to go before it reaches its 14 mm.
// Every third mooring isn't lifted for two years, so all of its parts should be marked.
async function addMooring(number) {
  const next_lift = daysFromNow(number % 3 === 0 ? 730 : 100);
  const mooring = { name: `M${number}`, boat: "", note: "", next_lift };
  const mooring_id = await call("moorings/add", { mooring });
  const partIds = [];
  for (const i of range(PARTS_EACH)) {
    const part = { tag: `C-${number}-${i}`, spec: { kind: "chain", size: 19, discard: 14 } };
    partIds.push(await call("positions/list_part", { mooring_id, listing: { name: "Chain", part } }));
  }

  for (const age of range(YEARS)) {
    const lines = partIds.map((part_id) => ({ part_id, thickness: 14.5 + age / 2 }));
    await call("readings/record", { day: daysFromNow(-1 - 365 * age), lines });
  }
}

async function checkLargeHarbor() {
  for (const batch of range(MOORINGS / 20)) {
    await Promise.all(range(20).map((i) => addMooring(batch * 20 + i)));
  }

  const { moorings } = await timed("overview/harbor");
  assert.equal(moorings.filter((it) => it.condition === "has_marked_parts").length, MOORINGS / 3);
  assert.equal((await timed("work/list")).flatMap((it) => it.jobs).length, (MOORINGS / 3) * PARTS_EACH);
  const parts = await timed("inventory/list");
  assert.equal(parts.length, MOORINGS * PARTS_EACH);

  await timed("inspection/subject", { id: moorings[0].id });
  const { part } = await timed("part_record/one", { id: parts[0].id });
  const fit = ({ id }) => post("fitting/fit_as_extra", { part: part.whereabouts, mooring_id: id });
  const replies = await Promise.all(moorings.slice(0, 20).map(fit));
  assert.equal(replies.filter((reply) => reply.ok).length, 1);

  const [day, lines] = [daysFromNow(-1), parts.map(({ id }) => ({ part_id: id, thickness: 14.5 }))];
  assert.equal(await timed("readings/record", { day, lines }), parts.length);
  const flood = await post("readings/record", { day, lines: range(30_000).map(() => lines[0]) });
  assert.match(await flood.text(), /is on this sheet twice/);
}

// Twenty parts each try to swap with the first, half of them from the other end.
async function checkSwaps() {
  const before = await call("inventory/list");
  const records = await Promise.all(range(21).map((i) => call("part_record/one", { id: before[i * 50].id })));
  const [first, ...others] = records.map((it) => it.part.whereabouts);
  await timed("choices/destinations", { part_id: first.part_id });
  await timed("choices/swap_preview", { part: first, other: others[0] });
  const swap = (it, i) => post("fitting/swap", i % 2 ? { part: first, other: it } : { part: it, other: first });
  const replies = await Promise.all(others.map(swap));
  assert.equal(replies.filter((reply) => reply.ok).length, 1);

  const won = (replies.findIndex((reply) => reply.ok) + 1) * 50;
  const places = before.map((it) => it.place);
  [places[0], places[won]] = [places[won], places[0]];
  assert.deepEqual((await call("inventory/list")).map((it) => it.place), places);
}

// No part has been read today, so each is outstanding, and is "Not measured" unless it's marked.
async function checkLifts() {
  const { moorings } = await call("overview/harbor");
  for (const { id: mooring_id } of moorings) {
    const raisings = await Promise.all(range(3).map(() => post("lifts/raise", { mooring_id })));
    assert.equal(raisings.filter((reply) => reply.ok).length, 1);
  }

  assert.equal((await timed("work/list")).filter((it) => it.mooring.is_on_deck).length, MOORINGS);
  for (const { id: mooring_id } of moorings) {
    const { id: lift_id, outstanding } = await call("lifts/under_way", { mooring_id });
    const shown = outstanding.map((it) => it.fault);
    await call("lifts/sign_off", { mooring_id, lift_id, shown, reason: "Fouled" });
    assert.equal((await call("lift_records/list", { mooring_id })).length, 1);
  }

  const verdicts = (await timed("overview/harbor")).moorings.flatMap((it) => it.verdicts);
  assert.equal(verdicts.filter((it) => it === "unmeasured" || it === "wont_last").length, MOORINGS * PARTS_EACH);
}

const data = mkdtempSync(join(tmpdir(), "harbor-"));
const settings = { DATA: data, TZ: "UTC0", ADMIN_EMAIL: login.email, ADMIN_PASSWORD: login.password };
const server = spawn(process.env.PROGRAM, { env: { ...process.env, ...settings }, stdio: "ignore" });
const exited = once(server, "exit");
try {
  await signIn();
  await checkLargeHarbor();
  await checkSwaps();
  await checkLifts();
} finally {
  server.kill();
  await exited;
  rmSync(data, { recursive: true });
}
