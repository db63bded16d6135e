#!/usr/bin/env node
// Prints the built page to A4 PDFs in Chromium, and reads their text back. A page test has the print
// styles, but can't count sheets of paper, see what a PDF keeps out of sight, or copy a selection.
import assert from "node:assert/strict";
import { spawn } from "node:child_process";
import { once } from "node:events";
import { mkdtemp, readFile, rm } from "node:fs/promises";
import { createServer } from "node:http";
import { tmpdir } from "node:os";
import { extname, join } from "node:path";
import { setTimeout as sleep } from "node:timers/promises";
import { inflateSync } from "node:zlib";

const types = { ".html": "text/html", ".css": "text/css", ".js": "text/javascript", ".svg": "image/svg+xml" };
const server = createServer(async (request, response) => {
  const path = join(process.env.SITE, request.url === "/" ? "index.html" : request.url);
  const body = await readFile(path).catch(() => null);
  response.writeHead(body ? 200 : 404, { "content-type": types[extname(path)] ?? "text/plain" }).end(body);
}).listen(0, "127.0.0.1");
await once(server, "listening");

// Chromium's own sandbox won't start for root, and it's only shown this project's page.
const profile = await mkdtemp(join(tmpdir(), "letter-pdf-"));
const chromium = spawn(
  process.env.CHROME ?? process.env.CHROME_PATH ?? "chromium",
  ["--headless", "--remote-debugging-pipe", `--user-data-dir=${profile}`, ...(process.getuid() ? [] : ["--no-sandbox"])],
  { stdio: ["ignore", "ignore", "ignore", "pipe", "pipe"], timeout: 120_000 },
);
const exited = once(chromium, "close").finally(() => server.close());

// The DevTools protocol's messages are JSON, and each ends with a zero byte.
const waiting = [];
let received = "", sessionId;
chromium.stdio[4].setEncoding("utf8").on("data", (chunk) => {
  const messages = (received + chunk).split("\0");
  received = messages.pop();
  for (const message of messages.map((it) => JSON.parse(it))) waiting[message.id]?.(message);
});

function send(method, params = {}) {
  return new Promise((resolve, reject) => {
    const id = waiting.push(({ result, error }) => (error ? reject(new Error(error.message)) : resolve(result))) - 1;
    chromium.stdio[3].write(`${JSON.stringify({ id, method, params, sessionId })}\0`);
  });
}

async function until(expression) {
  while (!(await send("Runtime.evaluate", { expression })).result.value) await sleep(50);
}

// It waits for the button, and for long enough that this isn't taken for a double press.
async function click(label) {
  await sleep(600);
  await until(`[...document.querySelectorAll("button")]
    .filter((it) => (it.ariaLabel ?? it.textContent) === ${JSON.stringify(label)})
    .some((it) => !it.click())`);
}

const isDialogOpen = `!!document.querySelector("dialog[open]")`;

// All of the text on each sheet, seen or not. Spaces are left out, since a PDF may have only gaps.
async function print(printBackground) {
  const { data } = await send("Page.printToPDF", { paperWidth: 8.27, paperHeight: 11.69, printBackground });
  const pdf = Buffer.from(data, "base64").toString("latin1");
  const object = (id) => pdf.match(new RegExp(`\\n${id} 0 obj\\n(.*?)\\nendobj`, "s"))[1];
  const linked = (from, name) => object(from.match(new RegExp(`/${name} (\\d+) 0 R`))[1]);
  const stream = (from) => inflateSync(Buffer.from(from.match(/stream\n(.*)\nendstream/s)[1], "latin1")).toString("latin1");
  const number = (hex) => parseInt(hex, 16);

  // A font maps its glyphs to characters, either one at a time or in ranges.
  function characters(font) {
    const found = [];
    const map = stream(linked(font, "ToUnicode")).split("endcodespacerange")[1];
    for (const [, first, last = first, text] of map.matchAll(/^<(\w+)> (?:<(\w+)> )?<(\w+)>$/gm)) {
      for (let glyph = number(first); glyph <= number(last); glyph++) {
        found[glyph] = String.fromCharCode(...text.match(/.{4}/g).map((it) => number(it) + glyph - number(first)));
      }
    }
    return found;
  }

  // A drawing sets fonts, shows glyphs, and may include other drawings.
  function textOf(resources, drawing) {
    let text = "", font;
    for (const [, chosen, glyphs, included] of stream(drawing).matchAll(/\/(\w+) [\d.]+ Tf|<(\w+)> Tj|\/(\w+) Do/g)) {
      if (chosen) font = characters(linked(resources, chosen));
      if (glyphs) text += glyphs.match(/.{4}/g).map((it) => font[number(it)]).join("");
      if (included) text += textOf(linked(resources, included), linked(resources, included));
    }
    return text;
  }

  return [...pdf.matchAll(/<<\/Type \/Page\n.*?\nendobj/gs)].map(([page]) => squeeze(textOf(page, linked(page, "Contents"))));
}

const squeeze = (text) => text.normalize("NFKC").replace(/\s/g, "");

const letter = `Letter to Tidewater Games
  Dear Tidewater Games,
  In December 2026, Larkspur Payments API had 99.838% uptime in US East, the lowest of your regions.
  That is 72.3 min of downtime, counting each minute once at the worst share of requests that failed. Times are in UTC.
  - 3 Dec 14:02–14:47, Bad deploy of checkout: 3.6 min, leaving out 5.4 min of overlap
  - 3 Dec 14:20–14:38, Database failover: 18 min
  - 3 Dec 14:31–15:06, Retry storm: 16.8 min, leaving out 4.2 min of overlap
  - 15 Dec 09:12–09:36, DNS provider outage: 8.4 min
  - 18 Dec 05:00–05:25, Load balancer swap: 20 min
  - 27 Dec 19:30–19:52, Queue backlog: 5.5 min
  Uptime was below 99.9%, so your Standard plan credits 10% of your $849.99 fee. You are due $85.00.`;
const inStatement = [
  "Halcyon Bank", "Kite & Anchor", "Maison Verte", "Nordlicht Energie", "Sakura Logistics", "Tidewater Games",
  "$18,000.00", "$5,775.00", "How this is counted",
];

try {
  const { targetId } = await send("Target.createTarget", { url: "about:blank" });
  ({ sessionId } = await send("Target.attachToTarget", { targetId, flatten: true }));
  await send("Page.navigate", { url: `http://127.0.0.1:${server.address().port}/` });
  for (const isClosed of [false, true]) {
    if (isClosed) {
      await click("Close the month");
      await click("Close it");
      await until(`!!document.querySelector(".stamp")`);
    }

    await click("Letter to Tidewater Games");
    await until(isDialogOpen);
    for (const hasBackground of [false, true]) assert.deepEqual(await print(hasBackground), [squeeze(letter)]);

    await click("Close");
    await until(`!${isDialogOpen}`);
    const statement = (await print(false)).join("");
    for (const words of inStatement) assert.ok(statement.includes(squeeze(words)), `The statement lacks ${words}.`);
  }

  // The offer to undo this names a customer, and is drawn inside the letter's dialog.
  for (const label of ["Contracts", "Remove Maison Verte", "Statement", "Letter to Tidewater Games"]) await click(label);
  await until(`!!document.querySelector("dialog[open] .toast")`);
  await send("Emulation.setFocusEmulationEnabled", { enabled: true });
  await send("Browser.grantPermissions", { permissions: ["clipboardReadWrite"] });
  await send("Input.dispatchKeyEvent", { type: "keyDown", commands: ["selectAll", "copy"] });
  const expression = `navigator.clipboard.read().then(([item]) =>
    Promise.all(["text/plain", "text/html"].map(async (type) => (await item.getType(type)).text())))`;
  const { result } = await send("Runtime.evaluate", { expression, awaitPromise: true, returnByValue: true });
  for (const copied of result.value) assert.equal(squeeze(copied.replace(/<[^>]*>/g, "")), squeeze(letter));
} finally {
  chromium.kill();
  await exited;
  await rm(profile, { recursive: true, maxRetries: 10 });
}
