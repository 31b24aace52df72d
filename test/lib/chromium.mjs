// Serves the built site that SITE names, and opens a tab of Chromium for a script to drive.
import assert from "node:assert/strict";
import { spawn } from "node:child_process";
import { once } from "node:events";
import { mkdtemp, readFile, rm } from "node:fs/promises";
import { createServer } from "node:http";
import { tmpdir } from "node:os";
import { extname, join } from "node:path";
import { setTimeout as sleep } from "node:timers/promises";
import { isDeepStrictEqual } from "node:util";

const { SITE, CHROME, CHROME_PATH, STET_NO_BROWSER_SANDBOX } = process.env;
const types = { ".html": "text/html", ".js": "text/javascript", ".css": "text/css" };

const server = createServer(async (request, response) => {
  const file = join(SITE, request.url === "/" ? "index.html" : request.url);
  const body = await readFile(file).catch(() => null);
  response.writeHead(body ? 200 : 404, { "content-type": types[extname(file)] ?? "" }).end(body);
}).listen(0, "127.0.0.1");
await once(server, "listening");

const profile = await mkdtemp(join(tmpdir(), "bowls-"));
const flags = ["--headless", "--remote-debugging-pipe", `--user-data-dir=${profile}`];
if (STET_NO_BROWSER_SANDBOX) flags.push("--no-sandbox");
const chromium = spawn(CHROME ?? CHROME_PATH ?? "chromium", flags, {
  stdio: ["ignore", "ignore", "ignore", "pipe", "pipe"],
});
const exited = once(chromium, "exit");

// The DevTools protocol, in which each message is JSON that ends with a zero byte.
const waiting = [];
let unread = "";
chromium.stdio[4].setEncoding("utf8").on("data", text => {
  const messages = (unread + text).split("\0");
  unread = messages.pop();
  for (const reply of messages.map(message => JSON.parse(message))) waiting[reply.id]?.(reply);
});

async function send(method, params, sessionId) {
  const id = waiting.length;
  chromium.stdio[3].write(JSON.stringify({ id, method, params, sessionId }) + "\0");
  return (await new Promise(resolve => waiting.push(resolve))).result;
}

export const find = selector => `document.querySelector(${JSON.stringify(selector)})`;

// Each tab has a window of its own, so that none is slowed for being in the background.
export async function openTab() {
  const { targetId } = await send("Target.createTarget", { url: "about:blank", newWindow: true });
  const { sessionId } = await send("Target.attachToTarget", { targetId, flatten: true });
  const tell = (method, params) => send(method, params, sessionId);

  async function evaluate(expression) {
    const reply = await tell("Runtime.evaluate", {
      expression,
      returnByValue: true,
      awaitPromise: true,
    });
    return reply?.result.value;
  }

  async function expectSoon(expression, expected) {
    const deadline = Date.now() + 60_000;
    while (Date.now() < deadline) {
      if (isDeepStrictEqual(await evaluate(expression), expected)) return;
      await sleep(20);
    }

    assert.deepEqual(await evaluate(expression), expected);
  }

  const expectText = (selector, text) => expectSoon(`${find(selector)}.textContent`, text);
  const visit = () => tell("Page.navigate", { url: `http://127.0.0.1:${server.address().port}/` });
  return { tell, evaluate, expectSoon, expectText, visit };
}

export const firstTab = await openTab();
export const { tell, evaluate, expectSoon, expectText, visit } = firstTab;

export async function close() {
  send("Browser.close");
  await exited;
  server.close();
  await rm(profile, { recursive: true, maxRetries: 10 });
}
