// Serves the built site and drives Chromium, for what a page test can't set up.
import { spawn, spawnSync } from "node:child_process";
import { once } from "node:events";
import { mkdirSync, mkdtempSync, readFileSync, rmSync, writeFileSync } from "node:fs";
import { createServer } from "node:http";
import { tmpdir } from "node:os";
import { extname, join } from "node:path";
import { setTimeout as sleep } from "node:timers/promises";

const program = [process.env.CHROME, process.env.CHROME_PATH, "chromium", "google-chrome"]
  .find((name) => name && spawnSync(name, ["--version"]).status === 0);

if (!program) {
  writeFileSync(process.env.SKIP_FILE, "Chromium wasn't found.");
  process.exit(0);
}

const types = { ".html": "text/html", ".js": "text/javascript", ".svg": "image/svg+xml" };

function serveSite(request, response) {
  const path = request.url.split("?")[0].replace(/\/$/, "/index.html");
  try {
    const body = readFileSync(join(process.env.SITE, path));
    response.writeHead(200, { "content-type": types[extname(path)] }).end(body);
  } catch {
    response.writeHead(404).end();
  }
}

// Returns a function that sends a command of the DevTools protocol, and gives its result.
function connect(browser) {
  const waiting = new Map();
  let lastId = 0, unread = "";
  browser.stdio[4].setEncoding("utf8").on("data", (chunk) => {
    const messages = (unread + chunk).split("\0");
    unread = messages.pop();
    for (const reply of messages.map((text) => JSON.parse(text))) waiting.get(reply.id)?.(reply);
  });

  return async (method, params, sessionId) => {
    const id = ++lastId;
    browser.stdio[3].write(JSON.stringify({ id, method, params, sessionId }) + "\0");
    const reply = await new Promise((resolve) => waiting.set(id, resolve));
    if (reply.error) throw new Error(`${method}: ${reply.error.message}`);
    return reply.result;
  };
}

// A tab on a touch screen of 390 by 800.
async function openPhone(sendToBrowser, host) {
  const { targetId } = await sendToBrowser("Target.createTarget", { url: "about:blank" });
  const { sessionId } = await sendToBrowser("Target.attachToTarget", { targetId, flatten: true });
  const send = (method, params) => sendToBrowser(method, params, sessionId);
  const resize = (width, height) =>
    send("Emulation.setDeviceMetricsOverride", { width, height, deviceScaleFactor: 1, mobile: true });
  await resize(390, 800);
  await send("Emulation.setTouchEmulationEnabled", { enabled: true });

  async function evaluate(expression) {
    const reply = await send("Runtime.evaluate", { expression, returnByValue: true, awaitPromise: true });
    if (reply.exceptionDetails) throw new Error(`${expression}: ${reply.result.description}`);
    return reply.result.value;
  }

  // Asks again until the answer is the expected one, so that no test depends on the machine's speed.
  async function expect(expression, expected) {
    let found;
    for (const end = Date.now() + 15_000; Date.now() < end; await sleep(25)) {
      found = JSON.stringify(await evaluate(expression).catch((error) => error.message));
      if (found === JSON.stringify(expected)) return;
    }

    throw new Error(`${expression} is ${found}, and not ${JSON.stringify(expected)}`);
  }

  // The page is only running once its script has come, and had a frame.
  async function load(method, params) {
    await evaluate("window.isEarlierPage = true");
    await send(method, params);
    await expect(`!window.isEarlierPage && document.readyState`, "complete");
    await evaluate("new Promise((done) => requestAnimationFrame(() => setTimeout(done, 100)))");
  }

  // Touches the screen at the element's middle, whatever is on top there.
  async function tap(selector) {
    const box = await evaluate(`document.querySelector("${selector}").getBoundingClientRect().toJSON()`);
    const touchPoints = [{ x: box.x + box.width / 2, y: box.y + box.height / 2 }];
    await send("Input.dispatchTouchEvent", { type: "touchStart", touchPoints });
    await send("Input.dispatchTouchEvent", { type: "touchEnd", touchPoints: [] });
  }

  // Clicks the button that has this label, once there is one.
  async function press(label) {
    const button = `[...document.querySelectorAll("button")].find((it) => it.innerText == "${label}")`;
    await expect(`${button} != null`, true);
    await evaluate(`${button}.click()`);
  }

  return {
    host,
    evaluate,
    expect,
    press,
    resize,
    tap,
    visit: (url) => load("Page.navigate", { url }),
    reload: () => load("Page.reload"),
    expectTexts: (selector, texts) =>
      expect(`[...document.querySelectorAll("${selector}")].map((it) => it.innerText)`, texts),
  };
}

// Runs `steps` in a new browser, whose settings are `preferences`.
export async function withPhone(preferences, steps) {
  const server = createServer(serveSite).listen(0, "127.0.0.1");
  await once(server, "listening");
  const profile = mkdtempSync(join(tmpdir(), "bad-luck-"));
  mkdirSync(join(profile, "Default"));
  writeFileSync(join(profile, "Default", "Preferences"), JSON.stringify(preferences));

  const flags = ["--headless", "--remote-debugging-pipe", "--disable-background-networking"];
  flags.push(`--user-data-dir=${profile}`);

  // Chromium won't start as root with its sandbox on, and it only ever opens our own page.
  if (process.getuid() === 0) flags.push("--no-sandbox");

  // Its helpers share its standard error, so that only closes once they've all left the profile.
  const stdio = ["ignore", "ignore", "pipe", "pipe", "pipe"];
  const browser = spawn(program, flags, { stdio, timeout: 240_000 });
  browser.stderr.resume();
  const closed = once(browser, "close").then(() => server.close());
  try {
    await steps(await openPhone(connect(browser), `127.0.0.1:${server.address().port}`));
  } finally {
    browser.kill();
    await closed;
    rmSync(profile, { recursive: true });
  }
}
