// Serves the built site on the loopback address, and drives it in a headless Chromium.
import { spawn } from "node:child_process";
import { mkdtempSync, readFileSync, rmSync } from "node:fs";
import { once } from "node:events";
import { createServer } from "node:http";
import { tmpdir } from "node:os";
import { extname, join } from "node:path";
import { setTimeout as sleep } from "node:timers/promises";

const contentTypes = { ".html": "text/html", ".js": "text/javascript", ".mjs": "text/javascript" };

// Another name for the server, which a browser doesn't trust as it does the loopback address.
export const insecureHost = "reeds.test";

// While `faults.sound` is set, it answers the requests for the sound's script.
function serve(folder, faults) {
  return createServer((request, response) => {
    const path = new URL(request.url, "http://localhost").pathname.replace(/\/$/, "/index.html");
    if (faults.sound && path.startsWith("/assets/audio")) return faults.sound(response);
    try {
      const body = readFileSync(join(folder, path));
      response.writeHead(200, { "content-type": contentTypes[extname(path)] ?? "text/plain" });
      response.end(body);
    } catch {
      response.writeHead(404).end();
    }
  }).listen(0, "127.0.0.1");
}

// Returns a function that sends one command of the DevTools protocol, and waits for its answer.
function connect(chromium) {
  const waiting = new Map();
  let unread = "", lastId = 0;
  chromium.stdio[4].setEncoding("utf8").on("data", chunk => {
    const messages = (unread + chunk).split("\0");
    unread = messages.pop();
    for (const message of messages.map(text => JSON.parse(text))) waiting.get(message.id)?.(message);
  });

  return (method, params, sessionId) => new Promise((resolve, reject) => {
    waiting.set(++lastId, ({ result, error }) => error ? reject(new Error(error.message)) : resolve(result));
    setTimeout(() => reject(new Error(`no answer to ${method} ${JSON.stringify(params)}`)), 60_000).unref();
    chromium.stdio[3].write(JSON.stringify({ id: lastId, method, params, sessionId }) + "\0");
  });
}

// For use in the page. `control` finds the button or the label that has this name, and `press`
// presses it without scrolling to it.
const helpers = `
  window.control = name => [...document.querySelectorAll("button, label")]
    .find(control => (control.ariaLabel ?? control.textContent.trim()) === name);
  window.press = name => control(name).click();
  window.boxOf = name => control(name).getBoundingClientRect().toJSON();
  window.texts = selector => [...document.querySelectorAll(selector)].map(found => found.innerText);
  window.middleOf = name => {
    const { x, y, width, height } = boxOf(name);
    return { x: x + width / 2, y: y + height / 2 };
  };
  window.isInFullView = name => {
    if (!control(name)) return false;
    const { left, right, top, bottom } = boxOf(name);
    for (let x = left + 8; x < right - 8; x += 20) {
      for (const y of [top, (top + bottom) / 2, bottom - 1]) {
        if (!control(name).contains(document.elementFromPoint(x, y))) return false;
      }
    }
    return true;
  };
  window.scrolled = () => [scrollY, document.querySelector("aside").scrollTop];
  window.setWind = speed => {
    const slider = document.querySelector("[aria-label='Wind strength']");
    slider.value = speed;
    slider.dispatchEvent(new Event("input", { bubbles: true }));
  };
`;

// Where Stet keeps the page's garden.
const gardenKey = "stet-account/:unsent/garden";

function launch(profile) {
  const flags = ["--headless", "--no-sandbox", "--mute-audio", "--remote-debugging-pipe", "--window-size=1280,900"];
  flags.push(`--host-resolver-rules=MAP ${insecureHost} 127.0.0.1`);
  const chromium = spawn(process.env.CHROME_PATH ?? "chromium", [...flags, `--user-data-dir=${profile}`], {
    stdio: ["ignore", "ignore", "ignore", "pipe", "pipe"],
    timeout: 480_000,

    // In a group of its own, it can be killed along with its helpers.
    detached: true,
  });
  return { chromium, exited: once(chromium, "exit"), send: connect(chromium) };
}

// Opens the page, with `prelude` run before its own script. `use` is given a function that
// evaluates JavaScript there, as if a person had just clicked. It also gets `crash`, which kills the
// browser and opens the page again, `behindAnotherTab`, which hides the page for a while, and the
// other steps that are defined here.
export async function withPage(prelude, use) {
  const faults = {}, server = serve(process.env.SITE, faults);
  await once(server, "listening");
  const profile = mkdtempSync(join(tmpdir(), "reeds-"));
  const originAt = host => `http://${host}:${server.address().port}`;
  let browser, sessionId;
  const send = (method, params) => browser.send(method, params, sessionId);

  async function open() {
    browser = launch(profile);
    const { targetId } = await browser.send("Target.createTarget", { url: "about:blank" });
    ({ sessionId } = await browser.send("Target.attachToTarget", { targetId, flatten: true }));
    await browser.send("Page.enable", {}, sessionId);
    await browser.send("Page.addScriptToEvaluateOnNewDocument", { source: helpers + prelude }, sessionId);
    await load(`${originAt("127.0.0.1")}/`);
  }

  // Chromium may never answer a navigation that starts before the last has finished.
  async function load(url) {
    await send("Page.navigate", { url });
    await waitFor(`${url} complete`, () => run("`${location.href} ${document.readyState}`"));
  }

  async function run(expression) {
    const options = { expression, userGesture: true, returnByValue: true, awaitPromise: true };
    const { result, exceptionDetails } = await browser.send("Runtime.evaluate", options, sessionId);
    if (exceptionDetails) throw new Error(result.description);
    return result.value;
  }

  async function crash() {
    process.kill(-browser.chromium.pid, "SIGKILL");
    await browser.exited;
    await open();
  }

  async function behindAnotherTab(meanwhile) {
    await browser.send("Target.createTarget", { url: "about:blank" });
    await waitFor("hidden", () => run("document.visibilityState"));
    await meanwhile();
    await browser.send("Page.bringToFront", {}, sessionId);
  }

  // A window has a mouse, and scroll bars that take room. A phone or a tablet has neither.
  async function showOn(width, height, isTouched) {
    await send("Emulation.setTouchEmulationEnabled", { enabled: isTouched });
    await send("Emulation.setDeviceMetricsOverride", { width, height, deviceScaleFactor: 1, mobile: isTouched });
    await waitFor(height, () => run("innerHeight"));
  }

  const showOnPhone = (width, height) => showOn(width, height, true);
  const showInWindow = (width, height) => showOn(width, height, false);

  // Loads the page afresh with this text as its saved garden, or as a newcomer finds it.
  async function openGarden(saved, { host = "127.0.0.1" } = {}) {
    const origin = originAt(host);
    await load(`${origin}/icon.svg`);
    await send("Storage.clearDataForOrigin", { origin, storageTypes: "all" });
    if (saved) await run(`localStorage.setItem("${gardenKey}", ${JSON.stringify(saved)})`);
    await load(`${origin}/`);
    await waitFor(true, () => run(`document.querySelector(".stalk") !== null`));
  }

  const savedGarden = () => run(`localStorage.getItem("${gardenKey}")`);

  async function click({ x, y }) {
    for (const type of ["mousePressed", "mouseReleased"]) {
      await send("Input.dispatchMouseEvent", { type, x, y, button: "left", clickCount: 1 });
    }
  }

  async function tap({ x, y }) {
    await send("Input.dispatchTouchEvent", { type: "touchStart", touchPoints: [{ x, y }] });
    await send("Input.dispatchTouchEvent", { type: "touchEnd", touchPoints: [] });
  }

  async function pressEnter() {
    for (const type of ["keyDown", "keyUp"]) {
      await send("Input.dispatchKeyEvent", { type, key: "Enter", code: "Enter", windowsVirtualKeyCode: 13, text: "\r" });
    }
  }

  try {
    await open();
    await use(run, {
      crash, behindAnotherTab, showOnPhone, showInWindow, openGarden, savedGarden, click, tap, pressEnter, faults,
    });
  } finally {
    browser.send("Browser.close", {});
    await browser.exited;
    server.close();
    rmSync(profile, { recursive: true, force: true, maxRetries: 10 });
  }
}

// Fails unless `look` gives what's wanted within half a minute.
export async function waitFor(wanted, look) {
  let found;
  for (let tries = 0; tries < 600; tries++) {
    found = await look();
    if (found === wanted) return;
    await sleep(50);
  }
  throw new Error(`expected "${wanted}", but found "${found}"`);
}
