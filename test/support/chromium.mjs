// A headless Chromium with one tab, which is driven by the DevTools protocol.
import { spawn } from "node:child_process";
import { once } from "node:events";
import { mkdtempSync, rmSync } from "node:fs";
import { tmpdir } from "node:os";
import { join } from "node:path";
import { insecureHost } from "./server.mjs";
import { waitFor } from "./waiting.mjs";

// Returns a function that sends one command of the DevTools protocol, and waits for its answer.
function connect(chromium) {
  const waiting = new Map();
  let unread = "", lastId = 0;
  chromium.stdio[4].setEncoding("utf8").on("data", chunk => {
    const messages = (unread + chunk).split("\0");
    unread = messages.pop();
    for (const message of messages.map(text => JSON.parse(text))) waiting.get(message.id)?.(message);
  });

  return (method, params, sessionId) => new Promise((resolve, reject) => {
    waiting.set(++lastId, ({ result, error }) => error ? reject(new Error(error.message)) : resolve(result));
    setTimeout(() => reject(new Error(`no answer to ${method} ${JSON.stringify(params)}`)), 60_000).unref();
    chromium.stdio[3].write(JSON.stringify({ id: lastId, method, params, sessionId }) + "\0");
  });
}

function launch(profile) {
  const flags = ["--headless", "--no-sandbox", "--mute-audio", "--remote-debugging-pipe", "--window-size=1280,900"];
  flags.push(`--host-resolver-rules=MAP ${insecureHost} 127.0.0.1`);
  const chromium = spawn(process.env.CHROME_PATH ?? "chromium", [...flags, `--user-data-dir=${profile}`], {
    stdio: ["ignore", "ignore", "ignore", "pipe", "pipe"],
    timeout: 480_000,

    // In a group of its own, it can be killed along with its helpers.
    detached: true,
  });
  return { chromium, exited: once(chromium, "exit"), send: connect(chromium) };
}

export class Chromium {
  #profile = mkdtempSync(join(tmpdir(), "reeds-"));
  #launched;
  #sessionId;

  // Starts the browser at this address. `prelude` runs in each page before the page's own script.
  async open(url, prelude) {
    this.#launched = launch(this.#profile);
    const { targetId } = await this.#launched.send("Target.createTarget", { url: "about:blank" });
    const { sessionId } = await this.#launched.send("Target.attachToTarget", { targetId, flatten: true });
    this.#sessionId = sessionId;
    await this.send("Page.enable", {});
    await this.send("Page.addScriptToEvaluateOnNewDocument", { source: prelude });
    await this.load(url);
  }

  send(method, params) {
    return this.#launched.send(method, params, this.#sessionId);
  }

  // Chromium may never answer a navigation that starts before the last has finished.
  async load(url) {
    await this.send("Page.navigate", { url });
    await waitFor(`${url} complete`, () => this.run("`${location.href} ${document.readyState}`"));
  }

  // Evaluates JavaScript in the page, as if a person had just clicked.
  async run(expression) {
    const options = { expression, userGesture: true, returnByValue: true, awaitPromise: true };
    const { result, exceptionDetails } = await this.send("Runtime.evaluate", options);
    if (exceptionDetails) throw new Error(result.description);
    return result.value;
  }

  async behindAnotherTab(meanwhile) {
    await this.#launched.send("Target.createTarget", { url: "about:blank" });
    await waitFor("hidden", () => this.run("document.visibilityState"));
    await meanwhile();
    await this.send("Page.bringToFront", {});
  }

  // Whatever has reached the disk is still there for the next `open`.
  async kill() {
    process.kill(-this.#launched.chromium.pid, "SIGKILL");
    await this.#launched.exited;
  }

  async close() {
    this.#launched.send("Browser.close", {});
    await this.#launched.exited;
    rmSync(this.#profile, { recursive: true, force: true, maxRetries: 10 });
  }
}
