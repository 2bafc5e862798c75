// Serves the built site on the loopback address, and drives it in a headless Chromium.
import { spawn } from "node:child_process";
import { mkdtempSync, readFileSync, rmSync } from "node:fs";
import { once } from "node:events";
import { createServer } from "node:http";
import { tmpdir } from "node:os";
import { extname, join } from "node:path";

const contentTypes = { ".html": "text/html", ".js": "text/javascript", ".mjs": "text/javascript" };

function serve(folder) {
  return createServer((request, response) => {
    const path = new URL(request.url, "http://localhost").pathname.replace(/\/$/, "/index.html");
    try {
      const body = readFileSync(join(folder, path));
      response.writeHead(200, { "content-type": contentTypes[extname(path)] ?? "text/plain" });
      response.end(body);
    } catch {
      response.writeHead(404).end();
    }
  }).listen(0, "127.0.0.1");
}

// Returns a function that sends one command of the DevTools protocol, and waits for its answer.
function connect(chromium) {
  const waiting = new Map();
  let unread = "", lastId = 0;
  chromium.stdio[4].setEncoding("utf8").on("data", chunk => {
    const messages = (unread + chunk).split("\0");
    unread = messages.pop();
    for (const message of messages.map(text => JSON.parse(text))) waiting.get(message.id)?.(message);
  });

  return (method, params, sessionId) => new Promise((resolve, reject) => {
    waiting.set(++lastId, ({ result, error }) => error ? reject(new Error(error.message)) : resolve(result));
    chromium.stdio[3].write(JSON.stringify({ id: lastId, method, params, sessionId }) + "\0");
  });
}

// Opens the page, with `prelude` run before its own script. `use` is given a function that
// evaluates JavaScript there, as if a person had just clicked.
export async function withPage(prelude, use) {
  const { SITE, CHROME_PATH } = process.env;
  const server = serve(SITE);
  await once(server, "listening");
  const profile = mkdtempSync(join(tmpdir(), "reeds-"));
  const flags = ["--headless", "--no-sandbox", "--mute-audio", "--remote-debugging-pipe", "--window-size=1280,900"];
  const chromium = spawn(CHROME_PATH ?? "chromium", [...flags, `--user-data-dir=${profile}`], {
    stdio: ["ignore", "ignore", "ignore", "pipe", "pipe"],
    timeout: 180_000,
  });
  const exited = once(chromium, "exit");
  const send = connect(chromium);
  try {
    const { targetId } = await send("Target.createTarget", { url: "about:blank" });
    const { sessionId } = await send("Target.attachToTarget", { targetId, flatten: true });
    await send("Page.enable", {}, sessionId);
    await send("Page.addScriptToEvaluateOnNewDocument", { source: prelude }, sessionId);
    await send("Page.navigate", { url: `http://127.0.0.1:${server.address().port}/` }, sessionId);
    await use(async expression => {
      const options = { expression, userGesture: true, returnByValue: true, awaitPromise: true };
      const { result, exceptionDetails } = await send("Runtime.evaluate", options, sessionId);
      if (exceptionDetails) throw new Error(result.description);
      return result.value;
    });
  } finally {
    send("Browser.close", {});
    await exited;
    server.close();
    rmSync(profile, { recursive: true, force: true, maxRetries: 10 });
  }
}
