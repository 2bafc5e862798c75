// Serves the built site on the loopback address.
import { once } from "node:events";
import { readFileSync } from "node:fs";
import { createServer } from "node:http";
import { extname, join } from "node:path";

const contentTypes = { ".html": "text/html", ".js": "text/javascript", ".mjs": "text/javascript" };

// Another name for the server, which a browser doesn't trust as it does the loopback address.
export const insecureHost = "reeds.test";

// While `faults.sound` is set, it answers the requests for the sound's script.
export async function serve(folder) {
  const faults = {};
  const server = createServer((request, response) => {
    const path = new URL(request.url, "http://localhost").pathname.replace(/\/$/, "/index.html");
    if (faults.sound && path.startsWith("/assets/audio")) return faults.sound(response);
    try {
      const body = readFileSync(join(folder, path));
      response.writeHead(200, { "content-type": contentTypes[extname(path)] ?? "text/plain" });
      response.end(body);
    } catch {
      response.writeHead(404).end();
    }
  }).listen(0, "127.0.0.1");

  await once(server, "listening");
  return {
    faults,
    originAt: (host = "127.0.0.1") => `http://${host}:${server.address().port}`,
    close: () => server.close(),
  };
}
