// Opens the built page in Chromium, for a script to drive.
import { Chromium } from "./chromium.mjs";
import { deviceOf } from "./device.mjs";
import { inPage } from "./in_page.mjs";
import { serve } from "./server.mjs";
import { storageOf } from "./storage.mjs";

// `prelude` runs in the page before its own script. `use` is given a function that evaluates
// JavaScript there, and the other steps that a script can take.
export async function withPage(prelude, use) {
  const server = await serve(process.env.SITE), browser = new Chromium();
  const open = () => browser.open(`${server.originAt()}/`, inPage + prelude);

  try {
    await open();
    await use(expression => browser.run(expression), {
      ...deviceOf(browser),
      ...storageOf(browser, server),
      faults: server.faults,
      behindAnotherTab: meanwhile => browser.behindAnotherTab(meanwhile),
      crash: () => browser.kill().then(open),
    });
  } finally {
    await browser.close();
    server.close();
  }
}
