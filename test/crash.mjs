#!/usr/bin/env node
// Kills the browser soon after a pinch. A page test can't, so this is what shows that a change
// reaches the disk.
import { setTimeout as sleep } from "node:timers/promises";
import { withPage } from "./support/browser.mjs";
import { waitFor } from "./support/waiting.mjs";

await withPage("", async (run, { crash }) => {
  await waitFor("Week 1, day 1", () => run(`textOf("#date")`));
  await run(`press("Next day")`);

  // Chromium writes a site's first change to its disk after five seconds, and then waits a minute.
  await sleep(6000);
  await run(`press("Next day")`);
  await waitFor("Week 1, day 3", () => run(`textOf("#date")`));
  await run(`press("Pinch the tip")`);
  await sleep(4000);

  await crash();
  await waitFor("It was pinched at 2 joints, and will never have more.", () => run(`textOf("#finished")`));
  await waitFor("Week 1, day 3", () => run(`textOf("#date")`));
});
