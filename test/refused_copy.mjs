#!/usr/bin/env node
// Presses the share button in a browser that won't copy. A page test's clipboard never refuses.
import assert from "node:assert/strict";
import { withPage } from "./support/browser.mjs";
import { waitFor } from "./support/waiting.mjs";

const refuseToCopy = `
  navigator.clipboard.writeText = () => Promise.reject(new DOMException("Refused", "NotAllowedError"));
  document.execCommand = () => false;
`;

await withPage(refuseToCopy, async (run, { openGarden }) => {
  const words = () => run(`textOf("body")`);

  await openGarden();
  await run(`press("Copy a link for a friend")`);
  await waitFor(true, async () => (await words()).includes("This browser wouldn't copy the link."));
  assert.doesNotMatch(await words(), /copied/i);
});
