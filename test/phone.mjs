#!/usr/bin/env node
// Measures words on a phone. They're in drawings that are scaled to fit, so their styles alone don't
// say how large they are.
import assert from "node:assert/strict";
import { withPage } from "./support/browser.mjs";
import { waitFor } from "./support/waiting.mjs";

const measure = `
  window.pixelSizes = selector => [...document.querySelectorAll(selector)]
    .map(text => parseFloat(getComputedStyle(text).fontSize) * text.getScreenCTM().a);
`;

await withPage(measure, async (run, { showOn }) => {
  await waitFor(10, () => run(`document.querySelectorAll(".stalk").length`));
  await showOn({ width: 390, height: 800, isTouched: true });
  await waitFor(390, () => run("innerWidth"));

  for (const [words, selector, count] of [["names", ".mound text", 10], ["labels", ".chord text", 4]]) {
    const sizes = await run(`pixelSizes("${selector}")`);
    console.log(`${words}: ${Math.min(...sizes).toFixed(1)} px`);
    assert.equal(sizes.length, count);
    assert.ok(sizes.every(size => size >= 11), `the ${words} are under 11 px`);
  }
});
