#!/usr/bin/env node
// Presses a ready reed's line. A page test counts a button as visible even if it's off the screen or
// covered, so this is what shows that "Pinch the tip" can be seen.
import assert from "node:assert/strict";
import { test } from "node:test";
import { setTimeout as sleep } from "node:timers/promises";
import { withPage } from "./support/browser.mjs";
import { flute, garden, reed } from "./support/gardens.mjs";
import { pauseAfterPress } from "./support/waiting.mjs";

const line = "Sorrel is ready to pinch.";

const screens = [
  { width: 320, height: 568, isTouched: true },
  { width: 390, height: 664, isTouched: true },
  { width: 768, height: 950, isTouched: true },
  { width: 1280, height: 800, isTouched: false },
];

await withPage("", async (run, { showOn, openGarden, savedGarden, pressAt, pressEnter }) => {
  const isPinchInView = () => run(`isInFullView("Pinch the tip")`);

  // In the first garden, Curlew's octave is the note that Sorrel would dry to today.
  async function makeSorrelReady() {
    await run(`{
      const root = document.querySelector("aside select");
      root.value = [...root.options].find(option => option.text === "Curlew").value;
      for (const type of ["input", "change"]) root.dispatchEvent(new Event(type, { bubbles: true }));
    }`);
    await run(`press("C♯5 +13¢ today")`);
  }

  for (const screen of screens) {
    const { width, height, isTouched } = screen;

    await test(`Sorrel's line shows "Pinch the tip" at ${width} × ${height}, and doesn't pinch`, async () => {
      await showOn(screen);
      await openGarden();
      await makeSorrelReady();
      for (const name of ["Alder", "Breed"]) await run(`press("${name}")`);
      const waiting = await savedGarden();
      assert.match(waiting, /"aimed_length":305/);

      for (const presses of [[pressAt], [pressAt], [pressAt, pressAt], [pressEnter, pressEnter]]) {
        await run(`scrollTo(0, 0), control("${line}").focus({ preventScroll: true })`);
        const middle = await run(`middleOf("${line}")`);
        for (const press of presses) await press(middle);
        await pauseAfterPress();
        assert.ok(await isPinchInView(), "the button isn't in full view");
        assert.equal(await run("panel().name"), "Sorrel");
        assert.equal(await savedGarden(), waiting);
        if (!isTouched) assert.deepEqual(await run("scrolled()"), [0, 0]);
      }
    });

    await test(`a reed's becoming ready scrolls nothing at ${width} × ${height}`, async () => {
      for (const top of [0, 150]) {
        await openGarden(garden({ 16: reed(9, flute, 305, { age: 6, is_pinched: false, aimed_length: 346 }) }));
        await run(`scrollTo(0, ${top}), press("Next day")`);
        await sleep(200);
        assert.deepEqual(await run(`texts(".ready-reeds button")`), ["Sorrel is ready to pinch."]);
        assert.deepEqual(await run("scrolled()"), [top, 0]);
      }
    });
  }

  await test("the style sheets' figures for a button and a phone's bar are true", async () => {
    await showOn({ width: 320, height: 568, isTouched: true });
    await openGarden();
    const [button, bar, tallestButton, pageFoot] = await run(`[
      boxOf("Pinch the tip").height,
      document.querySelector(".calendar").offsetHeight,
      parseFloat(getComputedStyle(document.documentElement).getPropertyValue("--tallest-button")),
      parseFloat(getComputedStyle(document.querySelector(".page")).paddingBottom),
    ]`);
    assert.equal(button, tallestButton);
    assert.ok(bar <= pageFoot, "the bar covers the end of the page");
  });

  await test("a tablet keeps the day buttons on the screen just while a reed is ready", async () => {
    await showOn({ width: 768, height: 950, isTouched: true });
    await openGarden();
    await makeSorrelReady();
    await run("scrollTo(0, 400)");
    assert.deepEqual(await run(`[scrollY, isInFullView("Next day"), isInFullView("${line}")]`), [400, true, true]);

    await run(`press("Pinch the tip")`);
    await run("scrollTo(0, 400)");
    assert.equal(await run("scrollY"), 400);
    assert.ok(await run(`boxOf("Next day").bottom < 0`), `"Next day" is still on the screen`);
  });
});
