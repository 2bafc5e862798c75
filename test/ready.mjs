#!/usr/bin/env node
// Presses a ready reed's line. A page test counts a button as visible even if it's off the screen or
// covered, so this is what shows that "Pinch the tip" can be seen.
import assert from "node:assert/strict";
import { test } from "node:test";
import { setTimeout as sleep } from "node:timers/promises";
import { withPage } from "./support/browser.mjs";
import { flute, garden, reed } from "./support/gardens.mjs";

await withPage("", async (run, { showOnPhone, showInWindow, openGarden, savedGarden, click, tap, pressEnter }) => {
  const isPinchInView = () => run(`isInFullView("Pinch the tip")`);

  for (const [width, height] of [[320, 568], [390, 664], [768, 950], [1280, 800]]) {
    await test(`Sorrel's line shows "Pinch the tip" at ${width} × ${height}, and doesn't pinch`, async () => {
      const line = "Sorrel is ready to pinch.", isWindow = width === 1280;
      await (isWindow ? showInWindow : showOnPhone)(width, height);
      await openGarden();
      await run(`{
        const root = document.querySelector("aside select");
        root.value = [...root.options].find(option => option.text === "Curlew").value;
        for (const type of ["input", "change"]) root.dispatchEvent(new Event(type, { bubbles: true }));
      }`);
      for (const name of ["C♯5 +13¢ today", "Alder", "Breed"]) await run(`press("${name}")`);
      const waiting = await savedGarden();
      assert.match(waiting, /"aimed_length":305/);

      const point = isWindow ? click : tap;
      for (const presses of [[point], [point], [point, point], [pressEnter, pressEnter]]) {
        await run(`scrollTo(0, 0), control("${line}").focus({ preventScroll: true })`);
        const middle = await run(`middleOf("${line}")`);
        for (const press of presses) await press(middle);
        await sleep(600);
        assert.ok(await isPinchInView(), "the button isn't in full view");
        assert.deepEqual(await run(`texts("aside h2")`), ["Sorrel"]);
        assert.equal(await savedGarden(), waiting);
        if (isWindow) assert.deepEqual(await run("scrolled()"), [0, 0]);
      }
    });

    await test(`a reed's becoming ready scrolls nothing at ${width} × ${height}`, async () => {
      for (const top of [0, 150]) {
        await openGarden(garden({ 16: reed(9, flute, 305, { age: 6, is_pinched: false, aimed_length: 346 }) }));
        await run(`scrollTo(0, ${top}), press("Next day")`);
        await sleep(200);
        assert.deepEqual(await run(`texts(".ready-reeds button")`), ["Sorrel is ready to pinch."]);
        assert.deepEqual(await run("scrolled()"), [top, 0]);
      }
    });
  }
});
