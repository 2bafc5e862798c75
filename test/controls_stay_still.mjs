#!/usr/bin/env node
// Presses the trim buttons in one place, as a hand does. A page test finds a button wherever it has
// gone, so this is what shows that it's still under the pointer.
import assert from "node:assert/strict";
import { test } from "node:test";
import { setTimeout as sleep } from "node:timers/promises";
import { withPage } from "./support/browser.mjs";
import { flute, garden, horn, reed } from "./support/gardens.mjs";
import { pauseAfterPress, waitFor } from "./support/waiting.mjs";

await withPage("", async (run, { showOn, openGarden, pressAt }) => {
  const noteAndStem = () => run("[panel().note, panel().stem]");
  const boxesOf = (...names) => run(`${JSON.stringify(names)}.map(boxOf)`);
  const trimButtons = () => boxesOf("Trim 1 mm", "Trim 1 cm");
  const scrollTo = name => run(`control("${name}").scrollIntoView({ block: "center" })`);

  async function clickTwice(point) {
    for (let clicks = 0; clicks < 2; clicks++) {
      await pressAt(point);
      await pauseAfterPress();
    }
  }

  await test("a second click takes a millimeter, though the first made the interval pure", async () => {
    await showOn({ width: 1280, height: 900 });
    await openGarden(garden({ 2: reed(53, horn, 1296), 7: reed(8, flute, 241) }));
    for (const name of ["Pipit", ...Array(13).fill("Trim 1 mm")]) await run(`press("${name}")`);
    const { stem, tone, harmony } = await run("panel()");
    assert.deepEqual([stem, tone, harmony], ["22.0 cm, 1 joint", "mellow", "16¢ below the harmonic eleventh"]);

    const before = await trimButtons();
    await clickTwice({ x: before[0].x + 50, y: before[0].y + 22 });
    assert.deepEqual(await noteAndStem(), ["F♯5 +6¢", "21.8 cm, 1 joint"]);
    assert.equal(await run("panel().harmony"), "pure harmonic eleventh, 11:8");
    assert.deepEqual(await trimButtons(), before);
  });

  await test("a second click takes a millimeter, though the first replaced an unreadable garden", async () => {
    await showOn({ width: 1280, height: 900 });
    await openGarden("damaged");
    await run(`press("Alder")`);
    assert.match(await run("document.body.innerText"), /couldn't be read/);

    const before = await trimButtons();
    await clickTwice({ x: before[0].x + 50, y: before[0].y + 8 });
    assert.deepEqual(await noteAndStem(), ["E4 +48¢", "49.7 cm, 4 joints"]);
    assert.deepEqual(await trimButtons(), before);
    assert.doesNotMatch(await run("document.body.innerText"), /couldn't be read/);
  });

  await test("ten taps take ten millimeters, while gusts start and stop the reed", async () => {
    await showOn({ width: 320, height: 568, isTouched: true });
    await openGarden();
    await run(`setWind(45), press("Bittern")`);
    await scrollTo("Trim 1 mm");
    const song = () => run(`textOf(".exposure b")`);
    await waitFor("Singing", song);

    const [button] = await trimButtons();
    for (let taps = 0; taps < 10; taps++) {
      if (taps === 5) await waitFor("Silent", song);
      await pressAt({ x: button.x + 50, y: button.bottom - 8 });
      await sleep(1000);
    }
    assert.deepEqual(await noteAndStem(), ["C♯3 −31¢", "125.3 cm, 11 joints"]);
  });

  await test("a button that's turned off stays where it was, beside its whole sentence", async () => {
    await showOn({ width: 320, height: 568, isTouched: true });
    await openGarden();
    await run(`press("Gusts"), press("Alder")`);
    await scrollTo("Trim 1 cm");

    const before = await trimButtons();
    for (const length of ["48.9", "47.9", "46.9"]) {
      await pressAt({ x: before[1].x + 50, y: before[1].y + 22 });
      await waitFor(`${length} cm, 4 joints`, () => run("panel().stem"));
    }
    await pauseAfterPress();
    assert.ok(await run(`control("Trim 1 cm").disabled`));
    assert.equal(await run(`texts(".trim p")[1]`), "It would lose a joint, and a pinched reed keeps them all.");
    assert.deepEqual(await trimButtons(), before);
  });

  await test("no wind in the first garden moves Bittern's trim buttons, or Sorrel's Sip and pinch", async () => {
    await openGarden();
    await run(`press("Gusts")`);
    for (const width of [320, 330, 390, 1280]) {
      await showOn({ width, height: 800, isTouched: true });
      for (const [name, ...buttons] of [["Bittern", "Trim 1 mm", "Trim 1 cm"], ["Sorrel", "Sip", "Pinch the tip"]]) {
        await run(`press("${name}")`);
        await scrollTo(buttons[0]);
        const places = await run(`(async () => {
          const places = new Set();
          for (const direction of document.querySelectorAll(".compass button")) {
            for (let speed = 0; speed <= 120; speed += 10) {
              await (direction.click(), setWind(speed));
              places.add(JSON.stringify(${JSON.stringify(buttons)}.map(boxOf)));
            }
          }
          return places.size;
        })()`);
        assert.equal(await run(`textOf("#strength")`), "12.0 m/s");
        assert.equal(places, 1, `${name}'s buttons have ${places} places at ${width} px`);
      }
    }
  });
});
