#!/usr/bin/env node
// A ready reed's line shows all of "Pinch the tip", scrolls only if it has to, and changes nothing
// in the garden, however it's pressed. This draws screens, how many reeds are ready, what's chosen
// and how far the page is scrolled.
import { setTimeout as sleep } from "node:timers/promises";
import { expectNoFaults } from "./support/beds.mjs";
import { withPage } from "./support/browser.mjs";
import { flute, garden, reed } from "./support/gardens.mjs";
import { between, oneOf } from "./support/luck.mjs";
import { pauseAfterPress } from "./support/waiting.mjs";

// The picture and the lines leave the least room on these.
const tightScreens = [[700, 640], [568, 320], [701, 320], [320, 640], [844, 390], [1051, 400]];

// Every reed but the last in the bed may be ready.
function bedWithReady(count) {
  const growing = { age: 6, is_pinched: false };
  const ready = Array.from({ length: count }, (_, place) => reed(40 + place, flute, 400, { ...growing, aimed_length: 400 }));
  return garden({ ...ready, 19: reed(0, flute, 400, growing) });
}

// This runs in the page. It presses the line from one scroll position after another.
async function faultFromAnywhere(line) {
  for (let top = 0; top < document.documentElement.scrollHeight; top += 31) {
    scrollTo(0, top);
    document.querySelector("aside").scrollTo(0, top % 400);
    const wasInView = isInFullView("Pinch the tip"), before = scrolled().join();
    press(line);
    await new Promise(done => setTimeout(done));
    if (!isInFullView("Pinch the tip")) return `from ${before}, the button isn't in full view`;
    if (wasInView && scrolled().join() !== before) return `from ${before}, it scrolled needlessly`;
  }
}

await withPage(`window.faultFromAnywhere = ${faultFromAnywhere}`, async (run, steps) => {
  async function faultIn(width, height, count) {
    await steps.showOn({ width, height, isTouched: oneOf(false, true) });
    await steps.openGarden(bedWithReady(count));
    await run(`press("Bittern")`);
    await run(`press("${oneOf("Tend", "Breed")}")`);
    const waiting = await steps.savedGarden();

    const line = await run(`texts(".ready-reeds button")[${between(0, count - 1)}]`);
    await run(`control("${line}").focus()`);
    const press = oneOf(steps.pressEnter, steps.pressAt);
    const middle = await run(`middleOf("${line}")`);
    await press(middle);
    await pauseAfterPress();
    if (!await run(`isInFullView("Pinch the tip")`)) return "the button isn't in full view";
    if (!line.startsWith(await run("panel().name"))) return "another reed is chosen";
    if (await run(`document.elementFromPoint(${middle.x}, ${middle.y}).closest("aside") !== null`)) {
      return "the reed's panel has come under the pointer";
    }
    await press(middle);
    await sleep(100);

    await run(`press("${line}")`);
    const fault = await run(`faultFromAnywhere("${line}")`);
    return await steps.savedGarden() === waiting ? fault : "the garden changed";
  }

  await expectNoFaults(async (bed, report) => {
    const [width, height] = tightScreens[bed] ?? [between(320, 1400), between(320, 1100)];
    const count = bed < tightScreens.length ? 19 : oneOf(1, between(1, 19));
    const fault = await faultIn(width, height, count);
    if (fault) report(`${width} × ${height}, with ${count} ready: ${fault}`);
  });
});
