#!/usr/bin/env node
// Listens to the built page. A page test can't hear, so this is what shows that the tones on the
// screen reach the speakers, and that the other reeds' don't.
import { setTimeout as sleep } from "node:timers/promises";
import { withPage } from "./support/browser.mjs";
import { ear } from "./support/ear.mjs";
import { waitFor } from "./support/waiting.mjs";

// These reeds of the first garden are at 4, 6, 9, 10 and 14 times one low note. None is an
// overtone of another, so each can be heard to come and go by itself.
const hertzOf = { Bittern: 135.0, Heron: 202.5, Teal: 303.5, Alder: 337.6, Snipe: 472.5 };

await withPage(ear, async (run, { behindAnotherTab }) => {
  async function singers() {
    const heard = await run(`[${Object.values(hertzOf)}].map(isAudibleAt)`);
    return Object.keys(hertzOf).filter((_, index) => heard[index]).join(" ");
  }

  async function expectAfter(button, reeds) {
    await run(`press("${button}")`);
    await waitFor(reeds, singers);
    console.log(`${button}: ${reeds || "silence"}`);
  }

  await waitFor(10, () => run(`document.querySelectorAll(".stalk").length`));
  await run(`press("Gusts")`);
  await expectAfter("Listen", "Bittern Heron Teal Snipe");
  await expectAfter("Wind from the northwest", "Bittern Teal Alder Snipe");
  await run(`press("Alder")`);
  await expectAfter("Hear this reed alone", "Alder");
  await expectAfter("Wind from the west", "");

  // Teal's hole is at an overtone of several other reeds, so it's listened for with Teal alone.
  const isHoleHeard = () => run("isAudibleAt(809.0)");
  await expectAfter("Teal", "Teal");
  await waitFor(true, isHoleHeard);
  await run(`press("Wax over")`);
  await waitFor(false, isHoleHeard);
  await waitFor("Teal", singers);

  await expectAfter("Hear this reed alone", "Bittern Heron Teal Snipe");
  await expectAfter("Mute", "");
  await waitFor("suspended", () => run("analyser.context.state"));
  await expectAfter("Listen", "Bittern Heron Teal Snipe");

  // A hidden tab sings on, though its days wait.
  const date = () => run(`textOf("#date")`);
  await run(`press("Let days drift")`);
  let dateWhenHidden;
  await behindAnotherTab(async () => {
    dateWhenHidden = await date();
    await sleep(4000);
    await waitFor("Bittern Heron Teal Snipe", singers);
    await waitFor("running", () => run("analyser.context.state"));
    await waitFor(dateWhenHidden, date);
  });
  await waitFor(true, async () => await date() !== dateWhenHidden);

  // Two trims take Alder to 47.9 cm, and its voice moves with it.
  for (const button of ["Let days drift", "Wind from the south", "Alder"]) await run(`press("${button}")`);
  await expectAfter("Hear this reed alone", "Alder");
  await run(`press("Trim 1 cm")`);
  await expectAfter("Trim 1 cm", "");
  await waitFor(true, () => run("isAudibleAt(351.4)"));
});
