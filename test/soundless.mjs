#!/usr/bin/env node
// Presses Listen when there can be no sound, and reads what the page blames. A page test can't
// fail the request for the sound's script.
import assert from "node:assert/strict";
import { test } from "node:test";
import { waitFor, withPage } from "./support/browser.mjs";
import { ear } from "./support/ear.mjs";

const notLoaded = "The sound didn't load. Press Listen to try again.";
const noWebAudio = "This browser won't make sound here. It needs Web Audio, on an https address.";

await withPage(ear, async (run, { openGarden, faults }) => {
  async function expectRefusal(sentence) {
    await run(`press("Listen")`);
    await waitFor(1, () => run(`texts(".listen [role=alert]").length`));

    // The line in the sky would overlap the sentence.
    assert.deepEqual(await run(`texts(".listen button, [role=alert], .suggestion")`), ["Listen", sentence]);
  }

  // Bittern is at 135 Hz.
  async function expectSound() {
    await run(`press("Listen")`);
    await waitFor(true, () => run("decibelsAt(135) > -56"));
    assert.deepEqual(await run(`texts(".listen button, [role=alert]")`), ["Mute"]);
  }

  await test("a 503 for the sound's script isn't blamed on the browser, and a later press plays", async () => {
    await openGarden();
    faults.sound = response => response.writeHead(503).end();
    await expectRefusal(notLoaded);
    faults.sound = null;
    await expectSound();
  });

  await test("a browser without Web Audio is told so", async () => {
    await openGarden();
    await run("delete window.AudioContext");
    await expectRefusal(noWebAudio);
  });
});
