#!/usr/bin/env node
// Presses Listen when there can be no sound, and reads what the page blames. A page test can't
// fail the request for the sound's script.
import assert from "node:assert/strict";
import { test } from "node:test";
import { withPage } from "./support/browser.mjs";
import { ear } from "./support/ear.mjs";
import { insecureHost } from "./support/server.mjs";
import { waitFor } from "./support/waiting.mjs";

const notLoaded = "The sound didn't load. Press Listen to try again.";
const noWebAudio = "This browser won't make sound here. It needs Web Audio, on an https address.";

const failures = {
  "a 503": response => response.writeHead(503).end(),
  "a 404": response => response.writeHead(404).end(),
  "a dropped connection": response => response.destroy(),
  "a sign-in page": response => response.writeHead(200, { "content-type": "text/html" }).end("<p>Sign in"),
  "a cut-off reply": response => response.writeHead(200, { "content-type": "text/javascript" }).end("(() => {"),
};

const dropWorklets = `
  delete window.AudioWorklet, delete window.AudioWorkletNode, delete BaseAudioContext.prototype.audioWorklet
`;

await withPage(ear, async (run, { openGarden, faults }) => {
  async function expectRefusal(sentence) {
    await run(`press("Listen")`);
    await waitFor(1, () => run(`texts(".listen [role=alert]").length`));

    // The line in the sky would overlap the sentence.
    assert.deepEqual(await run(`texts(".listen button, [role=alert], .suggestion")`), ["Listen", sentence]);
  }

  // Bittern is at 135 Hz.
  async function expectSound() {
    await run(`press("Listen")`);
    await waitFor(true, () => run("isAudibleAt(135)"));
    assert.deepEqual(await run(`texts(".listen button, [role=alert]")`), ["Mute"]);
  }

  for (const [failure, answer] of Object.entries(failures)) {
    await test(`${failure} for the sound's script isn't blamed on the browser, and a later press plays`, async () => {
      await openGarden();
      faults.sound = answer;
      for (let presses = 0; presses < 3; presses++) await expectRefusal(notLoaded);
      faults.sound = null;
      await expectSound();
    });
  }

  for (const [lack, open] of Object.entries({
    "a browser without Web Audio": () => openGarden().then(() => run("delete window.AudioContext")),
    "a browser without audio worklets": () => openGarden().then(() => run(dropWorklets)),
    "an address that isn't secure": () => openGarden(null, { host: insecureHost }),
  })) {
    await test(`${lack} is blamed, whether or not the server is well`, async () => {
      for (faults.sound of [failures["a 503"], null]) {
        await open();
        for (let presses = 0; presses < 2; presses++) await expectRefusal(noWebAudio);
      }
    });
  }
});
