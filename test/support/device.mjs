// The screen that the page is shown on, and the finger, mouse and keys that go with it.
import { waitFor } from "./waiting.mjs";

export function deviceOf(browser) {
  let hasTouchScreen = false;

  // A window has a mouse, and scroll bars that take room. A phone or a tablet has neither.
  async function showOn({ width, height, isTouched = false }) {
    hasTouchScreen = isTouched;
    await browser.send("Emulation.setTouchEmulationEnabled", { enabled: isTouched });
    await browser.send("Emulation.setDeviceMetricsOverride", { width, height, deviceScaleFactor: 1, mobile: isTouched });
    await waitFor(height, () => browser.run("innerHeight"));
  }

  async function click({ x, y }) {
    for (const type of ["mousePressed", "mouseReleased"]) {
      await browser.send("Input.dispatchMouseEvent", { type, x, y, button: "left", clickCount: 1 });
    }
  }

  async function tap({ x, y }) {
    await browser.send("Input.dispatchTouchEvent", { type: "touchStart", touchPoints: [{ x, y }] });
    await browser.send("Input.dispatchTouchEvent", { type: "touchEnd", touchPoints: [] });
  }

  async function pressEnter() {
    for (const type of ["keyDown", "keyUp"]) {
      await browser.send("Input.dispatchKeyEvent", { type, key: "Enter", code: "Enter", windowsVirtualKeyCode: 13, text: "\r" });
    }
  }

  const pressAt = point => hasTouchScreen ? tap(point) : click(point);

  return { showOn, pressAt, pressEnter };
}
