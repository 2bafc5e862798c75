// The garden that the browser has saved.
import { waitFor } from "./waiting.mjs";

// Where Stet keeps the page's garden.
const gardenKey = "stet-account/:unsent/garden";

export function storageOf(browser, server) {
  // Loads the page afresh with this text as its saved garden, or as a newcomer finds it.
  async function openGarden(saved, { host } = {}) {
    const origin = server.originAt(host);
    await browser.load(`${origin}/icon.svg`);
    await browser.send("Storage.clearDataForOrigin", { origin, storageTypes: "all" });
    if (saved) await browser.run(`localStorage.setItem("${gardenKey}", ${JSON.stringify(saved)})`);
    await browser.load(`${origin}/`);
    await waitFor(true, () => browser.run(`document.querySelector(".stalk") !== null`));
  }

  const savedGarden = () => browser.run(`localStorage.getItem("${gardenKey}")`);

  return { openGarden, savedGarden };
}
