#!/usr/bin/env node
// No trim and no wind moves a control in the chosen reed's panel, or leaves its words cut off or
// overlapping. This draws reeds, names, fonts, screens and how far the page is scrolled.
import { expectNoFaults } from "./support/beds.mjs";
import { withPage } from "./support/browser.mjs";
import { garden, reed } from "./support/gardens.mjs";
import { between, oneOf } from "./support/luck.mjs";

// Each device has its own fonts, and few are as wide as these.
const wideFonts = "--font-sans: DejaVu Sans, Verdana; --font-heading: DejaVu Serif, Georgia";

// The number of the reed that's called "Comfrey 2" in round 1, and so on. No name is wider.
const comfrey = round => JSON.rawJSON(String(23n + 30n * BigInt(round)));
const lastRound = 2n ** 56n / 30n - 1n;

function anyReed(place, otherwise) {
  const wall = { bore: between(0, 100), flare: between(0, 100), ribs: between(0, 100), thickness: between(0, 100) };
  const number = oneOf(place, comfrey(place + 1), comfrey(lastRound - BigInt(place)));
  const holes = oneOf([], [{ height: 120, is_waxed: false }]);
  return reed(number, wall, between(160, oneOf(500, 1400)), { holes, ...otherwise });
}

// Few reeds make a page so short that the panel can be seen from its foot. The first reed is dry
// and may be trimmed a long way, and the second is of any age.
function anyBed() {
  const reeds = {}, places = [];
  for (let count = oneOf(2, 3, 5, 12); places.length < count;) {
    const place = between(0, 19);
    if (reeds[place]) continue;
    const anyStage = { age: oneOf(5, 14, 35, 42), is_pinched: oneOf(false, true) };
    reeds[place] = anyReed(place, places.length === 0 ? { is_pinched: false } : anyStage);
    places.push(place);
  }
  return { saved: garden(reeds), chosen: places.slice(0, 2) };
}

// This runs in the page, and gives the first thing that's wrong.
async function faultIn(place, task) {
  const panel = document.querySelector("aside"), page = document.documentElement;
  const controls = () => [...panel.querySelectorAll("button, input, select")];
  const layout = () => JSON.stringify([page.scrollHeight, controls().map(found => found.getBoundingClientRect())]);

  // A line's box is taller than its letters, so only its middle counts.
  function badWords() {
    const lines = [], words = document.createTreeWalker(panel, NodeFilter.SHOW_TEXT), range = new Range();
    while (words.nextNode()) {
      range.selectNode(words.currentNode);
      for (const { left, right, top, bottom, height } of range.getClientRects()) {
        lines.push({ text: words.currentNode.data, left, right, top: top + height / 4, bottom: bottom - height / 4 });
      }
    }

    const edge = panel.getBoundingClientRect().left;
    for (const [index, line] of lines.entries()) {
      if (line.left < edge || line.right > edge + panel.clientWidth) return `"${line.text}" is cut off`;
      const under = lines.slice(0, index).find(other =>
        Math.min(line.right, other.right) - Math.max(line.left, other.left) > 1 && line.top < other.bottom && other.top < line.bottom);
      if (under) return `"${line.text}" overlaps "${under.text}"`;
    }
  }

  // A browser may scroll to follow whatever is at the top of the screen, so each step has something
  // else there. Stet has drawn a change by the time that an `await` is over.
  let steps = 0;
  async function faultAfter(name, change) {
    const last = controls().at(-1).getBoundingClientRect().bottom + scrollY;
    scrollTo(0, ++steps % 4 ? steps * 37 % last : page.scrollHeight);
    panel.scrollTo(0, steps * 11 % 300);
    const before = layout(), said = panel.innerText;
    await change();
    const fault = layout() === before ? badWords() : "something moved";
    if (fault) return `after ${name}, ${fault}. The panel went from\n${said}\nto\n${panel.innerText}`;
    if (name.startsWith("Trim") && panel.innerText === said) return `${name} wasn't drawn`;
  }

  await document.getElementById(`plot-${place}`).dispatchEvent(new MouseEvent("click", { bubbles: true }));
  await press(task);
  const directions = [...document.querySelectorAll(".compass button")];
  const winds = directions.flatMap(direction => [
    [direction.ariaLabel, () => direction.click()],
    ...[0, 45, 120].map(speed => [`a wind of ${speed}`, () => setWind(speed)]),
  ]);
  for (const wind of winds) {
    const fault = await faultAfter(...wind);
    if (fault) return fault;
  }

  for (const name of ["Trim 1 cm", "Trim 1 mm"]) {
    while (control(name)?.disabled === false) {
      const fault = await faultAfter(name, () => press(name)) ?? await faultAfter(...winds[(steps >> 1) % winds.length]);
      if (fault) return fault;
    }
  }
}

await withPage(`window.faultIn = ${faultIn}`, async (run, { showOn, openGarden }) => {
  await expectNoFaults(async (bed, report) => {
    const { saved, chosen } = anyBed();
    await openGarden(saved);
    await run(`press("Gusts")`);
    if (bed % 4 === 3) await run(`document.documentElement.style.cssText = "${wideFonts}"`);
    for (const [place, task] of [[chosen[1], oneOf("Tend", "Tend", "Breed")], [chosen[0], "Tend"]]) {
      const [width, height] = [oneOf(320, between(320, 360), between(320, 460), between(460, 1400)), between(500, 1200)];
      await showOn({ width, height, isTouched: oneOf(true, false) });
      const fault = await run(`faultIn(${place}, "${task}")`);
      if (fault) report(`plot ${place}, ${width} × ${height}: ${fault.replace(/\n+/g, " | ")}`);
    }
  });
});
