// The ways that a script waits for the page.
import { setTimeout as sleep } from "node:timers/promises";

// Fails unless `look` gives what's wanted within half a minute.
export async function waitFor(wanted, look) {
  let found;
  for (let tries = 0; tries < 600; tries++) {
    found = await look();
    if (found === wanted) return;
    await sleep(50);
  }
  throw new Error(`expected "${wanted}", but found "${found}"`);
}

// For half a second after a press, Stet drops another that lands on a different control, as half of
// a double click. After this pause a press counts wherever it lands, and the page has settled.
export const pauseAfterPress = () => sleep(600);
