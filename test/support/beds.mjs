// Tries one drawn garden after another. Set BEDS to try more than the usual number.
import assert from "node:assert/strict";

const beds = Number(process.env.BEDS ?? 16);

// `tryBed` is given the bed's number, and a function to call with each fault that it finds. Every bed
// is tried before this fails, so that one run shows how far a fault goes.
export async function expectNoFaults(tryBed) {
  const faults = [];
  for (let bed = 0; bed < beds; bed++) await tryBed(bed, fault => faults.push(`Bed ${bed}, ${fault}`));

  for (const fault of faults) console.log(fault);
  assert.equal(faults.length, 0, `${faults.length} faults were found in ${beds} beds`);
}
