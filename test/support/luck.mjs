// Numbers that look random, and are the same on every run.

let luck = 1;

export function between(low, high) {
  luck = luck * 48271 % 2147483647;
  return low + luck % (high - low + 1);
}

export const oneOf = (...choices) => choices[between(0, choices.length - 1)];
