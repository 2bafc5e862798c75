// Gardens as the page saves them.

export const flute = { bore: 75, flare: 45, ribs: 15, thickness: 55 };
export const horn = { bore: 22, flare: 80, ribs: 20, thickness: 70 };

// A dry, pinched reed with no holes, unless `otherwise` says so.
export function reed(number, wall, green_length, otherwise) {
  const seed = { wall, origin: "gift" };
  return { number, seed, green_length, age: 42, water: 0, is_pinched: true, holes: [], ...otherwise };
}

// `reeds` has the reed for each place that isn't bare.
export function garden(reeds) {
  const plots = Array.from({ length: 20 }, (_, place) => reeds[place] ? { standing: reeds[place] } : "bare");
  return JSON.stringify({ plots, tin: [], day: 0, next_number: 0 });
}
