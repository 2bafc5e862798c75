// What page tests share: opening the page, reading it back, and a few common steps.
import json
import test_tabs { BrowserTab, css, open_tab }
import ./rules/garden { Garden }
import ./rules/samples
import ./rules/reed { Age }

// Opens the page with this garden saved, or with a newcomer's. The gusts are turned off, which
// leaves a steady west wind of 5.5 m/s.
pub fn open_garden(garden: Garden? = none) -> BrowserTab {
  tab = open_tab("/")
  if garden is some(saved) { tab.store(:unsent, "garden", json.encode(saved)) }
  tab.set_frame_rate(5)
  tab.click("Gusts")
  tab
}

// The garden as it would be after a crash, which no other area of storage outlasts.
pub fn saved_garden(tab: BrowserTab) -> Garden? {
  json.try_decode<Garden>(try tab.stored(:unsent, "garden"))
}

// What the panel says of the chosen reed, as in "Heron", "Growing, 3 days old", "F4 −31¢",
// "48.7 cm, 3 joints", "mellow" and "pure octave".
pub data Panel { name: Text, stage: Text, note: Text, stem: Text, tone: Text, harmony: Text }

pub fn panel(tab: BrowserTab) -> Panel {
  shown = tab.texts(css("aside h2, #stage, #note, aside dd"))
  [name, stage, note, stem, tone, harmony] = shown else panic("the panel shows no reed")
  Panel { name, stage, note, stem, tone, harmony }
}

pub fn note_and_stem(tab: BrowserTab) -> (Text, Text) {
  shown = panel(tab)
  (shown.note, shown.stem)
}

// The date, and the line of each reed that's ready.
pub fn date_and_lines(tab: BrowserTab) -> List<Text> {
  tab.texts(css("#date")) + tab.texts(css(".ready-reeds button"))
}

// The notes that the picture shows on its reeds, from the northwest corner on.
pub fn sung_notes(tab: BrowserTab) -> List<Text> { tab.texts(css(".song text")) }

// Two marsh flutes side by side. Bittern, on the west, sounds F3 −31¢ and has a threshold of
// 4.2 m/s. Heron sounds F4 −31¢ and has one of 3.4 m/s.
pub fn pair(age: Age = 0) -> Garden { samples.flutes([(15, 987), (16, 487)], age: age) }

// Chooses what to tune the chosen reed to and the interval, and gives the offers.
pub fn offers_for(tab: BrowserTab, root: Str, interval: Str) -> List<Text> {
  tab.type("Tune it to", root)
  tab.type("Interval", interval)
  tab.texts(css(".offers button"))
}

// In the first garden, this aims Sorrel at 42.2 cm, which is three days off.
pub fn aim_sorrel(tab: BrowserTab) {
  _ = offers_for(tab, "Bittern", "fifth")
  tab.click("A♭4 −33¢ in 3 days")
}
