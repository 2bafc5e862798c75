# A Garden of Singing Reeds

A web page where you breed and tend hollow reeds that sound in the wind. It synthesizes all of its
sound, and keeps your garden in the browser. It's written in Stet, whose pages are experimental and
have been tried mostly in Chromium.

Press **Listen**, and turn the wind to hear another chord. Choose a plot to sow it, or a reed to
water it, pinch its tip or cross it with a neighbor. Then go on a day or a week, or let the days
drift by. The share button copies a link at which a friend can hear your garden and take a seed
home. The **?** button has a short guide and the keys.

    stet run --watch                    # serves it at http://127.0.0.1:8080
    stet prove --thorough
    stet test --thorough --scripts      # needs Node 22.15 and Chromium
    stet release                        # writes the site to site/dist

Sound needs an https address, or localhost.

## The rules that it keeps

### Proved, for every garden and every wind

- **Every tone in the chord comes from one living or dried stem,** and has the pitch of that stem or
  of an open hole in it. Of two pipes with one bore, the longer is lower, and a hole's note is always
  above its stem's. The formula's actual frequencies are only tested.
- **A reed sounds when the wind that reaches it passes its threshold, and only then.** Still air is
  silent. The thresholds' values, and the stronger wind that a hole needs, are only tested.
- **Pinching permanently fixes a reed's joints,** and it never grows again. Nothing that can be done
  in a garden undoes that or replaces the reed, short of cutting it down or starting over.
- **Tall plants shelter short ones.** A reed gets less than the whole wind just when a taller one
  stands straight upwind. Which plots are upwind, and how much they take, are only tested.
- **Walls are inherited.** Each gene of a crossed seed is between its parents', give or take 8 in
  100. That the parents have to be neighbors in seed is only tested.
- **A night lengthens every growing reed,** and no other. That water adds to this is only tested.
- **Cutting a reed and starting over happen only after a yes** in a dialog. This proof rests on
  Stet's experimental model of a page.

### Only tested

- **That you hear the chord.** Tests measure the synthesizer's samples for pitch, overtones, flutter,
  silence and clipping, and test/hear.mjs listens to the built page in Chromium. They can't say
  whether it's beautiful, and nobody has yet judged it by ear.
- **All that the page shows:** the picture, the keyboard, the forecasts and the table.
- Drying, beetles, the news, saving, two tabs at once, and links.

## The figures

The brief gives none, so these are the rules that the tests hold the code to. Lengths are in
millimeters, winds in tenths of a meter a second, and genes run from 0 to 100. Each division rounds
down, and is done where it's written.

| | |
|-|-|
| Bore's width | 8 + bore / 5 |
| Pitch, in thousandths of a hertz | 343,000,000 / (2 × (length + width × 3 / 5)). For a hole, the length is its height |
| Growth | A sprout is 160 long. Each sip adds length / 64, up to 1400 |
| Water | The soil holds 24 sips. A growing reed drinks up to 8 a night, and gets one more from the dew |
| Joints | The green stem's length / (100 + bore / 2), so drying doesn't change them |
| Dryness, from 0 to 100 | (age − 28) × 100 / 14, from 28 days old to 42 |
| Shrinking, in thousandths | (60 − thickness / 2) × dryness / 100. That's 6% in the end for the thinnest wall, and 1% for the thickest. A length or a hole's height is then its green one × (1000 − shrinking) / 1000 |
| A stem's threshold | 14 + length / 60 + thickness / 7 + bore / 14 − dryness / 25 |
| A hole's threshold | Its stem's + 18 |
| Shelter, in percent | A taller reed straight upwind gives 45 + its lead in length / 6, but at most 75, and then 6 less for each plot between them. Only the best shelter counts |
| The wind that reaches a reed | The wind × (100 − shelter) / 100 |
| Gusts | Up to a quarter of the wind either way, to the nearest whole number, and never past the strongest wind, which is 150 |
| Beetles | One tries a stem on 50 − thickness × 2 / 5 nights in 1000, at 30 to 85% of its green length. A hole has to be at least 120 up, and 40 from the tip and from any other hole |

## What was decided where the brief is silent

- Days pass only when you ask, and never while the page is closed.
- A stem is an open pipe, whose pitch is 343 m/s over twice its length, with a small correction for
  its bore.
- The dew alone makes a reed grow, so only a pinch holds a young reed's note.
- A reed is in seed from its 14th day, and stops growing at its 21st. From its 28th to its 42nd it
  dries and shrinks, even if it was pinched, and its note rises. Then it stands until it's cut.
- A living stem can get three beetle holes. Wax silences one, and peels off again.
- The tin holds twelve seeds, and wild seed never runs out.
- The chord is worked out ten times a second in a gusting wind. A tone that has ended fades for
  under half a second, so as not to click. The only other sound is the unpitched rush of the air.
- A link holds the reeds as they were when it was copied. It can't be tended, and never replaces the
  visitor's own garden.

## The code

| In site/src | |
|-|-|
| rules/ | Reeds, the garden, the wind and the chord, as plain values with their claims |
| sound/ | The synthesizer, and how a wall becomes a timbre |
| state/ | The saved garden, the weather, the speakers and the shortcuts |
| views/ | The picture and the panels, each beside its styles and its page tests |

It uses Stet's look, icons, dialog, toasts, tabs, tooltips, shortcuts and data_table. It leaves out
extra/undo, because a pinch has to be permanent.
