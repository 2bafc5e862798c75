# A Garden of Singing Reeds

A web page where you breed and tend hollow reeds that sound in the wind. It synthesizes all of its
sound, and keeps your garden in the browser. It's written in Stet, whose pages are experimental and
have been tried mostly in Chromium.

Press **Listen**, and turn the wind to hear another chord. Choose a plot to sow it, or a reed to
water it, aim it at a note, pinch its tip, cross it with a neighbor or trim it once it's dry. Then
go on a day or a week, or let the days drift by. The share button copies a link at which a friend
can hear your garden and take a seed home. The **?** button has a short guide and the keys. The
letter shortcuts need a Latin keyboard layout.

    stet run --watch                    # serves it at http://127.0.0.1:8080
    stet prove --thorough
    stet test --thorough --scripts      # needs Node 22.15 and Chromium
    stet release                        # writes the site to site/dist

Sound needs Web Audio, and an https address or localhost. If it has those but its script doesn't
load, the page says so, and **Listen** tries again.

## Aiming a reed

An aim is the note that a growing reed will have once it's dry. **An aimed reed sounds flat until it
dries,** since drying shrinks the stem and raises its note.

- **Choosing.** Under **Tend**, choose an interval and what to tune it to: the tuning fork (440 Hz),
  or another reed that has stopped growing or has an aim, which counts at its dry note or its aim.
  The page offers that interval in each octave in which the reed can make it pure, highest first.
  Pressing an offer replaces any earlier aim, and empties the soil. The aim is that fixed note,
  whatever becomes of the reed that it was tuned to.
- **Growing.** An aimed reed is watered for you, and can't be watered by hand. Every forecast counts
  that water, and takes it that aimed reeds are pinched on time.
- **Ready.** An aimed reed that has its length and is still growing is ready. The pinch is yours to
  make, so no day passes while any reed is ready. **Next week** stops on that morning, and a line
  beside the day buttons names the reed. Drifting waits with its switch on, and goes on a full three
  seconds after no reed is ready.
- **The line.** Pressing it chooses the reed, opens **Tend** and brings all of **Pinch the tip**
  into view, with nothing covering it. If that's already in full view, nothing scrolls. The line
  changes nothing in the garden, even pressed twice, and a reed's becoming ready scrolls nothing.
- **Ending.** An aim ends when you pinch the reed, even early, drop the aim or cut the reed down. It
  also ends if the reed stops growing by itself at its aim, and then no day waits.

The picture puts a target beside an aimed reed, and a hand beside a ready one. Aims are saved with
the garden. A link has none, and a visitor can set none.

## Trimming a reed

Under **Tend**, a dry reed has **Trim 1 mm** and **Trim 1 cm**, each beside the note that it would
give. **A trim only raises a note,** and can't be undone.

- **A press** takes exactly that much off the length shown, at once, with no question and no key.
  You can trim again and again, even while the days wait for a ready reed.
- **Afterward** the reed counts as the longest green stem that would have dried to its new length,
  and all the figures below follow from that. It stays dry and never grows. Its holes keep their
  heights, notes and wax, and aims that were tuned to it stay as they are.
- **Limits.** That green stem has to be at least 160 mm, and end at least 40 mm above each hole,
  waxed or not. A pinched reed also has to keep all its joints, so one that ends just above a joint
  can be trimmed only a little, or not at all. One that was never pinched can lose joints. A trim
  that can't be made is never made in part: its button is off, and a sentence beside it says why.
- **The buttons stay where they are.** No trim moves either of them on the screen, and no change in
  the wind moves any control in the chosen reed's panel, for any reed and name, from 320 px wide up.

Trims are saved, and show in links that are copied afterward. A visitor can't trim.

## The rules that it keeps

### Proved, for every garden and every wind

The proofs are about the garden and its chord. That the page shows them rightly, and that each
button asks for what it says, is only tested.

- **Every tone in the chord comes from one living or dried stem,** and has the pitch of that stem or
  of an open hole in it. No stem or hole sounds twice. A pitch is what the figures below give for
  that length and bore, so a longer pipe is lower, and a hole's note is above its stem's.
- **A stem sounds when the wind that reaches it passes its threshold, and only then.** So does each
  open hole, whose threshold is higher. A waxed hole is silent, and so is still air. The thresholds'
  values are only tested.
- **A chord becomes one note for each tone, at that tone's pitch, and no other.** The synthesizer
  gives each note that it's sent one voice, tells every other voice to fade, and never starts or
  retunes one by itself. Loudness, timbre and the samples are only tested.
- **Pinching a plot stops the growing reed in it, and permanently fixes its joints.** It never grows
  again, no trim takes a joint off it, and no other plot changes. How many joints a length has is
  only tested.
- **A hole never closes, or moves along its stem,** though it sinks as the stem dries. Only you put
  wax on or take it off. A night adds at most one hole to a reed, and none to one that's already
  dry.
- **No reed has two holes under 40 mm apart on its green stem,** waxed or not, whether it was grown,
  saved or linked. A link with such a reed is called damaged, and a saved garden with one can't be
  read. Those warnings, and that every grown garden still opens, are only tested.
- **Tall plants shelter short ones.** A reed gets less than the whole wind just when a taller one
  stands straight upwind, and then gets what the figures give.
- **A night lengthens every growing reed by what it drinks,** and no other. More sips make it
  longer, up to its full length. At what age it stops growing is only tested.
- **No night carries an aimed reed past its aim.** It gets there in just the days that were offered,
  and if it stops there, it dries to exactly the note that was offered. Watering it by hand does
  nothing. Any length in reach can be aimed at, and no other. Which of them are offered, and that
  they're pure, is only tested.
- **No night passes while a reed is ready.** When drifting goes on again is only tested.
- **An aim never pinches a reed.** Setting or dropping one leaves that reed's soil empty, and
  changes no reed's length or note, and no other plot. While a reed stands, its aim changes only if
  you set or drop one or pinch it, or it stops growing at that aim.
- **A stem doesn't shrink until it's past 28 days old, and has shrunk by 1 to 6% at 42.** Drying
  never lowers its note. Just how much a given wall shrinks, and how far its holes sink, is only
  tested.
- **A trim shortens only the dry reed that it's asked of, by exactly 1 mm or 1 cm, to exactly the
  note that was offered,** which is higher. The reed then counts as the longest green stem that
  dries to that length, and never grows.
- **A trim is refused only for a reason that's true,** or because another tab has just changed the
  reed. A refused trim changes nothing. No trim reaches a hole, but that it stops a full 40 mm above
  each is only tested.
- **A trim changes no hole's height, note or wax, and no wall, other plot, seed or date.** Nothing
  but a night or a trim changes a standing reed's length or note.
- **Walls are inherited.** Breeding gives a seed just when both parents are in seed, they're
  neighbors or the same reed, and the tin has room. Each of its genes is between theirs, give or
  take 8 in 100, and it sprouts with that wall. That seedlings vary is only tested.
- **Watering, waxing, sowing and clearing change just the one plot.** Sowing a saved seed, or
  throwing it away, takes just that seed from the tin. No reed is pinched unless you pinch it.
- **The page removes no reed or sown seed without a yes** in a dialog, either to starting over or to
  clearing that plot. A plot is cleared only if it still holds the seed that was asked about, or a
  reed with the same name and seed. Storage can still lose them, as the next section says.
- **A seed leaves the tin only by being sown, or after a yes** to throwing that seed away or to
  starting over. If two seeds have the same genes and origin, which of them is taken is only tested.

### Where the proofs stop

- Those about the saved garden rest on Stet's experimental model of a page, and on its dialog and
  storage. They also trust `tend` and `clear` in state/tending.stet, which are one line each, not to
  put another garden in the saved one's place. Page tests compare what's saved after each control,
  in every plot.
- They don't cover the browser's storage. If storage is full, or the browser is killed in the
  instant after a change, that change can be lost, even a pinch. The page tells you if it's full.
- A saved garden that can't be read is replaced after a warning, and not a yes. Its text stays in
  the browser's storage, but the page has no way to bring it back.
- If two windows save at once, one can undo the other's change with no warning, even a pinch or a
  trim. "At once" is within about 5 ms in the first garden, and up to about 50 ms in a crowded one.
  With days drifting in a second window, a crowded bed lost one change in 400. So let days drift
  only in the window that you're tending.
- A tab that's still running the page from before there were aims doesn't wait for a ready reed. It
  may fail to save, or drop every aim when it does. Reload it first.
- The proofs say what a change does if it finishes. Only working out the chord is also proved never
  to stop with an error.

### Only tested

- **That you hear the chord.** A `tested claim` in state/speaker.stet compares the notes to be
  played with the chord after each step of a page test. Other tests measure the synthesizer's
  samples for pitch, overtones, stray tones, flutter, silence and clipping, and test/hear.mjs
  listens to the built page in Chromium. They can't say whether it's beautiful, and nobody has yet
  judged it by ear.
- **What Listen says when there's no sound.** test/soundless.mjs breaks the download, the browser
  and the address in turn.
- **The figures that aren't proved above.** Thresholds, joints and shrinking have tables that were
  worked out by hand, and a plain model of the figures checks the chords of crowded beds at every
  speed.
- **That each control asks for the right change, in the plot that's chosen,** and that days pass
  only when you ask, and never in a tab that can't be seen.
- **Which aims are offered, and what a reed can be tuned to.** A plain search checks the offers for
  reeds of any shape, length and age.
- **That the sound, the picture, the table and new offers follow a trim.** A plain search also
  checks whole runs of trims, on reeds of any shape, down to where they're refused.
- **All that the page shows:** the picture, the piano, the forecasts and the table.
  test/phone.mjs measures reeds' names and the piano's labels, which are at least 11 px on a
  phone 390 px wide.
- **That no trim and no wind moves a control.** test/controls_stay_still.mjs presses again and again in one
  place. test/controls_stay_still_for_any_reed.mjs draws reeds, names, fonts, screens and scroll positions, and also looks
  for words that are cut off or overlap. Both use Chromium, with text at its usual size.
- **That a ready reed's line shows "Pinch the tip" and changes nothing.** test/pinch_in_view.mjs presses it
  by finger, mouse and key, and test/pinch_in_view_on_any_screen.mjs draws screens from 320 px each way.
- **That a wind's column in "The eight chords" has just the notes that sound** in that steady wind,
  with every reed heard. A page test compares each column with the chord, in beds of up to 80 notes.
- **That the garden outlasts a crash.** test/crash.mjs kills Chromium a few seconds after a pinch.
- Gusts, where and how often beetles bore, the news, saving, two tabs at once, and links.

## The figures

The brief gives none, so these are the rules that the tests hold the code to. Lengths are in
millimeters, winds in tenths of a meter a second, and genes run from 0 to 100. Each division rounds
down, and is done where it's written.

| | |
|-|-|
| Bore's width | 8 + bore / 5 |
| Pitch, in thousandths of a hertz | 343,000,000 / (2 × (length + width × 3 / 5)). For a hole, the length is its height |
| Growth | A sprout is 160 long. Each sip adds length / 64, up to 1400 |
| Water | The soil holds 24 sips. A growing reed drinks up to 8 a night, and gets one more from the dew |
| An aimed reed's water | 9 sips a night with the dew, or just those that it still needs |
| In reach of an aim | Today's length, and the length after each further sip, at 9 a night, while the reed can still grow |
| An offer | In each octave, the length in reach whose dry note is nearest to the interval in cents, and the shorter on a tie. It has to be pure, which is within 14¢ once rounded |
| Joints | The green stem's length / (100 + bore / 2), so drying doesn't change them |
| Dryness, from 0 to 100 | (age − 28) × 100 / 14, from 28 days old to 42 |
| Shrinking, in thousandths | (60 − thickness / 2) × dryness / 100. That's 6% in the end for the thinnest wall, and 1% for the thickest. A length or a hole's height is then its green one × (1000 − shrinking) / 1000 |
| A trimmed reed's green stem | ((its new length + 1) × 1000 − 1) / (1000 − shrinking), which is the longest that dries to that length |
| A stem's threshold | 14 + length / 60 + thickness / 7 + bore / 14 − dryness / 25 |
| A hole's threshold | Its stem's + 18 |
| Shelter, in percent | A taller reed straight upwind gives 45 + its lead in length / 6, but at most 75, and then 6 less for each plot between them. Only the best shelter counts |
| The wind that reaches a reed | The wind × (100 − shelter) / 100 |
| Gusts | Up to a quarter of the wind either way, to the nearest whole number, and never past the strongest wind, which is 150 |
| Beetles | One tries a stem on 50 − thickness × 2 / 5 nights in 1000, at 30 to 85% of its green length. A hole has to be at least 120 up, and 40 from the tip and from any other hole |

## What was decided where the brief is silent

- Days pass only when you ask, and never while the page is closed.
- Days drift only while their tab can be seen. While it's behind another or minimized, its switch
  stays on and its sound goes on. When it's seen again, the next day comes a full three seconds
  later, and no missed days are made up.
- A stem is an open pipe, whose pitch is 343 m/s over twice its length, with a small correction for
  its bore.
- The dew alone makes a reed grow, so only a pinch holds a young reed's note.
- A reed is in seed from its 14th day, and stops growing at its 21st. From its 28th to its 42nd it
  dries and shrinks, even if it was pinched, and its note rises. Then it stands until it's cut.
- A living stem can get three beetle holes. Wax silences one, and peels off again.
- Each open hole has its own row in "The eight chords", numbered as its wax switch is. Its note and
  winds are its own, its length is its height now, and the rest is its stem's. A waxed hole has
  none.
- The tin holds twelve seeds, and wild seed never runs out.
- The chord is worked out ten times a second in a gusting wind. A tone that has ended fades for
  under half a second, so as not to click. The only other sound is the unpitched rush of the air.
- If another tab has put something else in a plot while you're asked whether to clear it, the plot
  is left alone. A reed with the same name and seed counts as the same reed. A garden has no
  identity, so if another tab starts over and grows that reed's twin in its plot, a yes cuts the
  twin.
- Throwing a seed away asks first, and sowing one doesn't. A yes takes that seed even if another tab
  has moved it up the tin. If it has gone, nothing is taken, and the page says so. Seeds have no
  identity, so one with the same origin and genes, in the same row or above, counts as the same
  seed.
- A forecast's interval is over the reed that will be the deepest on that day.
- An offer's nearness is judged in whole cents, as purity is. So 13.2¢ sharp ties with 12.8¢ flat,
  and the shorter length is offered. No two lengths could ever tie otherwise.
- An interval is counted upward, octaves aside, as everywhere on the page. So the fork's fifths are
  all Es, even those below it, and a reed's own note is one of its octaves.
- What to tune to and the interval stay chosen from one reed to the next, until a reload. Where that
  reed can't be tuned to, the fork stands in.
- If the ready reeds' lines need more than about five rows, they scroll. On a tablet they stay at
  the top of the screen with the day buttons, so a second tap can't land on the reed's controls. On
  a wide, short phone the picture slides up if it would leave no room for **Pinch the tip**.
- If several things stand in a trim's way, the sentence gives the first of these: the reed's length,
  a hole, a pinched reed's joints.
- If another tab has just changed or replaced the reed, and this one doesn't show that yet, a press
  trims nothing, since it might not give the note that was shown.
- A garden keeps no record of what was trimmed off. So once a reed that was never pinched is dry,
  its panel no longer says at how many joints it finished growing, only how many it has.
- If the saved garden can't be read, days stop drifting, so that only a press replaces it. If that
  press is a trim, the warning leaves a gap until a plot is next chosen, so that nothing moves.
- A garden that an earlier version of the page saved carries on. That version doesn't see what's
  done to it afterward.
- A link holds the reeds as they were when it was copied. It can't be tended, and never replaces the
  visitor's own garden. It has no checksum, so a mistyped one may show a different garden.

## The code

| In site/src | |
|-|-|
| rules/ | Reeds, their tuning, the garden, its chores, the wind and the chord, as plain values with their claims |
| sound/ | The synthesizer, and how a wall becomes a timbre |
| state/ | The saved garden, the weather, the speakers and the shortcuts |
| views/ | The picture and the panels, each beside its styles and its page tests |

It uses Stet's look, icons, dialog, toasts, tabs, tooltips, shortcuts and data_table. It leaves out
extra/undo, because a pinch has to be permanent, and combobox, because an aim's two lists are short
enough for a plain select.
