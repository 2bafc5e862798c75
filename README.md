# A Garden of Singing Reeds

This is a web page where you breed and tend hollow reeds that sound in the wind. You grow each reed
to the note that you want, and over some weeks of the garden's time you build a chord that no piano
can play. The page synthesizes all of its sound, and keeps your garden in the browser.

## Start it

The page is written in Stet, whose pages are experimental and have been tried mostly in Chromium.
With Stet and Node 22.15 or later installed, run this in the project's folder, and then open
http://127.0.0.1:8080.

    stet run --watch

Press **Listen** to hear the first garden, and turn the wind on the compass to hear another chord.
The **?** button has a short guide and the keys.

## Grow one note

The first garden has one reed that's still growing, called Sorrel, and it's already chosen. These
steps tune it to Bittern, which is the deepest reed. If you've played before, first press **The
first garden** at the foot of the page, which replaces your own.

1. In Sorrel's panel, set **Tune it to** to "Bittern" and **Interval** to "major third". The page
   offers "E4 +31¢ in 5 days" and "E3 +50¢ in 10 days". The first is 31 hundredths of a semitone
   above a piano's E4.
2. Press **E4 +31¢ in 5 days**. From now on, Sorrel is watered for you.
3. Press **Next week**. It stops early, on Week 1, day 6, because Sorrel has reached its length.
4. Press **Sorrel is ready to pinch.** and then **Pinch the tip**, which stops its growth for good.
   It sounds flat for now, and its note will rise as it dries.
5. Press **Next week** five times.

Sorrel is now dry, and 49.8 cm long with 3 joints. Its note is E4 +31¢, which the panel calls a
"pure major third, 5:4" over Bittern.

From here, you can choose a bare plot to sow it, or choose a reed to water it by hand, cross it with
a neighbor or trim it once it's dry. The share button copies a link at which a friend can hear your
garden and take a seed home. [The rules](#the-rules) below have the details.

## What is proved and what is only tested

### Proved, for every garden and every wind

The proofs are about the garden and its chord. That the page shows them rightly, and that each
button asks for what it says, is only tested.

- **Every tone in the chord comes from one living or dried stem,** and has the pitch of that stem or
  of an open hole in it. No stem or hole sounds twice. A pitch is what the figures below give for
  that length and bore, so a longer pipe is lower, and a hole's note is above its stem's.
- **A stem sounds when the wind that reaches it passes its threshold, and only then.** So does each
  open hole, whose threshold is higher. A waxed hole is silent, and so is still air. The thresholds'
  values are only tested.
- **A chord becomes one note for each tone, at that tone's pitch, and no other.** The synthesizer
  gives each note that it's sent one voice, tells every other voice to fade, and never starts or
  retunes one by itself. Loudness, timbre and the samples are only tested.
- **Pinching a plot stops the growing reed in it, and permanently fixes its joints.** It never grows
  again, no trim takes a joint off it, and no other plot changes. How many joints a length has is
  only tested.
- **A hole never closes, or moves along its stem,** though it sinks as the stem dries. Only you put
  wax on or take it off. A night adds at most one hole to a reed, and none to one that's already
  dry.
- **No reed has two holes under 40 mm apart on its green stem,** waxed or not, whether it was grown,
  saved or linked. That such a link or saved garden gets a warning, and that every grown garden
  opens, is only tested.
- **Tall plants shelter short ones.** A reed gets less than the whole wind just when a taller one
  stands straight upwind, and then gets what the figures give.
- **A night lengthens every growing reed by what it drinks,** and no other. More sips make it
  longer, up to its full length. At what age it stops growing is only tested.
- **No night carries an aimed reed past its aim.** It gets there in just the days that were offered,
  and if it stops there, it dries to exactly the note that was offered. Watering it by hand does
  nothing. Any length in reach can be aimed at, and no other. Which of them are offered, and that
  they're pure, is only tested.
- **No night passes while a reed is ready.**
- **An aim never pinches a reed.** Setting or dropping one leaves that reed's soil empty, and
  changes no reed's length or note, and no other plot. While a reed stands, its aim changes only if
  you set or drop one or pinch it, or it stops growing at that aim.
- **A stem doesn't shrink until it's past 28 days old, and has shrunk by 1 to 6% at 42.** Drying
  never lowers its note. Just how much a given wall shrinks, and how far its holes sink, is only
  tested.
- **A trim shortens only the dry reed that it's asked of, by exactly 1 mm or 1 cm, to exactly the
  note that was offered,** which is higher. The reed then counts as the longest green stem that
  dries to that length, and never grows.
- **A trim is refused only for a reason that's true,** or because another tab has just changed the
  reed. A refused trim changes nothing. No trim reaches a hole, but that it stops a full 40 mm above
  each is only tested.
- **A trim changes no hole's height, note or wax, and no wall, other plot, seed or date.** Nothing
  but a night or a trim changes a standing reed's length or note.
- **Walls are inherited.** Breeding gives a seed just when both parents are in seed, they're
  neighbors or the same reed, and the tin has room. Each of its genes is between theirs, give or
  take 8 in 100, and it sprouts with that wall. That seedlings vary is only tested.
- **Watering, waxing, sowing and clearing change just the one plot.** Sowing a saved seed, or
  throwing it away, takes just that seed from the tin. No reed is pinched unless you pinch it.
- **The page removes no reed or sown seed without a yes** in a dialog, either to starting over or to
  clearing that plot. A plot is cleared only if it still holds the seed that was asked about, or a
  reed with the same name and seed. [Storage can still lose them.](#saving)
- **A seed leaves the tin only by being sown, or after a yes** to throwing that seed away or to
  starting over. If two seeds have the same genes and origin, which of them is taken is only tested.

### Where the proofs stop

- Those about the saved garden rest on Stet's experimental model of a page, and on its dialog and
  storage. They also trust `tend` and `clear` in site/src/state/tending.stet, which are one line
  each, not to put another garden in the saved one's place. Page tests compare what's saved after
  each control, in every plot.
- They don't cover the browser's storage, which can lose a change or a whole garden in the ways that
  are listed under [Saving](#saving).
- They say what a change does if it finishes. Only working out the chord is also proved never to
  stop with an error.

### Only tested

- **That you hear the chord.** A `tested claim` in site/src/state/speaker.stet compares the notes to
  be played with the chord after each step of a page test. Other tests measure the synthesizer's
  samples for pitch, overtones, stray tones, flutter, silence and clipping, and test/hear.mjs
  listens to the built page in Chromium. They can't say whether it's beautiful, and nobody has yet
  judged it by ear.
- **What Listen says when there's no sound.** test/soundless.mjs breaks the download, the browser
  and the address in turn.
- **The figures that aren't proved above.** Thresholds, joints and shrinking have tables that were
  worked out by hand, and a plain model of the figures checks the chords of crowded beds at every
  speed.
- **That each control asks for the right change, in the plot that's chosen,** and when days pass or
  drift.
- **Which aims are offered, and what a reed can be tuned to.** A plain search checks the offers for
  reeds of any shape, length and age.
- **That the sound, the picture, the table and new offers follow a trim.** A plain search also
  checks whole runs of trims, on reeds of any shape, down to where they're refused.
- **All that the page shows:** the picture, the piano, the forecasts and the table. test/phone.mjs
  measures reeds' names and the piano's labels, which are at least 11 px on a phone 390 px wide.
- **That no trim and no wind moves a control.** test/controls_stay_still.mjs presses again and again
  in one place. test/controls_stay_still_for_any_reed.mjs draws reeds, names, fonts, screens and
  scroll positions, and also looks for words that are cut off or overlap. Both use Chromium, with
  text at its usual size.
- **What a ready reed's line does.** test/pinch_in_view.mjs presses it by finger, mouse and key, and
  test/pinch_in_view_on_any_screen.mjs draws screens from 320 px each way.
- **That a wind's column in "The eight chords" has just the notes that sound** in that steady wind,
  with every reed heard. A page test compares each column with the chord, in beds of up to 80 notes.
- **That the garden outlasts a crash.** test/crash.mjs kills Chromium a few seconds after a pinch.
- Gusts, where and how often beetles bore, the news, saving, two tabs at once, and links are only
  tested too. test/refused_copy.mjs has the browser refuse to copy a link.

## The rules

SPEC.md is a short brief, so most of these were decided here.

### A reed's life

- A stem is an open pipe, whose pitch is 343 m/s over twice its length, with a small correction for
  its bore.
- The dew alone makes a reed grow, so only a pinch holds a young reed's note.
- A reed is in seed from its 14th day, and stops growing at its 21st. From its 28th to its 42nd it
  dries and shrinks, even if it was pinched, and its note rises. Then it stands until it's cut.
- A living stem can get three beetle holes. Wax silences one, and peels off again.

### Days

- Days pass only when you ask, and never while the page is closed.
- **Waiting.** An aimed reed that has its length and is still growing is ready. The pinch is yours
  to make, so no day passes while any reed is ready, and **Next week** stops on that morning.
- **Drifting.** **Let days drift** passes a day every three seconds. It pauses with its switch on
  while a reed is ready, or while its tab is behind another or minimized, where the sound goes on.
  After a pause the next day comes a full three seconds later, and no missed days are made up.

### Aiming a reed

An aim is the note that a growing reed will have once it's dry. An aimed reed sounds flat until it
dries, since drying shrinks the stem and raises its note.

- **Choosing.** Under **Tend**, choose an interval and what to tune it to: the tuning fork (440 Hz),
  or another reed that has stopped growing or has an aim, which counts at its dry note or its aim.
  Both stay chosen from one reed to the next, until a reload. Where that reed can't be tuned to, the
  fork stands in.
- **Offers.** The page offers that interval in each octave in which the reed can make it pure,
  highest first. Pressing an offer replaces any earlier aim, and empties the soil. The aim is that
  fixed note, whatever becomes of the reed that it was tuned to.
- **Intervals.** An interval is counted upward, octaves aside, as everywhere on the page. So the
  fork's fifths are all Es, even those below it, and a reed's own note is one of its octaves. An
  offer's nearness is judged in whole cents, as purity is. So 13.2¢ sharp ties with 12.8¢ flat, and
  the shorter length is offered. No two lengths could ever tie otherwise.
- **Growing.** An aimed reed is watered for you, and can't be watered by hand. The picture puts a
  target beside it, and a hand once it's ready.
- **A ready reed's line.** A line beside the day buttons names each ready reed, and the lines scroll
  if they need more than about five rows. Pressing one chooses the reed, opens **Tend** and brings
  all of **Pinch the tip** into view, with nothing covering it. Nothing scrolls if that's already in
  full view, or when a reed becomes ready. The line changes nothing in the garden, even pressed
  twice. On a tablet the lines stay at the top of the screen with the day buttons, so a second tap
  can't land on the reed's controls. On a wide, short phone the picture slides up if it would leave
  no room for **Pinch the tip**.
- **Ending.** An aim ends when you pinch the reed, even early, drop the aim or cut the reed down. It
  also ends if the reed stops growing by itself at its aim, and then no day waits.

### Trimming a reed

Under **Tend**, a dry reed has **Trim 1 mm** and **Trim 1 cm**, each beside the note that it would
give. A trim only raises a note, and can't be undone.

- **A press** takes exactly that much off the length shown, at once, with no question and no key.
  You can trim again and again, even while the days wait for a ready reed.
- **Afterward** the reed counts as the longest green stem that would have dried to its new length,
  and all the figures below follow from that. It stays dry and never grows. Its holes keep their
  heights, notes and wax, and aims that were tuned to it stay as they are.
- **Limits.** That green stem has to be at least 160 mm, and end at least 40 mm above each hole,
  waxed or not. A pinched reed also has to keep all its joints, so one that ends just above a joint
  can be trimmed only a little, or not at all. A trim that can't be made is never made in part. Its
  button is off, and a sentence beside it gives the first of these that's in the way: the length, a
  hole, the joints.
- **A reed that was never pinched** can lose joints, and a garden keeps no record of what was
  trimmed off. So once it's dry, its panel says how many joints it has, and not at how many it
  finished growing.
- **The buttons stay where they are.** No trim moves either of them on the screen, and no change in
  the wind moves any control in the chosen reed's panel, for any reed and name, from 320 px wide up.

### Seeds

- The tin holds twelve seeds, and wild seed never runs out.
- Throwing a seed away asks first, and sowing one doesn't.

### What you hear and see

- Sound needs Web Audio, and an https address or localhost. If it has those but its script doesn't
  load, the page says so, and **Listen** tries again.
- The chord is worked out ten times a second in a gusting wind. A tone that has ended fades for
  under half a second, so as not to click. The only other sound is the unpitched rush of the air.
- A forecast counts an aimed reed's water, and takes it that aimed reeds are pinched on time. Its
  interval is over the reed that will be the deepest on that day.
- Each open hole has its own row in "The eight chords", numbered as its wax switch is. Its note and
  winds are its own, its length is its height now, and the rest is its stem's. A waxed hole has
  none.
- The letter shortcuts need a Latin keyboard layout.

### Links

- A link holds the reeds as they were when it was copied, with their trims but without their aims. A
  visitor can't tend, aim or trim them, and a link never replaces the visitor's own garden.
- A link to a reed with two holes under 40 mm apart is called damaged. A link has no checksum, so a
  mistyped one may show a different garden.

### Saving

- The garden is saved in the browser, with its aims and trims. If storage is full, or the browser is
  killed in the instant after a change, that change can be lost, even a pinch. The page tells you if
  it's full.
- **An unreadable garden.** If the saved garden can't be read, as when a reed has two holes under
  40 mm apart, the page warns you and days stop drifting. The next press that changes the garden
  replaces it, with no question. If that press is a trim, the warning leaves a gap until a plot is
  next chosen, so that nothing moves. The old text stays in the browser's storage, but the page has
  no way to bring it back.
- **Earlier versions.** A garden that an earlier version of the page saved carries on, and that
  version doesn't see what's done to it afterward. Reload any tab that's still running a version
  without aims. It doesn't wait for a ready reed, and may fail to save, or drop every aim when it
  does.

### Two tabs or windows

- If two windows save at once, one can undo the other's change with no warning, even a pinch or a
  trim. "At once" is within about 5 ms in the first garden, and up to about 50 ms in a crowded one.
  With days drifting in a second window, a crowded bed lost one change in 400. So let days drift
  only in the window that you're tending.
- If another tab has put something else in a plot while you're asked whether to clear it, the plot
  is left alone. A reed with the same name and seed counts as the same reed. A garden has no
  identity, so if another tab starts over and grows that reed's twin in its plot, a yes cuts the
  twin.
- A yes to throwing a seed away takes that seed even if another tab has moved it up the tin. If it
  has gone, nothing is taken, and the page says so. Seeds have no identity, so one with the same
  origin and genes, in the same row or above, counts as the same seed.
- If another tab has just changed or replaced a reed, and this one doesn't show that yet, a press
  trims nothing, since it might not give the note that was shown.

## The figures

The brief gives none, so these are the rules that the tests hold the code to. Lengths are in
millimeters, winds in tenths of a meter a second, and genes run from 0 to 100. Each division rounds
down, and is done where it's written.

| | |
|-|-|
| Bore's width | 8 + bore / 5 |
| Pitch, in thousandths of a hertz | 343,000,000 / (2 × (length + width × 3 / 5)). For a hole, the length is its height |
| Growth | A sprout is 160 long. Each sip adds length / 64, up to 1400 |
| Water | The soil holds 24 sips. A growing reed drinks up to 8 a night, and gets one more from the dew |
| An aimed reed's water | 9 sips a night with the dew, or just those that it still needs |
| In reach of an aim | Today's length, and the length after each further sip, at 9 a night, while the reed can still grow |
| An offer | In each octave, the length in reach whose dry note is nearest to the interval in cents, and the shorter on a tie. It has to be pure, which is within 14¢ once rounded |
| Joints | The green stem's length / (100 + bore / 2), so drying doesn't change them |
| Dryness, from 0 to 100 | (age − 28) × 100 / 14, from 28 days old to 42 |
| Shrinking, in thousandths | (60 − thickness / 2) × dryness / 100. That's 6% in the end for the thinnest wall, and 1% for the thickest. A length or a hole's height is then its green one × (1000 − shrinking) / 1000 |
| A trimmed reed's green stem | ((its new length + 1) × 1000 − 1) / (1000 − shrinking), which is the longest that dries to that length |
| A stem's threshold | 14 + length / 60 + thickness / 7 + bore / 14 − dryness / 25 |
| A hole's threshold | Its stem's + 18 |
| Shelter, in percent | A taller reed straight upwind gives 45 + its lead in length / 6, but at most 75, and then 6 less for each plot between them. Only the best shelter counts |
| The wind that reaches a reed | The wind × (100 − shelter) / 100 |
| Gusts | Up to a quarter of the wind either way, to the nearest whole number, and never past the strongest wind, which is 150 |
| Beetles | One tries a stem on 50 − thickness × 2 / 5 nights in 1000, at 30 to 85% of its green length. A hole has to be at least 120 up, and 40 from the tip and from any other hole |

## The code

    stet prove --thorough               # proves the claims
    stet test --thorough --scripts      # runs every test, and needs Chromium
    stet release                        # writes the site to site/dist

| Where | What's there |
|-|-|
| site/src/app.stet | The page's frame, and the claims about what needs a yes |
| site/src/rules/ | Reeds, their tuning, the garden, its chores, the wind and the chord, as plain values with their claims |
| site/src/rules/reed/ | The parts of reed.stet, one each for growth, drying, aims, holes and trims |
| site/src/sound/ | The synthesizer, and how a wall becomes a timbre |
| site/src/state/ | The saved garden, the weather, the speakers and the shortcuts |
| site/src/views/ | The picture and the panels, each beside its styles and its page tests |
| site/src/helpers.tests | What page tests share, such as reading the reed's panel |
| site/src/rules/samples.tests | Reeds and gardens for any test to start from |
| test/ | Scripts that drive the built page in Chromium, with what they share in test/support/ |

It uses Stet's look, icons, dialog, toasts, tabs, tooltips, shortcuts and data_table. It leaves out
extra/undo, because a pinch has to be permanent, and combobox, because an aim's two lists are short
enough for a plain select.
