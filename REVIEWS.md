# Reviews

## 2027-01-09, at ec13008

One bug, which is rare but can't be undone. Everything was tried on the released site in Chromium.

### Bug: "Trim 1 cm" slides under a pointer that's resting on "Trim 1 mm"

**Input.** A window 1280 × 900, and a garden whose deepest reed is Comfrey 2, the 54th to sprout.

1. From the first garden, press "Next week" four times. Choose Pipit, and press "Trim 1 mm" 13
   times. If a beetle's hole stops that, start over.
2. To save growing 44 more reeds, change Bittern's `number` to 53 and `next_number` to 60 in the
   saved garden, and reload. Choose Pipit. It's 22.0 cm, and "16¢ below the harmonic eleventh".
3. Rest the mouse on "Trim 1 mm", 22 px below the top of that 32 px button. Click, wait half a
   second, and click again without moving the mouse.

**Right answer.** Two 1 mm trims, to 21.8 cm and F♯5 +6¢, which is a pure harmonic eleventh.
README.md says that you can trim again and again, and a trim has no question and no undo. So going
on clicking in one place mustn't turn into a cut that's ten times as long.

**What it did.** The first click gave 21.9 cm, and both buttons jumped up by 20 px. The second
landed on "Trim 1 cm", and left Pipit at **20.9 cm and G5 −26¢**, 68¢ past the interval for good.

**How far it goes.** From 20.9 cm the same happened with clicks 0.2, 0.4 and 0.7 s apart. I saw it
only where a trim takes a reed out of "…¢ below" or "…¢ above the harmonic eleventh". At this width,
Wigeon 2 and Sundew 2 lay the panel out as Comfrey 2 does, and no other of the 11th to 60th names.
On a phone 320 px wide the buttons jump over Bittern too, but my taps still hit "Trim 1 mm".

### For the owner to decide

README.md names each of these gaps. I tried them, and each could hurt a gardener.

- **Two windows can undo each other's changes, with no warning.** With days drifting in one window
  and a bed of 80 notes, 3 of 1,200 trims in the other were lost. Presses in the two collided when
  they were under 5 ms apart in the first garden, and up to about 50 ms apart in that bed.
- **An unreadable garden is replaced without a yes.** I cut 20 characters off the saved text. The
  warning showed, and then one press of W saved the first garden in its place. The old text was
  still in storage, but the page can't bring it back.
- **A pinched reed can't always be trimmed into tune.** The trim ticket's limits allow a fourth 1 cm
  off Alder, but the page refuses to take a joint. This is README.md's open question.
- **A yes can cut a reed's twin.** With "Cut down Alder?" open in one tab, I started over in another
  and trimmed the new Alder. The yes cut that one.
- **A mistyped link can show a wrong garden, with no warning.** Of 711 links with one character
  changed, 20 showed a different table of reeds, and 672 were called damaged.
- **With storage full, play goes on unsaved.** The page says so, and a reload loses those changes.

### Tried, and found right

- 1,350 random steps over 398 days, against a separate model of README.md's figures. It checked
  chords, the table, tomorrow's forecast, offers, growth, waiting, and 1,002 trims.
- Links to those gardens, a site in a subfolder, and 183 links that were cut short or added to.
- A tab that came back by the Back button, or was thawed, after another had changed the garden. A
  browser that was killed two seconds after a trim, and one that was closed at once.
- A tab of the page from before aims, built with today's toolchain. It passed days over an aim, but
  said that it couldn't save, and the aim was kept.
- Typing in the aim's lists and in dialogs, sorting 80 rows by each column, and 20 aims at once.

I didn't listen to the sound, or try any other browser.

## 2027-01-09, a second review, at 9cc8073

One bug, on the narrowest phones. It does the same harm as the one above, but no press sets it off.
I looked where that review didn't, on the released site in Chromium, with emulated touch screens.

### Bug: a gust slides "Trim 1 cm" under a finger that's tapping "Trim 1 mm"

**Input.** The first garden, on a touch screen 320 × 568, with **Gusts** on as it is at first.

1. Choose Bittern, which is 126.3 cm. Set the wind to 4.5 m/s, and scroll to the trim buttons.
2. While Bittern is "Singing", put a finger on "Trim 1 mm", 36 px below the top of that 44 px
   button. Tap that same place ten times, a second apart.

**Right answer.** Ten 1 mm trims, to 125.3 cm and C♯3 −31¢, which is what the same taps give with
gusts off. README.md says that you can trim again and again, and a trim has no question and no undo.
So the wind mustn't decide how much is cut.

**What it did.** Both buttons jumped up by 18 px whenever Bittern fell "Silent", and back when it
sang. Three taps landed on "Trim 1 cm", and left it at **122.6 cm and C♯3 +6¢**, 37¢ too high for
good. A second run gave the same. Bittern is the deepest reed, so every "Over Bittern" moves with it.

**How far it goes.** It takes a wind that gusts across the reed's threshold. At the first 5.5 m/s
Bittern was trimmed rightly, and so it was by taps in the middle of the button. Alder's buttons jump
too. At 330 and 335 px they jump between 5.5 and 11 m/s instead. The wind didn't move them at any
width that I tried from 340 to 1920 px.

### For the owner to decide

- **On a phone or an upright tablet, "Sorrel is ready to pinch." still shows no way to pinch.** It
  chooses Sorrel and opens Tend, as the ticket asks, but nothing scrolls. From the top of the page,
  "Pinch the tip" was about 550 px below a 390 × 664 screen, and 230 px below a 768 × 950 one.
- **A failed download is blamed on the browser.** When the server answered 503 for the sound's
  script, Listen said "This browser won't make sound here." Pressing it again later worked.
- **With a Russian keyboard layout, the E key didn't turn the wind.** Caps Lock is no trouble.

### Tried, and found right

- **The sound's samples.** Four reeds, with the longest, the shortest and extreme walls, were in
  tune at 8, 44.1 and 96 kHz. A narrow, fully flared stem's octave is about as loud as its note.
  Nothing clipped at 12 m/s, in sparse beds or one with 60 holes, and the highest peak was 0.79.
- Mute and Listen in quick turns, a slow sound script, Back while listening, and five minutes of
  drifting in a wandering wind with the sound on, in which memory stayed near 5 MB.
- Breeding in a full bed: each plot's partners, 156 seeds' genes and parents, and a full tin.
  Beetles' rates and heights, and the news, over 1,075 nights.
- Killing the browser three times running, and a clock that was put back a day. No saved change was
  lost. After a crash an older garden shows for about 0.2 s, and a scripted press then was dropped.
- Shortcuts after a dozen controls, Enter pressed three times on five, and a double click on "Drop
  the aim", which has "Soak" behind it. Tuning to a reed whose aim is dropped and set again.
- Taps on reeds' names and bare plots, links copied from index.html or with a query, Back to a page
  that wasn't cached, and storage that's blocked, which the page reports.

I measured the sound but didn't hear it, and tried no real phone or other browser.
