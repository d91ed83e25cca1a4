# Reviews

Bugs 1 to 6 below have been mended, and Undo now puts Repeat back. The owner has settled the other questions:
the page stays as it is, and README.md gives each of those limits.

## 2027-01-08, after Guides (c5775dd)

Places are in the board's units, with y downward. Both bugs were seen in the built page, in Chromium.

### Bugs

**1. A line that's drawn quickly past the rim goes on the wrong side of pegs.**

- *Input:* On the opening design, press Clear and choose no repeat. Press at (-1900,-2350), move straight to
  (-1900,-3100), (1900,-3100) and (1900,-2350), with one pointer move for each, and let go.
- *Right answer:* a band of "3 pegs, 17 cm", round (0,-2700) and its two neighbors. The pointer went round
  all three, with 400 units to spare above the top one. SPEC.md says that a band remembers exactly which way
  the loop went round each peg, and the same path gives that band if each side is made in two moves or more.
- *What it did:* there's no band, and the page says "That loop wasn't caught on any peg."
- It can also give a wrong band with no warning. On the same pegs, (0,-3000), (3000,-3000), (3000,3000),
  (-3000,3000), (-3000,-3000) goes round the whole outer ring. It reads "12 pegs, 81 cm" with one move a
  side, and "24 pegs, 87 cm" with two.
- It takes one long move that ends off the round board, as in a flick. On a phone 390 pixels wide, 140 pixels
  were enough: with one peg at (0,-2880), a finger through (-1200,-2400), (-1200,-3050), (1200,-3050) and
  (1200,-2400) caught nothing.

**2. A double click on a picture in Earlier designs changes the design that it brings back.**

- *Input:* In a fresh browser at 1280 by 800, take off band 1 and press Surprise me, three times over. Open
  Earlier designs, and double-click the middle of the third picture, which has 61 pegs and 12 bands. The
  clicks were 120 ms apart.
- *Right answer:* those 61 pegs and 12 bands. README.md says "Pick one to have it back", and the ticket for
  the list said "exactly as it was, as one change". Nobody who double-clicks a picture means to tap the board.
- *What it did:* the list closed, and the second click tapped the board behind it. The design came back with
  67 pegs, with no notice, and a reload still showed 67. Other pictures that lie over the board did the same,
  or brought up "There's no room for a peg there."
- The list still has the original, and Undo takes the tap back. But picking another design then puts the
  spoiled one in the list too, where it uses up one of the 20 places.

### For the owner to decide

These look deliberate, or README.md allows them, but they could hurt someone.

- **Should Remove, in Earlier designs, have a way back?** One click on the × of a picture deletes that design
  at once, and Undo doesn't restore it.
- **Should Surprise me or New board go ahead when storage is full?** README.md says that the design then
  isn't kept, and only Undo brings it back. So a reload, or a change in another tab, can lose it for good. I
  only read this one.
- **Should the limit on turns cover Repeat and drawing too?** README.md warns only that a hand-made link can
  be very slow, but the page makes such designs itself. On Rings, I wound one band to the limit with four
  figures of eight of its peg, picked it, and chose Repeat 12. That saved 366 KB, of the 5 MB or so that the
  design and the list share. A reload then took 4 s, pulling a peg 7 s, and a short drag 5 to 10 s. After six
  of the longest scribbles at Repeat 12, the page held back a peg that I dragged into them.
- **How hard should a peg try to reach its mark?** On one crowded board at Repeat 5, a peg was 137 units from
  a free mark, behind a gap that was just too narrow, and didn't go the long way round. The page said so. On
  the Rings, Honeycomb and Squares boards, all of 45,709 drags whose marks had room reached them.

### What else I tried, and found nothing wrong in

- 8,000 generated sessions of 30 to 50 taps, loops, pulls, drags, lifts and changes of Repeat. They had
  crowded pegs, pegs in line, the rim, Guides on and off, and changes while bands were still shrinking. None
  panicked, jammed or made a design that couldn't be read back. In the 4,800 that kept one Repeat, nothing
  went lopsided, apart from the six pegs on the smallest circle that README.md describes.
- 1,865 random steps in Chromium by mouse and keys, with Escape, Undo and Redo in mid-gesture, and reloads.
  None gave an error, and each reload showed the same pegs and rows.
- Two tabs, a link opened and changed in one of them, Undo of that, and Back to a page that another tab had
  changed meanwhile. No design was lost.
- Letting go outside the board, shortcuts after a button has gone or been disabled, double clicks on Remove
  and Take off, a phone's screen, and the saved SVG opened by itself.

I didn't listen to the sound, or try another browser.

## 2027-01-08, a second look at the same code (d32f917)

The two bugs above are still open. I looked where that review didn't: fingers, sideways phones, a page that's
busy, storage that fails, and sound. All of this was seen in the built page, in Chromium.

### Bugs

**3. A drag straight out over the rim counts as a tap, and pulls pegs out.**

- *Input:* On a phone 390 pixels wide, on the opening design, drag the top peg up to the rim, where it stops
  at (0,-2900). Put a finger on it again, drag straight up to (0,-4500), which is 94 pixels, and let go.
- *Right answer:* 61 pegs, as before. README.md says that a drag moves a peg, and a tap pulls it out.
- *What it did:* the peg and its five twins were pulled out, with no notice. That left 55 pegs, and band 1
  went from 60 cm to 53. Undo has them only until a reload.
- The second drag alone does the same to the untouched opening design, whose top peg is 12 pixels from the
  finger. So does a mouse at 1280 by 800, from (0,-2980) to (0,-3350), on a peg at the rim. With No pegs and
  Guides on, a finger's swipe from (0,2950) to (0,4500) adds six pegs.
- The drag has to start near the rim and head straight out. One that was 2° off pulled the pegs, and one that
  was 5° off moved them.

**4. A double click on Close, in Help or Earlier designs, taps the board.** This widens bug 2.

- *Input:* In a fresh browser at 1280 by 800, open Help, and double-click Close, with 120 ms between clicks.
- *Right answer:* the opening design's 61 pegs. Reading Help shouldn't change a design.
- *What it did:* there were 67 pegs, with no notice. Close in an empty Earlier designs did the same.

**5. On a very heavy design, a double click counts as two taps.**

- *Input:* At 1280 by 800, choose Repeat 12, and then New board and Rings. Draw six lines, each through 45
  points that are 2400 from the center and 137° apart, clockwise. The first starts 8° from straight up, and
  each of the others 30° further on. Choose Reshape, pick band 1, and double-click (40,-2050), with 200 ms
  between clicks.
- *Right answer:* one lift, to "29 pegs, 698 cm", as one click gives. README.md says that in Reshape "a double
  click counts as one tap".
- *What it did:* in four tries of five it made two lifts, to "29 pegs, 694 cm", which took two Undos. In Draw,
  two double clicks of ten on that peg left 61 pegs, where a tap leaves 49.
- It depends on the machine's speed. Here it didn't happen with only three such lines, or at 120 ms.

**6. Copies that look the same are counted differently, and answer the same tap differently.**

- *Input:* Choose New board, Rings and Repeat 12, and draw the box from (-300,-2900) to (300,-400). It goes
  round three pegs in a line. Then, in Reshape, pick the band and tap a copy's middle peg, 2050 from the center.
- *Right answer:* one count for all twelve, and the same result whichever copy is tapped. The pegs repeat 12
  times, and README.md says that "copies stay symmetric at every repeat".
- *What it did:* the row read "2–3 pegs, 22 cm", as it does for copies that differ. A tap on any of the four
  copies that are upright or level lifted nothing. One on any of the other eight lifted the bands, to "3 pegs,
  23 cm". An untouched surprise read "4–5 pegs" too. This is the least of the bugs.

### For the owner to decide

- **Should Repeat keep the copy that was touched?** I hooked just one of six copies onto a peg that had no
  twins, which picked it, and then chose no repeat. That copy went, and the first one stayed, without the hook.
  README.md allows it, but the page says "Repeat and Fill now change this band". Undo brings it back.
- **Should Undo put Repeat back too?** On the opening design, choose New board and Squares, and then Undo. The
  six-pointed star is back, but Repeat stays at 4, with no warning under it. A tap on a tip then pulls four
  pegs, and the star is lopsided.
- **Should the board fit a small phone that's held sideways?** At 667 by 375 it's 616 pixels high, so it's
  never all in view, and Undo and the other buttons are below it. A swipe on it draws, and doesn't scroll. At
  844 by 390 it fits.
- **Should a finger be able to stop a peg that's finishing its path?** With 72 bands, 3 s of scribbling with a
  peg kept the board and its buttons waiting for 15 s more. README.md's way out is Escape, which a phone lacks.
- **Should a link outlast a reload until it's changed?** Opening one takes the design out of the address at
  once. So a reload shows one's own design, and a bookmark that's made then doesn't have the shared one.
- **The question above about full storage is a real loss.** I took off a band, filled the storage, and chose
  No pegs. The page warned me, and after a reload the design was neither on the board nor in the list.

### What else I tried, and found nothing wrong in

- 1,171 random gestures by finger, at a phone's and a tablet's size, with Guides and Repeat changing. After
  each, separate code read the saved design and tried the proved rules on it. Every band was taut and outside
  every peg. Drags, taps and pulls kept the windings, a lift changed just one winding of a band, by one, and a
  new band wound as the finger had.
- Leading twins round the center where they crowd each other, at five Repeats and two paces.
- Double clicks, double taps and a held Enter on Remove, a held Enter on Take off, Undo's key while the list
  is open, and a click on the board to close New board's menu.
- Storage that's blocked, which the page reports, and copying a link over plain HTTP and then opening it.
- Sound starts notes when it's on, and none when it's off. I didn't listen to it, or try another browser.
