# Reviews

## 2027-01-08, after Guides (c5775dd)

Places are in the board's units, with y downward. Both bugs were seen in the built page, in Chromium.

### Bugs

**1. A line that's drawn quickly past the rim goes on the wrong side of pegs.**

- *Input:* On the opening design, press Clear and choose no repeat. Press at (-1900,-2350), move straight to
  (-1900,-3100), (1900,-3100) and (1900,-2350), with one pointer move for each, and let go.
- *Right answer:* a band of "3 pegs, 17 cm", round (0,-2700) and its two neighbors. The pointer went round
  all three, with 400 units to spare above the top one. SPEC.md says that a band remembers exactly which way
  the loop went round each peg, and the same path gives that band if each side is made in two moves or more.
- *What it did:* there's no band, and the page says "That loop wasn't caught on any peg."
- It can also give a wrong band with no warning. On the same pegs, (0,-3000), (3000,-3000), (3000,3000),
  (-3000,3000), (-3000,-3000) goes round the whole outer ring. It reads "12 pegs, 81 cm" with one move a
  side, and "24 pegs, 87 cm" with two.
- It takes one long move that ends off the round board, as in a flick. On a phone 390 pixels wide, 140 pixels
  were enough: with one peg at (0,-2880), a finger through (-1200,-2400), (-1200,-3050), (1200,-3050) and
  (1200,-2400) caught nothing.

**2. A double click on a picture in Earlier designs changes the design that it brings back.**

- *Input:* In a fresh browser at 1280 by 800, take off band 1 and press Surprise me, three times over. Open
  Earlier designs, and double-click the middle of the third picture, which has 61 pegs and 12 bands. The
  clicks were 120 ms apart.
- *Right answer:* those 61 pegs and 12 bands. README.md says "Pick one to have it back", and the ticket for
  the list said "exactly as it was, as one change". Nobody who double-clicks a picture means to tap the board.
- *What it did:* the list closed, and the second click tapped the board behind it. The design came back with
  67 pegs, with no notice, and a reload still showed 67. Other pictures that lie over the board did the same,
  or brought up "There's no room for a peg there."
- The list still has the original, and Undo takes the tap back. But picking another design then puts the
  spoiled one in the list too, where it uses up one of the 20 places.

### For the owner to decide

These look deliberate, or README.md allows them, but they could hurt someone.

- **Should Remove, in Earlier designs, have a way back?** One click on the × of a picture deletes that design
  at once, and Undo doesn't restore it.
- **Should Surprise me or New board go ahead when storage is full?** README.md says that the design then
  isn't kept, and only Undo brings it back. So a reload, or a change in another tab, can lose it for good. I
  only read this one.
- **Should the limit on turns cover Repeat and drawing too?** README.md warns only that a hand-made link can
  be very slow, but the page makes such designs itself. On Rings, I wound one band to the limit with four
  figures of eight of its peg, picked it, and chose Repeat 12. That saved 366 KB, of the 5 MB or so that the
  design and the list share. A reload then took 4 s, pulling a peg 7 s, and a short drag 5 to 10 s. After six
  of the longest scribbles at Repeat 12, the page held back a peg that I dragged into them.
- **How hard should a peg try to reach its mark?** On one crowded board at Repeat 5, a peg was 137 units from
  a free mark, behind a gap that was just too narrow, and didn't go the long way round. The page said so. On
  the Rings, Honeycomb and Squares boards, all of 45,709 drags whose marks had room reached them.

### What else I tried, and found nothing wrong in

- 8,000 generated sessions of 30 to 50 taps, loops, pulls, drags, lifts and changes of Repeat. They had
  crowded pegs, pegs in line, the rim, Guides on and off, and changes while bands were still shrinking. None
  panicked, jammed or made a design that couldn't be read back. In the 4,800 that kept one Repeat, nothing
  went lopsided, apart from the six pegs on the smallest circle that README.md describes.
- 1,865 random steps in Chromium by mouse and keys, with Escape, Undo and Redo in mid-gesture, and reloads.
  None gave an error, and each reload showed the same pegs and rows.
- Two tabs, a link opened and changed in one of them, Undo of that, and Back to a page that another tab had
  changed meanwhile. No design was lost.
- Letting go outside the board, shortcuts after a button has gone or been disabled, double clicks on Remove
  and Take off, a phone's screen, and the saved SVG opened by itself.

I didn't listen to the sound, or try another browser.
