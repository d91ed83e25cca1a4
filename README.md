# Loops That Snap Tight

This page is a pegboard for making geometric designs. You draw a loose loop among the pegs, and it snaps
taut like a rubber band, remembering which way it went round each one. The more it's stretched, the
warmer it glows. You can repeat bands by rotation, fill them with color, and move pegs to reshape them.

It's written in Stet, whose pages are experimental, and has been tried only in Chromium.

## Make a first design

You need Stet, and Node 22.15 or later. Run this in the project's folder, and open http://127.0.0.1:8080.

    stet run --watch

A first visit opens on a star of three bands, each repeated six times.

1. Press **Clear** to take the bands off, and choose **1** under "Repeat by rotation".
2. Press on a bare spot, draw a loop round the top peg and the one straight below it, and let go. The loop
   snaps tight, and its row in the list reads "Band 1" and "2 pegs, 9 cm".
3. Click that row to pick the band, and choose **6**. The row now reads "Band 1 × 6" and "2 pegs, 9 cm".
4. Tap the top peg. It's pulled out, along with its five twins, and the row reads "1 peg, 2 cm".

Undo takes back each change, and Help explains the other gestures. [The rules](#the-rules) have the details.

## What's proved

A peg is a solid disc, and a band is a closed line whose corners are whole numbers, so the geometry is
exact. The proofs are about that line, which is the middle of the band that's drawn. They don't cover how
the page reads your gestures or shows the result, which is [only tested](#whats-only-tested).

- A band's *winding* round a peg is how many times it goes round, clockwise less counterclockwise.
- A band *keeps its route* if it gets from its old shape to its new one by moves that never touch a peg's
  center. It's *caught* if no such moves, of the band or the pegs, could get it off. Those moves are proved
  to keep every winding, so a band that winds round a peg is caught.
- A peg's *twins* are the pegs that stand where Repeat's rotations would take it.

**A band never passes through a peg.**

- No board has any point of a band inside a peg, even partway through tightening or a drag, and no two pegs overlap.
- Tightening, dragging and adding pegs, with or without twins, keep each band's route among the pegs that
  were there. So they keep its windings, and never set a caught band free. The windings that are listed for
  the page to show are those same numbers.
- After a drag, only the pegs in hand are anywhere new.
- A band winds round a new peg, and each twin, as it did round that spot. This leaves out a peg that's
  exactly on a band's middle (with Guides, within 0.3 mm of it), or on a corner of a band that's still shrinking.
- Pulling a peg takes out just it and its twins, and leaves the bands where they lie until they tighten.
- The page makes a band only by laying a loop or reading a design, and takes one off only for Take off, Clear
  or a change of Repeat. Pulling a peg and lifting a band are changes of their own, so a drag can't do either.

**As it tightens, a band lets go of a peg only when it no longer bends around it.** Tightening is a series
of slips, each of which moves one corner inward, where the band bends around no peg. A taut band stays
exactly as it is, and when tightening stops, every band bends around a peg at every corner. For a peg that
pushes a band, this rule is checked on every call.

**A new band winds as it was drawn.** Round every peg, even one that the line runs into, it winds as the
line through the recorded points does, closed by a straight line. A line that runs exactly over a peg's
center may go to either side. Each copy winds as that line does when it's turned, and a change of Repeat
keeps the first band's windings.

**A lift takes a band across exactly one peg, once.**

- A band in hand has no point inside a peg, keeps its route, and is taut everywhere but at the hand.
- A lifted band gets to its new shape by moves that touch no peg's center, and a single move over that peg
  alone. Its winding round that peg changes by one, and among the other pegs it keeps its route and windings.
- It ends taut, and keeps its place among the bands, its row, its fill and its Repeat.
- Only bands of the held one's row are ever in hand. Each is lifted over the twin that was found for it, and
  all the other bands and the pegs stay exactly as they were.

**With Guides, a peg that goes to its mark is exactly on it.**

- The mark that's chosen is one of the marks, and no other is nearer. At every Repeat that has a button, each
  twin's place is a mark too.
- If a tap's peg goes in by the guides, it and each twin are exactly on their marks. A twin is left out only
  if it has no room, and no other peg moves.
- When the page tries to move a dragged peg to its mark, either it and all its twins get exactly to theirs
  and no other peg moves, or the page shows a notice.

**Earlier designs holds on to what's put there.** A design goes to the front, the others keep their order,
and the list gains no duplicate and doesn't grow past 20. Only a 21st pushes one out, which is the oldest
that wasn't just brought back. Removing a design leaves all the others.

**Some of these rules hold because the code checks its own answer on every call.**

- It refuses a new peg, a step of a drag or a design that's read, if a band would be inside a peg or two pegs
  would overlap. It also refuses a lift, or a peg's move on to its mark, that would pass the limit on turns.
- It panics, which stops the change with an error, if a new band, tightening, a band in hand or a lift leaves a
  band inside a peg. It also panics if the last three sweep a corner over a peg's center, apart from a lift's
  one move over its own peg, or if a corner is dropped where the band bends around a peg.
- If an edge would cross a peg's center, it's tried in shorter pieces. In the end, a peg's push is refused, and
  steering a line round pegs panics.
- If new pegs that step onto their marks would change sides with a band that's clear of a mark, they're put
  straight on them.

## What's only tested

Everything else is only tested. Most tests of the geometry use generated boards.

- **The page.** Tests cover how it turns gestures into points and pegs for the proved rules, all that it draws
  and says, taps and double clicks, Undo and saving. The sound is run, but no test hears it.
- **What the proofs rest on.** Tests cover the arithmetic that turns a point about the center, which places
  every copy and twin, and compare "bends around" with a definition that uses angles. It's only tested that
  drawing, tightening, dragging, lifting and adding a peg finish, and that ordinary use fails no check above.
- **Routes.** Each band's route, and which bands fall off, agree with a separate model through tightening,
  drags, adding and pulling pegs, and whole sessions. A band keeps its whole route among new pegs too.
- **Tightening.** A band never grows as it tightens, comes to the same shape however it's tightened, and stays
  out of the pegs as it quivers.
- **Drawing.** The recorded points, and the way back to the start, pass each peg on the side that your pointer
  did, at any pace, on the board or off it. The line in hand stays out of the pegs, and a new band has its whole
  route. Spotting a line that runs exactly over a peg's center is only tested too.
- **Pegs.** New pegs go where you tapped. A dragged peg and its twins pass every other peg on the side that the
  pointer did, at any pace, wherever the path leaves room. They also do so where it runs into a peg that has room
  round it, or off the board. A peg that retraces its steps leaves the bands as they were.
- **Lifts.** The page finds the copies that lie alike, and the right peg for each. A band in hand passes each
  peg on the side that the hand did, at any pace. A lift leaves no twist, and gives the route that a separate
  model does. With that peg pulled out, the band has the very shape that it would have had.
- **Symmetry.** Copies stay symmetric at every Repeat, through lifts too, and so do twins, even when they're put
  down on a band. Copies that lie alike, among pegs that repeat, read the same and answer a tap the same.
- **Guides.** Tests cover where the marks are, ties, which mark a twin gets, and what a gesture does and says
  when it misses. Whenever you let go, the page tries for the mark and keeps the result, and pegs reach their
  marks when there's room and a way there.
- **Designs.** Whatever is made reads back when it's saved or shared. Random sessions are compared with a model
  of which designs are stored in Earlier designs, with their links, and of Repeat after Undo and Redo.

Two known theorems aren't proved here: that a taut band is the shortest on its route, and that some loops
with no windings are caught.

## The rules

SPEC.md is the owner's brief, and these rules settle what it leaves open.

### Bands

- "The same windings" in the brief means the same route. A loop can be caught though all its windings are zero,
  as a real band can, and the shortest band with just the same numbers would have to cross a peg.
- All bands are the same size at rest, so warmth follows length. Bands pass over each other freely, and one
  that's caught on nothing falls off.
- **Repeat** copies the next loop by rotation, and does to a peg's twins whatever you do to it. **Fill** colors
  the next loop. Pick a band in the list to see its windings, or to change its Repeat or Fill. A change of
  Repeat keeps its first copy, even if you touched or reshaped another.
- Each copy is a real band, so copies catch differently if the pegs aren't symmetric. A copy *lies as* another
  does if it's within 0.6 mm of that one turned, all the way round, and runs the same way.
- A peg counts in a band's row, and a tap can lift the band off it, only if the band turns there by 1° or more.
  You can still drag a band over a peg that it runs straight past.
- While all the pegs repeat, the first of the copies that lie alike is measured for them all, so they read the
  same and answer a tap the same. Otherwise each copy is measured by itself.

### Pointers and keys

- The switch under the title chooses **Draw** or **Reshape**. Each visit starts in Draw.
- A press that moves more than 5 pixels, or 8 for a finger, is never a tap, even if it leaves the board.
- A double click or double tap does what one click does, on the board, and on anything that its first click
  closes or takes away. Its second press comes within 0.4 s of the first one's release, by when they were made
  and not when the page heard them. On the board it's nearer than two pegs can stand, or within 16 pixels for a
  finger. Elsewhere it's within 10 pixels, or 32 for a finger. If it moves on, it's still a drag.
- With a keyboard, tab to the board. Space presses or lets go, and the arrows move by a sixtieth of the board,
  which reaches every peg and mark.

### Draw

- **Draw** from any bare spot, and let go. Numbers count the line's turns round each peg. It closes straight
  from where you let go, and wherever it's past the rim, it runs along the rim.
- **Tap** a peg to pull it out, or a bare spot to add one, which nudges any band aside. A new peg that has twins
  first moves a little, if it's so near a band's middle, another peg or the rim that rounding would treat them
  differently. With Guides it does so only for a band's middle, and then steps back onto its mark.
- **Drag a peg** to stretch and catch the bands. It follows the pointer's whole path, so on a busy board it can
  trail far behind. It slides round other pegs, and if they hem it in, it gets as near as it can to each later
  part of the path.
- A peg that's let go finishes its path. After wild scribbling on a full board, that can take a few times as
  long as the drag did. Until then the board and its buttons wait, the drag isn't saved, and Escape still takes
  it back. A finger has no way to stop it.

### Reshape

Here the board's gestures change bands, and leave the pegs alone.

- **Drag a band** from as far away as a peg can be touched, which also picks it. It follows your hand's whole
  path, taut. Of several in reach you get the picked one, or else the nearest, or else the latest, and hovering
  shows which.
- **Let go on a peg**, which lights up, to *lift* the band to that peg's other side with no twist. That hooks it
  on, or takes it off a peg that it bends round there. If the peg barely bent it, it then bends round the other
  side. Let go anywhere else, or press Escape, and it snaps back, which isn't a change.
- **Tap a band** to pick it, or a bare spot to unpick. The picked band's copies all stand out, and the numbers
  are for the one that you touched.
- **Tap a peg** that the picked band or a copy bends round to lift it off. Of several bends or turns there, it's
  the one nearest to your tap. If they tie, it's the latest copy's, and the last along it. That's judged as if
  you had tapped the peg's highest twin, so all its twins answer alike.
- Each copy that lies as the held one does moves with the hand, turned, and is lifted over its own twin of the
  peg, or snaps back if it has none. Any other copy stays as it is, and the page says how many weren't lifted.
  A lift is one change, with its copies, and the band keeps its row, number, fill and Repeat.

### Guides

The **Guides** switch, under the title, puts pegs exactly on regular places. It's off at the start of each visit,
and turning it on moves nothing and isn't a change.

- While it's on, Draw shows faint *marks*: the center, and where circles of radius 300, 600 and so on to 2700
  cross spokes. Those are in the board's units, of which 200 make a centimeter. The spokes are every 15° from
  straight up, or every 18° at Repeat 5. Marks are rounded to whole units, and aren't in a link, a saved SVG or
  a small picture.
- A tap on a bare spot adds a peg on the nearest mark, with each twin that there's room for. Of marks that tie,
  it's the one on the smaller circle, and then the first clockwise from straight up.
- A dragged peg lights the mark that's nearest to it. Once it's let go and has finished its path, it goes to that
  mark as if you had dragged it there, and its twins go to theirs. The whole drag is one change, or none if it
  leaves everything as it was.
- If another peg leaves no room on the mark, or a dragged peg or its twin can't get there, the gesture does just
  what it would with Guides off, and the page says so. No other mark is tried, and a peg may not go the long way
  round to a mark that's behind too narrow a gap.
- Twelve pegs don't fit on the smallest circle, so at Repeat 12 a tap there adds every other one, and a drag
  can't end there. Nor can a peg with twins be dragged onto the center.
- A hand-made link can set a Repeat of 7, 9, 10 or 11. Twins are then just turned, and may miss the spokes.

### Saving, links and Undo

- **Surprise me** draws a design to play with, and **New board** sets out other pegs. The toolbar can undo, copy
  a link, save an SVG and turn on sound.
- The design is kept in your browser. Tabs share one design, and a change in one clears the others' Undo.
- Opening a link doesn't replace your saved design until you change something, and undoing that change saves
  yours again. The link is taken out of the address, so until you change its design, a reload or a bookmark
  won't have it.
- A link that's cut short is refused. The earliest links don't give their size, so one of those can lose whole
  bands unnoticed.
- When Undo or Redo crosses Surprise me, New board, an earlier design that was brought back or an opened link,
  Repeat goes back to what it was when that design was last on the board. Any other Undo or Redo leaves Repeat
  alone, and choosing one with no band picked isn't a change.
- If the saved design or Earlier designs can't be read, the page says so, and the next save moves it to the
  storage key `design.unread` or `earlier.unread`.

### Earlier designs

- The list has the last 20 designs that you worked on and then replaced, by Surprise me, New board, changing a
  shared design or bringing another back. Undo and Redo never change it.
- A design is *worked on* once you've changed it, and undoing every change makes it untouched again. One that was
  brought back counts as worked on, and so does a save that doesn't say.
- Click a design to bring it back. It keeps its place in the list. If it's the oldest of 20, and another has to
  go in, the next oldest goes in its stead.
- Remove deletes a design at once, and there's no way back.
- If a design can't be stored there, it's still replaced, and the page says so. Only Undo brings it back, so a
  reload, or a change in another tab, loses it for good.

### Limits

The page says so whenever you meet one of the first three.

- A board holds 150 pegs and 72 bands, counting copies.
- A very long stroke is closed for you, and a band that's been led more than 5 m in one hold snaps back.
- The bands may be wound about 500 turns in all. A dragged peg leaves out any part of its path that would pass
  that limit, and heads straight for the next. A lift that would pass it is refused whole.
- That limit doesn't cover drawing or Repeat, so you can make a design that takes seconds to load or change. A
  link's length is unlimited too, and a hand-made one with thousands of turns can be very slow to show.
- A browser that can't report the moves between two events, as over plain HTTP, gives a coarser path when it's busy.
- The board doesn't fit a small phone that's held sideways, such as 667 by 375, and a swipe on it doesn't scroll.

## The code

    stet prove          # proves the claims
    stet test           # runs the tests, many of them in Chromium, which takes several minutes
    stet test --scripts # also runs the scripts in test/, which give Chromium real input
    stet release        # writes the site to site/dist

| In site/src | What it has | Where to start |
|-|-|-|
| rules/ | Exact geometry, bands and the board, with their claims | route.stet, band.stet, tighten.stet and lift.stet |
| design/ | Plain functions on top of those: symmetry, adding and dragging pegs, guides, reshaping, layouts, color and the saved format | twins.stet, adding.stet, drag.stet and handful.stet |
| state/ | The page's vars | hand.stet, which passes a gesture to draw.stet or reshape.stet. Those ask studio.stet for a change, and desk.stet keeps the board, its history and its Repeat |
| views/ | The board's picture and the controls | picture.stet |

A file's tests are beside it. The page tests of what a gesture does are in site/src, by subject: drawing,
tapping, dragging, reshaping, guides and earlier. Which device has the gesture is in state/hand.tests, and double
clicks are in state/clicks.tests. All the helpers that page tests share, such as `open_page`, are in gestures.tests.

The page uses Stet's look, icons, menus, dialog, toasts, tooltips, shortcuts and undo. It leaves out
extra/zoomable, since that pans by dragging, and here a drag draws a loop or moves a peg.
