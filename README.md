# Loops That Snap Tight

A pegboard in a web page. Draw a loose loop among the pegs, and it snaps taut like a rubber band,
remembering which way it went round each one. The more it's stretched, the warmer it glows.

It's written in Stet, whose pages are experimental, and has been tried only in Chromium.

## How to use it

The switch under the title chooses **Draw** or **Reshape**. Each visit starts in Draw.

- **Draw** from any bare spot, and let go. Numbers count the line's turns round each peg.
- **Drag a peg** to stretch and catch the bands. **Tap** a peg to pull it out, or a bare spot to add one.
- **Repeat** copies the next loop by rotation, and does the same for whatever you do to a peg. **Fill**
  gives it a color. Pick a band in the list to see its windings, or to change either of those.
- **Surprise me** draws a design to play with, and **New board** sets out other pegs.
- **Earlier designs** has the last 20 designs that you worked on and then replaced, by Surprise me, New
  board, changing a shared design or picking another from the list. Pick one to have it back.
- The design is kept in your browser. You can undo, copy a link, save an SVG, and turn on sound.
- With a keyboard, tab to the board. The arrows move, and Space presses or lets go.

In **Reshape**, the board's gestures change bands, and leave the pegs alone.

- **Drag a band** from on or near it, which also picks its row. It follows your hand's whole path, taut.
  Of several in reach you get the picked one, or else the nearest, or else the latest. Hovering shows which.
- **Let go on a peg**, which lights up, to lift the band over it with no twist. That hooks it on, or takes
  it off a peg that it bends round there. A band that's left caught on nothing falls off.
- Let go anywhere else, or press Escape, and it snaps back. That isn't a change.
- **Tap a band** to pick it, or a bare spot to unpick. **Tap a peg** that the picked band or a copy bends
  round to lift it off. Of several bends or turns there, it's the one nearest to your tap. If they tie,
  it's the latest copy's, and the last along it. That's judged as if you had tapped the peg's highest twin,
  so all its twins answer alike.
- **Copies** do the same, turned, each at its own twin of the peg. One that no longer lies as the held one
  does, or has no twin to go to, stays as it is, and the page says how many stayed.
- A lift is one change, with its copies, and the band keeps its row, number, fill and Repeat.

The **Guides** switch, under the title, puts a peg exactly on a regular place. It's off at the start of each
visit, and turning it on moves nothing and isn't a change.

- While it's on, Draw shows faint *marks*: the center, and where circles of radius 300, 600 and so on to
  2700 cross spokes. The spokes are every 15° from straight up, or every 18° at Repeat 5. Marks are rounded
  to whole units, and aren't in a link, a saved SVG or a small picture.
- **Drag a peg,** and the mark nearest to the peg lights up. Let go, and it ends on that mark, and its twins
  on theirs. The whole drag is one change.
- **Tap a bare spot** to add a peg on the nearest mark, with each twin that there's room for.
- If another peg leaves no room on that mark, or a dragged peg or its twin can't get there, the gesture does
  just what it would with Guides off, and the page says so. No other mark is tried.
- Of marks that tie, it's the one on the smaller circle, and then the first clockwise from straight up.

## The rules, and what's proved

A peg is a solid disc, and a band is a closed line whose corners are whole numbers, so the geometry
is exact. The proofs are about that line, which is the middle of the band that's drawn.

Three things are only tested, for all the rules below:

- How the page turns your gesture into points and pegs for a rule, and then shows and saves the answer.
- The arithmetic that turns a point about the center, which places every copy and twin.
- That drawing, tightening, dragging, lifting and adding a peg always finish.

A band's *winding* round a peg is how many times it goes round, clockwise less counterclockwise. Its
*route* says more: a band *keeps its route* if it gets from its old shape to its new one by moves that never
touch a peg's center. It's *caught* if no such moves, of the band or the pegs, could get it off. It's proved
that these moves keep every winding, and so that a band which winds round a peg is caught. That some
loops with no windings are caught too is a known theorem, which isn't proved here.

**A band never passes through a peg.** It's proved that:

- No board has any point of a band inside a peg, even partway through tightening or a drag, and no two
  pegs overlap.
- Tightening, dragging and adding pegs, with or without twins, keep each band's route among the pegs
  that were there. None of them sets a caught band free.
- After a drag, only the pegs in hand are anywhere new. That they went the way your hand did, and so
  caught the bands that you meant, is only tested.
- A band winds round a new peg, and each twin, as it did round the spot where that now stands. This leaves
  out a peg that's exactly on a band's middle (with Guides, within 0.3 mm of it), or on a corner of a band
  that's still shrinking. That the pegs go where you tapped is only tested.
- Pulling a peg takes out just it and its twins, and leaves the bands where they lie until they tighten.

The compiler also checks that the page makes a band only by laying a loop or reading a design, and takes one
off only for Take off, Clear or a change of Repeat. Pulling a peg and lifting a band are changes of their
own, so a drag can't quietly do either.

**A lift takes a band across exactly one peg, once.** Like Take off, it's the person's own act, and the
rules for tightening, dragging and adding pegs are unaffected. It's proved that:

- A band in hand has no point inside a peg, keeps its route, and is taut everywhere but at the hand.
- A lifted band gets from its old shape to its new one by moves that touch no peg's center, and a single
  move over that peg alone. Its winding round that peg changes by one. Among the other pegs it keeps its
  route and its windings, so with that peg pulled out it has the route that it would have had.
- It ends taut, and keeps its place among the bands, its row, its fill and its Repeat.
- Each band in hand is lifted over the twin that was found for it, and all the others and the pegs stay
  exactly as they were. Only bands of the held one's row are ever in hand.

Finding which copies still lie alike, and the right peg for each, is only tested. So is that a lift leaves
no twist.

**Tightening keeps the number of times that a band winds round each peg.** That's proved for each
pass of tightening, for the board at rest, for a whole drag, and for the pegs that were there when
more are added. So a caught band is never tightened away. The windings that are listed for the page to
show are proved to be those same numbers.

**Unless it's lifted, a band lets go of a peg only when it no longer bends around it.** It's proved that
any amount of tightening is a series of slips, each of which moves one corner inward, where the band
bends around no peg. A taut band stays exactly as it is, and when tightening stops, every band bends
around a peg at every corner. For a peg that pushes a band, this rule is checked on every call. The
definition of "bends around" is only tested, against one that uses angles.

**A band goes the way that it was drawn.** Only its windings are proved. Round every peg, even one that the
line runs into, a new band winds as the line through the recorded points does, closed by a straight line.
Each copy winds as that line does when it's turned, and a change of Repeat keeps the first band's windings.
A line that runs exactly over a peg's center may go to either side, and spotting that case is only tested.

That the recorded points pass each peg on the side that your pointer did, at any pace, on the board or off
it, is only tested. Past the rim they run along the rim. So does the way from where you let go straight back
to where you began.

**With Guides, a peg ends exactly on its mark, or the page says that it didn't.** It's proved that:

- The mark that's chosen is one of the marks, and no other is nearer. At every Repeat that has a button,
  each twin's place is a mark too. Where the marks are, which one a twin gets, and ties are only tested.
- If a tap's peg goes in by the guides, it's exactly on its mark, and so is each twin. A twin is left out
  only if it has no room, and no other peg moves.
- When the page tries to move a dragged peg to its mark, either it and all its twins get exactly to theirs
  and no other peg moves, or the page shows a notice.

It's only tested that the page makes that try whenever you let go, and keeps the result, and that pegs do
reach their marks when there's room and a way there. So are the notice for a tap, and that a gesture which
misses its mark does what it would with Guides off.

**Earlier designs holds on to what's put there.** It's proved that a design goes to the front of the
list, that the others keep their order, and that the list gains no duplicate and doesn't grow past 20. Only
a 21st pushes one out, which is the oldest that wasn't just picked. Removing a design leaves all the others.
That the page puts the right designs there, and stores them, is only tested.

Some of these rules hold because the code checks its own answer on every call, and then refuses the change
or panics, which stops it with an error. That ordinary use never fails one of these checks is only tested.

| What's checked | When | If it fails |
|-|-|-|
| No band is inside a peg, and no pegs overlap | A new peg, a step of a drag, or a design that's read | It's refused |
| No band is inside a peg | A new band, tightening, a band in hand, or a lift | It panics |
| A corner sweeps over no peg's center | A peg pushes a band | An edge is tried in shorter pieces, and in the end it's refused |
| A corner sweeps over no peg's center | Tightening, or a band in hand | It panics |
| A corner sweeps over that peg's center, and no other | A lift | It panics |
| The bands aren't wound past the limit on turns | A lift | It's refused |
| The bands aren't wound past the limit on turns | A peg goes on to its mark | It stays where it was let go |
| No band that's clear of a mark has changed sides | New pegs step onto their marks | They're put straight on them |
| The band doesn't bend around a peg there | A corner is dropped | It panics |
| An edge hasn't swung across a peg's center | A line is steered round pegs | It's tried in shorter pieces, and in the end panics |

These are only tested, all but the last four on generated boards:

- A dragged peg and its twins pass every other peg on the side that the pointer did, wherever the path
  leaves room, at any pace. They also do so where it runs into a peg that has room round it, or off the
  board.
- Each band's route, and which bands fall off, agree with a separate model through tightening, whole
  drags of a peg or of twins, adding and pulling pegs, and whole sessions.
- A new band has the whole route of the line that was shown, and not just the stroke's windings. A band
  likewise keeps its whole route among new pegs.
- A band never grows as it tightens, and comes to the same shape however it's tightened. That this is
  the shortest shape is a known theorem, which isn't proved here.
- A band in hand passes each peg on the side that the hand did, at any pace. A lift gives it the route
  that a separate model does, and with that peg pulled out it has the very shape that it would have had.
- A peg that retraces its steps leaves the bands as they were.
- Copies stay symmetric at every repeat, through lifts too. Twins stay symmetric, even when they're put
  down on a band.
- Copies that lie alike, among pegs that repeat, read the same and answer a tap the same.
- The line in hand and a quivering band stay out of the pegs.
- Whatever is made reads back when it's saved or shared, and a link that's cut short is refused. The
  earliest links don't give their size, so one of those can lose whole bands unnoticed.
- A worked-on design that's replaced is in Earlier designs, with the same link as it had, and no other is.
  Random sessions are compared with a model of that.
- Undo and Redo give each design the Repeat that it last had, in random sessions too.
- A press that moves away is never a tap, and a double click does what one click does, even on a busy page.
- All that the page draws and says, that its gestures call these rules with the right board and
  stroke, that letting go of a band on no peg changes nothing, and its Undo and saving. The sound is run,
  but no test hears it.

## Choices that the brief left open

- "The same windings" means the same route. A loop can be caught though its winding round every peg is
  zero, as a real band can, and the shortest band with just the same numbers would have to cross a peg.
- All bands are the same size at rest, so warmth follows length. Bands pass over each other freely.
- Each rotated copy is a real band. If the pegs aren't symmetric, the copies catch differently.
- Changing a picked band's Repeat keeps its first copy, even if another is the one that you touched or reshaped.
- A dragged peg follows the pointer's whole path, so on a busy board it can trail far behind. It slides
  round other pegs. If they hem it in, it gets as near as it can to each later part of the path. It also
  leaves out any part that would wind the bands too far, and heads straight for the next.
- A peg that's let go finishes its path. After wild scribbling on a full board, that can take a few times
  as long as the drag did. Until then the board and its buttons wait, the drag isn't saved, and Escape
  still takes it back. A finger has no way to stop it.
- A press that moves more than 5 pixels, or 8 for a finger, is never a tap, even if it leaves the board.
- A browser that can't report the moves between two events, as over plain HTTP, gives a coarser path when
  it's busy.
- The board doesn't fit a small phone that's held sideways, such as 667 by 375, and a swipe on it doesn't scroll.
- The keys move by a sixtieth of the board. That reaches every peg and mark, and they need no finer step.
- A double click or double tap does what one click does, on the board, and on anything that its first click
  closes or takes away. Its second press comes within 0.4 s of the first one's release, by when they were
  made and not when the page heard them. On the board it's nearer than two pegs can stand, or within 16
  pixels for a finger. Elsewhere it's within 10 pixels, or 32 for a finger. If it moves on, it's still a drag.
- In Reshape, a band is in reach from as far away as a peg is. The picked band's copies all stand out, and
  the numbers are for the one that you touched.
- A copy *lies as the held one does* if it's within 0.6 mm of that one turned, all the way round, and runs
  the same way. Every such copy moves with the hand, and one with no twin snaps back when you let go.
- **A peg counts in a band's row, and a tap lifts the band off it, only if the band turns there by 1° or more.**
  One that the band just touches as it runs straight past does neither, though you can drag the band over it.
- While all the pegs repeat, the first of the copies that lie alike is measured for them all, so they read
  the same and answer a tap the same, even right at that limit. Otherwise each copy is measured by itself.
- A lift takes a band to the peg's other side. If the peg barely bent it, it then bends round that side.
- A new peg nudges a band aside. One that has twins first moves a little, if it's so near a band's middle,
  another peg or the rim that rounding would treat them differently. With Guides it does so only for a
  band's middle, and then steps back onto its mark.
- With Guides, a peg that's let go finishes its path, and then goes to the mark nearest to where it is, as if
  you had dragged it there. If that leaves everything as it was before the drag, it isn't a change.
- A peg may not go the long way round to a free mark that's behind too narrow a gap. The page then says so.
- Twelve pegs don't fit on the smallest circle of marks, so at Repeat 12 a tap there adds every other one,
  and a drag can't end there. Nor can a peg with twins be dragged onto the center.
- A hand-made link can set a Repeat of 7, 9, 10 or 11. Twins are then just turned, and may miss the spokes.
- A board holds 150 pegs and 72 bands, counting copies. A very long stroke is closed for you, and a peg
  stops if it would wind the bands more than about 500 turns in all. The page says so each time.
- A lift that would pass that limit on turns is refused whole, and a band that's been led more than 5 m in
  one hold snaps back. The page says so for those too.
- That limit doesn't cover drawing or Repeat, so you can make a design that takes seconds to load or change.
- A link's length is unlimited. A hand-made one with thousands of turns can be very slow to show.
- Opening a link doesn't replace your saved design until you change something, and undoing that change
  saves yours again. Tabs share one design, and a change in one clears the others' Undo.
- Opening a link takes it out of the address, so until you change its design, a reload or a bookmark won't have it.
- A design is *worked on* once you've changed it, and undoing every change makes it untouched again. One
  that was picked from Earlier designs counts as worked on, and so does a save that doesn't say.
- When Undo or Redo crosses Surprise me, New board, a pick from Earlier designs or an opened link, Repeat goes
  back to what it was when that design was last on the board. Any other Undo or Redo leaves Repeat alone, and
  choosing one with no band picked isn't a change.
- Undo and Redo never change Earlier designs. A design that you pick keeps its place there. If it's the
  oldest of 20, and another has to go in, the next oldest goes in its stead.
- Remove, in Earlier designs, deletes a design at once, and there's no way back.
- If a design can't be stored there, it's still replaced, and the page says so. Only Undo brings it back, so a
  reload, or a change in another tab, loses it for good.
- If the saved design or the list can't be read, the page says so, and the next save moves it to the
  storage key `design.unread` or `earlier.unread`.

It uses Stet's look, icons, menus, dialog, toasts, tooltips, shortcuts and undo. It leaves out
extra/zoomable, since that pans by dragging, and here a drag draws a loop or moves a peg.

## The code

    stet run --watch    # serves it, and needs Node 22.15 or later
    stet prove          # proves the claims
    stet test           # runs the tests, some of them in Chromium
    stet test --scripts # also drags and double-clicks in a Chromium that's held up
    stet release        # writes the site to site/dist

| In site/src | What it has |
|-|-|
| rules/ | Exact geometry, bands and the board, with their claims. Start at route.stet, band.stet, tighten.stet and lift.stet |
| design/ | Plain functions on top of those: symmetry, dragging, guides, reshaping, layouts, color and the saved format |
| state/ | The page's vars: the board and its history, the gesture in hand, double clicks, saving, earlier designs and sound |
| views/ | The board's picture and the controls |
