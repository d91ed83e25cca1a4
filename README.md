# Loops That Snap Tight

A pegboard in a web page. Draw a loose loop among the pegs, and it snaps taut like a rubber band,
remembering which way it went round each one. The more it's stretched, the warmer it glows.

It's written in Stet, whose pages are experimental, and has been tried only in Chromium.

## How to use it

- **Draw** from any bare spot, and let go. Numbers count the line's turns round each peg.
- **Drag a peg** to stretch and catch the bands. **Tap** a peg to pull it out, or a bare spot to add one.
- **Repeat** copies the next loop by rotation, and does the same for whatever you do to a peg. **Fill**
  gives it a color. Pick a band in the list to see its windings, or to change either of those.
- **Surprise me** draws a design to play with, and **New board** sets out other pegs.
- The design is kept in your browser. You can undo, copy a link, save an SVG, and turn on sound.
- With a keyboard, tab to the board. The arrows move, and Space presses or lets go.

## The rules, and what's proved

A peg is a solid disc, and a band is a closed line whose corners are whole numbers, so the geometry
is exact. The proofs are about that line, which is the middle of the band that's drawn. They cover
calls that return. That tightening and dragging always finish is only tested.

**A band never passes through a peg.** It's proved that no board has any point of a band inside a
peg, even partway through tightening or a drag, and that no two pegs overlap. That holds because it's
checked on every call that changes them. A new band, a new peg or a step of a drag that fails the check
is refused, and tightening that fails it panics. That ordinary use never fails it is only tested.

**Tightening keeps the number of times that a band winds round each peg.** It's proved that
tightening, each step of a dragged peg, and adding a peg keep the winding of every band round every
peg that was there. So a band that winds round a peg is never tightened away. A corner may only be
added or dropped if the triangle that it sweeps has no peg's center in it, which is checked on every
call. The windings that are listed for the page to show are proved to be those same numbers.

**A band lets go of a peg only when it no longer bends around it.** It's proved that a step of
tightening leaves a corner alone if the band bends around a peg there, and moves no other corner, and
that when tightening stops, the band bends around a peg at every corner. The one function that drops a
corner also checks this on every call. The definition of "bends around" is only tested.

These are only tested, the first three on generated boards:

- A band keeps its whole route among the pegs, which says more than its windings do. It never grows as
  it tightens, and comes to the same shape however it's tightened. That this is the shortest shape is
  a known theorem, which isn't proved here.
- A peg that retraces its steps leaves the bands as they were.
- Copies and twins stay symmetric, the line in hand and a quivering band stay out of the pegs, and a
  design reads back from its link.
- All that the page draws and says, and its gestures, Undo and saving. The sound is run, but no test
  hears it.

## Choices that the brief left open

- "The same windings" means the same route. A loop can be caught though its winding round every peg
  is zero, as a real band can, and the shortest band with just the same numbers would have to cross a peg.
- All bands are the same size at rest, so warmth follows length. Bands pass over each other freely.
- Each rotated copy is a real band. If the pegs aren't symmetric, the copies catch differently.
- A dragged peg slides round other pegs. If they hem it in, it waits for you to lead it out. A new
  peg nudges a band aside.
- A board holds 150 pegs and 72 bands, counting copies. A very long stroke is closed for you, and a peg
  stops if it would wind the bands more than about 500 turns in all. The page says so each time.
- Opening a link doesn't replace your saved design until you change something. Tabs share one design,
  and a change in one clears the others' Undo.

It uses Stet's look, icons, menus, dialog, toasts, tooltips, shortcuts and undo. It leaves out
extra/zoomable, since that pans by dragging, and here a drag draws a loop or moves a peg.

## The code

    stet run --watch    # serves it, and needs Node 22.15 or later
    stet prove          # proves the claims
    stet test           # runs the tests, some of them in Chromium
    stet release        # writes the site to site/dist

| In site/src | What it has |
|-|-|
| rules/ | Exact geometry, bands and the board, with their claims. Start at band.stet and tighten.stet |
| design/ | Plain functions on top of those: symmetry, dragging, layouts, color and the saved format |
| state/ | The page's vars: the board and its history, the gesture in hand, saving and sound |
| views/ | The board's picture and the controls |
