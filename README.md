# Seesaws That Sort Marbles

A puzzle for tidy minds. Up to eight numbered marbles roll down parallel lanes, and you bridge the
lanes with seesaws, each of which sends the heavier of its two marbles to the right. Build a board
that sorts every order. In the last eight of the seventeen levels, any one seesaw may stick.

- **Build.** Drag between two pegs in a row, or tap both. Tap a seesaw to take it down, or drag it to
  another row with a mouse. Tap a row's number to insert a row. The arrow keys and Enter work too.
- **Press Go.** The game hunts for an order that defeats your board, and rolls it in slow motion.
  Those marbles stay on the board while you mend it, so you see what each change does to them.
  A stuck seesaw stays stuck wherever you move it.
- **Whittle.** There's a star for passing, one for few seesaws, and one for few rows.

It's written in Stet, whose pages are experimental, and it has been tried only in Chromium.

    stet run --watch                   # serves the page, and prints its address
    stet prove --thorough
    stet test --thorough --scripts     # needs Node 22.15 or later, and Chromium

## The rules, and what's proved

These are proved for every board that can be built. The files are in site/src.

| Rule | Where |
|-|-|
| No lane touches two seesaws in the same row. | board.stet |
| A seesaw that isn't stuck sends the heavier marble right, and no marble is lost or doubled. | marbles.stet |
| A board passes only if it sorts every pattern of light and heavy marbles, of which there are at most 256. In a hunt with jams, it must do so with no seesaw stuck, and with each one stuck. | hunt.stet |
| A board that passes sorts any marbles at all, whatever they weigh, even with ties. | hunt.stet, patterns.stet |
| If a board doesn't pass, the hunt gives an order of the numbered marbles that really comes out unsorted. So does each pattern that it marks as failing. A jam that it blames is one of the board's own seesaws, in a hunt with jams. | hunt.stet |
| The landing that's worked out for a replay is the one that the rules give. | descent.stet |
| No two seesaws on a board have the same id, which is checked each time that one is hung. When a roll is carried to a changed board, the seesaw with the stuck one's id is stuck, and no other is. | board.stet, hunt.stet |
| Inserting a row or tidying never changes how any marbles come out, with or without a jam. | rearrange.stet |
| A board earns a score only by passing, with jams if its level has them. Saving a seesaw or a row, at no cost in the other, always gains points. | score.stet |

## What's only tested

- All that the page draws and says: that it hands the hunt the board on the screen, rolls the order
  that was found, moves each marble along its true route, and drops a verdict when the board changes.
- That every level can be passed at par, the exact points and stars, and the limits on reach.
- That a seesaw keeps its id, and so its jam, through a drag, Restore, Undo and Redo, and that a new
  seesaw never gets the id of one that's gone. jams.tests plays random sessions against a model.
- Which rows Tidy and an inserted row put the seesaws in. Also Undo, dragging, the keys, saving, and
  two tabs.
- The choice of notes. Nobody has listened to them.

Nothing here shows that par is the best possible. The par boards are well-known sorting networks,
or, on levels with jams or short planks, the best that a computer search found.

## Choices that the brief left open

- A stuck seesaw lets both of its marbles roll straight past.
- A jam belongs to its seesaw, wherever that's moved, and never passes to another. If the seesaw is
  taken down, nothing is stuck. If Undo or Redo brings it back before another roll is chosen, it's
  stuck again.
- Restore leaves a seesaw up, stuck or not, if the best board has one in just that place. It takes
  down the others, and hangs new ones in the places that are left.
- A seesaw touches only the lanes at its ends. Seesaws that overlap in a row are drawn one below
  another, inside that row's stripe.
- A board ends at its lowest seesaw, so empty rows above that count. It may have up to 20 rows.
- Par scores 1,000. Each seesaw over or under par is worth 10 points, and each row 20. A level's best
  board is the one with the most stars, and then the most points.
- Every level is open from the start, and a peek at its par board costs nothing.
- The browser keeps each level's current board and its best. Scores aren't saved: the best boards are
  hunted again on each visit. If two tabs have the same level open, each takes up the other's changes
  and forgets its own Undo steps.
- Sound is off until it's turned on.

## Stet's parts

The page uses the starter's look, icons, dialog, tooltips, shortcuts and extra/undo. It leaves these:

- extra/sortable reorders lists, and a seesaw is dropped on a row that may refuse it.
- extra/zoomable and extra/gestures pan by dragging, which here draws a seesaw.
- extra/data_table is for rows of records, and the pattern tiles are one picture.
- list_keys moves along one axis, and the board has two.
- toasts would show a refusal in a corner, over Go on a phone, so it's shown by the board.
- tabs would hide one of the two groups of levels, which fit in one dialog.
