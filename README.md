# Seesaws That Sort Marbles

A puzzle for tidy minds. Up to eight numbered marbles roll down parallel lanes, and you bridge the
lanes with seesaws, each of which sends the heavier of its two marbles to the right. Build a board
that sorts every order. In the last eight of the seventeen levels, any one seesaw may stick.

- **Build.** Drag between two pegs in a row, or tap both. Tap a seesaw to take it down, or drag it to
  another row. A finger holds it first, until it lights up. Tap a row's number to insert a row. The
  arrow keys and Enter work too, and Shift with the up or down arrow moves a seesaw to the next row
  that has room for it.
- **Press Go.** The game hunts for an order that defeats your board, and rolls it in slow motion.
  Those marbles stay on the board while you mend it, so you see what each change does to them.
  A stuck seesaw stays stuck wherever you move it.
- **Whittle.** There's a star for passing, one for making par in seesaws, and one for par in rows.
- **Inspect.** This switch, or the key I, shows what each row and each seesaw is worth, without Go.

It's written in Stet, whose pages are experimental, and it has been tried only in Chromium.

    stet run --watch                   # serves the page, and prints its address
    stet prove --thorough
    stet test --thorough --scripts     # needs Node 22.15 or later, and Chromium

## Inspect

It's off at each visit, and stays as set from level to level. Switching it changes no board, verdict,
roll or Undo step, and stars still need Go. What it shows is always about the board as it stands,
whatever is stuck in the current roll.

- **Counts.** At the top, and after each row down to the lowest seesaw, it counts the different
  patterns of light and heavy marbles that can come out. A level with jams has a second count, of
  those that can with nothing stuck or with any one seesaw stuck. The bottom count, or the second
  one there, meets its goal of the lanes plus one just when Go would pass the board.
- **Previews.** Once a peg is chosen, each peg that it can be joined to shows the bottom counts that
  the board would have with that seesaw.
- **Marks.** A seesaw gets the first of these that fits, and a summary counts each kind. Taking down
  one that's idle or spare never makes a passing board fail.
  - *Idle:* it never swaps its marbles, even, on a level with jams, when another sticks.
  - *Spare:* the board passes, and would without this one.
  - *Weak,* on a level with jams: so many patterns come out sorted with nothing stuck, and unsorted
    with this one stuck. Picking the mark rolls them in turn, in the tiles' order, with it stuck.
- **Prune.** This button in the summary, or the key P, takes down every idle seesaw, and goes on until
  none is idle or spare. The others stay where they are, and so do empty rows. It's one change to the
  board, so one Undo brings them all back, with any jam. It says how many came down, until the board
  changes, another level is opened or Inspect is switched off. With nothing marked idle or spare, it
  does nothing.

## The rules, and what's proved

These rules are proved for every board that can be built, in the files of site/src that are named.
The proofs cover what the game works out. That the page draws those answers, that each button and key
asks for the right one, and that boards are saved, are only tested. Stet's pages are experimental, and
the proofs trust Stet to run the code as it's written.

A *pattern* has a light or a heavy marble in each lane. A *jam* is one seesaw that's stuck.

| Go and its verdict | Where |
|-|-|
| A working seesaw sends the heavier marble right, and no marble is lost or doubled. | marbles.stet |
| A board passes only if it sorts every pattern, of which there are at most 256. On a level with jams, it must do so with nothing stuck, and with each seesaw stuck in turn. | hunt.stet, attempt.stet |
| A board that passes sorts any marbles at all, whatever they weigh, even with ties. | hunt.stet, patterns.stet |
| If a board doesn't pass, Go finds an order of the numbered marbles that really comes out unsorted. So does each pattern that it marks as failing. | hunt.stet |
| Go blames a jam only on a level with jams, and only on one of the board's own seesaws. | hunt.stet, attempt.stet |
| A verdict is always about the open level's board as it stands. Changing the board drops it, and a level opens without one. | attempt.stet |

| Rolling | Where |
|-|-|
| A roll starts with the marbles that it's given. In each row, every working seesaw sends its heavier marble right, and the other marbles go straight on. They land as they do in Go's hunt. | descent.stet |
| A marble's route has no gaps, and agrees with the roll at every row. It changes lanes exactly where it meets a working seesaw that has the heavier marble on the left. | descent.stet |
| No two marbles enter a row, or land, in the same lane. | descent.stet |
| A marble counts as astray exactly when it lands where another weight belongs. | descent.stet |

| Building | Where |
|-|-|
| No lane touches two seesaws in the same row. | board.stet |
| Hanging a seesaw adds just that one, and taking one down removes just that one. | board.stet |
| Moving a seesaw changes only its row. It's refused exactly when another seesaw has one of its lanes in that row. | rearrange.stet |
| Inserting a row moves the seesaws from there on down by one. It's refused exactly when the board has 20 rows. | rearrange.stet |
| Tidy only slides seesaws up, until none can rise any more. | rearrange.stet |
| Neither Tidy nor an inserted row changes how any marbles come out, with or without a jam. | rearrange.stet |
| Restore makes the board match the one that it's given, and leaves up each seesaw that's already in the right place. That it's given the best board is only tested. | rearrange.stet |
| A jam stays with its own seesaw for as long as that's up, through a move, Restore or any other change, and never passes to another. The game tells seesaws apart by an id, and no two on a board share one. That a new seesaw never gets the id of a stuck one that was taken down is only tested. | board.stet, hunt.stet, attempt.stet, rearrange.stet |

| Scores | Where |
|-|-|
| A board gets a score exactly when Go passes it. | score.stet, attempt.stet |
| Its seesaws and rows are counted against its own level's par board. Par scores 1,000, and each seesaw over or under is worth 10 points, and each row 20. Reading the par board is only tested. | score.stet, attempt.stet |
| A pass has one star, a second for making par in seesaws or in rows, and a third for both. | score.stet |
| The better of two scores has more stars, or as many stars and more points. | score.stet |
| Using fewer seesaws or fewer rows, and no more of the other, always gives more points and a better score. | score.stet |

| Inspect and Prune | Where |
|-|-|
| There's a count for the top, and for each row down to the lowest seesaw. It's the number of different patterns that can come out there. Only levels with jams have a second count, which allows for any one jam. | census.stet |
| The bottom count, or with jams the second one there, meets its goal exactly when Go would pass the board. | census.stet |
| A seesaw has a preview exactly when it's in reach and has room. The preview is the bottom counts with that seesaw added. | census.stet |
| Each seesaw gets the first mark that fits it, or none. | marks.stet |
| An idle seesaw never swaps its marbles, whatever they weigh, and on a level with jams, whichever seesaw sticks. | marks.stet |
| A passing board still passes with any one idle or spare seesaw taken down. | marks.stet |
| A weak mark counts the patterns that come out sorted with nothing stuck, and unsorted with its seesaw stuck. It always has one of them to roll. Which comes next is only tested. | marks.stet |
| Prune takes down every seesaw that was idle, and leaves none that's idle or spare. It never hangs or moves one, and does nothing if none was idle or spare. | pruning.stet |
| After Prune, a passing board still passes, though it may have lost a seesaw that had no mark, and may not be the smallest that would do. A failing board still fails, and has lost only its idle seesaws. | pruning.stet |
| Prune can't go on forever. How long it takes was only measured. | pruning.stet |

Go's hunt, working out a roll and its routes, a move, Tidy, Restore and inserting a row are also
proved never to stop with an error, given the conditions below and enough memory. For the other steps,
what's proved is that any answer they give is right.

## What's checked as the game runs

The proofs take these for granted, and each is checked on every call. If a bug broke one, the game
would stop that step with an error.

- The board being built has its level's lanes, and no seesaw that's too long for the level.
- A seesaw that's hung or previewed has an id that isn't on the board, and Restore's new ids are
  above those on the board.
- A seesaw that's moved is on the board.
- A roll has one marble for each lane, and a route starts in one of those lanes.

## What's only tested

- That the page shows the level, the board, the verdict and the score that the game holds, and rolls
  the order that was found. audit.tests reads the board off the page, and works out what the verdict,
  the tiles, the score and the landing should be. It runs after each random click or key in
  app.tests, and after each step of the sessions below.
- That each button and drag makes the change that it should, and that Undo and Redo bring back the
  same seesaws, and so the same jam. jams.tests plays random sessions against a model, on three,
  four, six and eight lanes.
- That Inspect is given the board as it stands and its level's jams, that each count, preview and
  mark is drawn in its own place, and the summary. audit.tests works those out too, and jams.tests
  plays random sessions with Inspect on, going round weak marks' patterns.
- That the Prune button and P put the pruned board on the bench as one change, so that one Undo brings
  it all back with its jam, and what Prune says and for how long. inspector.tests has those cases,
  and jams.tests prunes in its random sessions. Which of several spares comes down is only tested too.
- That Inspect's figures cover nothing on a phone, in touch.tests, and the words that a screen reader
  is given. Nobody has tried a real screen reader.
- That a finger's move leaves the same board, jam and landing as a mouse's. Both end in the same
  proved move, and touch.tests compares them over random drags. It also tries swipes, interruptions
  and scrolling at the edges, with Chromium's simulated touches. Nobody has tried a real phone.
- That scrolling takes no seesaw down. hands.tests scrolls by the wheel and the keys during random
  presses, and under a finger. presses.tests taps twice from random heights, and at the limits.
- That a new seesaw never gets the id of a stuck one that was taken down, and with it the jam. New ids
  come from a counter, which is proved to be above every id on the board, and not to go back when the
  board changes. It starts over only on opening a level or taking up another tab's change, and both
  end the roll.
- Saving, reloading, two tabs, and that each level keeps its best board. visits.tests plays random
  sessions in two tabs against a model, and progress.tests makes every kind of change in a tab that
  has missed another's save.
- That the warning shows just while something is unsaved, and that a reload loses nothing when it
  doesn't. shortage.tests plays two tabs against a model while storage fills and empties, and
  saving.tests checks that the warning covers nothing, in four sizes of window.
- That damage to one level's saved board costs no other level anything. damage.tests puts each kind
  of JSON value in its place.
- Reading and writing a board's notation, which is how the par boards and the saved boards are kept,
  and that every level can be passed at par.
- That each marble is drawn along its route, the layout, and when the page follows the marbles.
  landing.tests rolls boards of every length in four sizes of window, and looks where they land.
- That the keys reach every control, move a seesaw to each row that has room, and keep the focus in
  sight. cursor.tests tries four sizes of window.
- That the pieces, the figures and the tiles can be seen and told apart in high contrast, light and
  dark. test/high-contrast.mjs compares pixels in Chromium's imitation of that mode. Nobody has tried
  the real one.
- The choice of notes. Nobody has listened to them.

Inspect's speed was measured by hand. With 80 seesaws, its counts and marks take about 20 ms in
Chromium, so they're worked out with each change and drawn in the same frame. So was Prune's. On
the slowest board that a search found, which is in pruning.tests, it takes about 0.2 seconds from
press to picture, and 0.9 with Chromium slowed four times.

Nothing here shows that par is the best possible. The par boards are well-known sorting networks,
or, on levels with jams or short planks, the best that a computer search found.

## Choices that the brief left open

- A stuck seesaw lets both of its marbles roll straight past.
- A jam belongs to its seesaw, wherever that's moved, and never passes to another. If the seesaw is
  taken down, nothing is stuck. If Undo or Redo brings it back before another roll is chosen, it's
  stuck again.
- Restore leaves a seesaw up, with its jam, if the best board has one in just that place. It takes
  down the others, and hangs new ones in the places that are left.
- Undo ends on leaving a level or reloading. A board that's been cleared or replaced by Restore is
  then gone, unless it was the best.
- A seesaw touches only the lanes at its ends. Seesaws that overlap in a row are drawn one below
  another, inside that row's stripe.
- A board ends at its lowest seesaw, so empty rows above that count. It may have up to 20 rows.
- Par scores 1,000. Each seesaw over or under par is worth 10 points, and each row 20. A level's best
  board is the one with the most stars, and then the most points. So the figure beside "Best" can go
  down when a star is won.
- Every level is open from the start, and a peek at its par board costs nothing.
- The browser keeps each level's current board and its best. Scores aren't saved: the best boards are
  hunted again on each visit. If two tabs have the same level open, each takes up the other's changes
  and forgets its own Undo steps. A change that's made before that news arrives is dropped, and the
  page says so.
- A browser that's killed may lose its last minute of saves.
- Whatever can't be saved waits in its tab, and is saved at the next change to any board, or the next
  pass. Meanwhile there's a warning under the verdict. On a phone that's under the board, and "Not
  saved" shows beside Go. It shows too if all that's unsaved is which level is open.
- An unsaved board gives way to a different one that another tab has saved on its level. The page
  says so at once if that level is open, and otherwise at the next change, pass or change of level.
  Of two best boards the better stays, and on a tie the one that's saved.
- A saved board that's damaged counts as no board. If the damage breaks the JSON round it, the levels
  can't be told apart, and that text is copied to a key ending in ".unread" at the next save.
- A finger picks a seesaw up after resting on it for 0.35 seconds. If it strays before then, it's a
  swipe, and moves nothing. A held seesaw scrolls the page within 48 pixels of the top or the bottom
  of what can be seen, once the finger has moved that way, and until that end of the board shows.
- For two seconds after a tap or a click on "Next failure", a tile, Play or "Roll again", another
  within 40 pixels of that spot on the screen does nothing if the page has scrolled something else
  under it. The roll goes on, and the page keeps following it. Taps that are later or elsewhere work
  as ever, and so do swipes, drags, holds, and a control that's still under the finger. The same goes
  for Prune and "Next level", which can scroll the board under a finger too.
- No seesaw comes down because the page scrolled during a press. Once the wheel has scrolled it with a
  mouse's button down, or anything else has by over 20 pixels, the press is a drag, whether or not the
  mouse moves. A finger's tap does nothing if another control has come under it before it lifts. A
  press on the board stops any smooth scroll that's under way.
- The page scrolls after the marbles until the player scrolls it, moves the focus with the keys, or
  presses outside the results. It follows again at the next roll, or on Play. It keeps still for a
  weak mark's roll, until Play, so that a second tap on the mark can't land on a seesaw.
- A roll that's followed to its end leaves every marble wholly in sight, and clear of Go's bar, on any
  board, in windows down to 375 by 553 and 667 by 375. One that's cut short by the slider or by a
  change to the board leaves the page where it is.
- "This roll" keeps room for a Stuck line on levels with jams, and for the longest Out line, so that
  "Next failure" and the tiles don't move from one roll to the next.
- With Inspect on, the rows are taller, to make room for marks and previews under the seesaws and
  pegs. The counts are in the right margin, and a second count is under its first, in purple.
- A drag from a peg shows previews too.
- A weak mark goes on from its last pattern for as long as that roll is on the board, even if the
  board is changed. After any other roll it starts from its first. Its roll keeps the current pace.
- The right arrow goes from a seesaw to its weak mark.
- Once the idle seesaws are down, Prune takes down the lowest that's idle or spare, and looks again.
  So a seesaw that was marked spare may stay, and one that had no mark may go. Another order might
  leave fewer.
- The Prune button scrolls what it says into sight. The key P leaves the page where it is, apart from
  keeping the focus in sight if that's on the board.
- In high contrast, the board and the tiles keep colors of their own, with more contrast, in place of
  the player's palette. A sorted tile is pale and round, an unsorted one is red and square, and one
  that a jam spoils is dark purple with a dashed edge.
- Sound is off until it's turned on.

## Stet's parts

The page uses the starter's look, icons, dialog, tooltips, shortcuts and extra/undo. It leaves these:

- extra/sortable reorders lists, and a seesaw is dropped on a row that may refuse it.
- extra/zoomable and extra/gestures pan by dragging, which here draws a seesaw, and gestures has no
  long press.
- extra/data_table is for rows of records, and the pattern tiles are one picture. Inspect's counts
  belong beside the board's rows.
- list_keys moves along one axis, and the board and the tiles have two.
- toasts would show a refusal in a corner, over Go on a phone, so it's shown by the board. The
  warning about saving isn't a toast or a slot's own notice either, since it mustn't cover anything.
- tabs would hide one of the two groups of levels, which fit in one dialog.
