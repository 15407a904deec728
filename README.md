# Seesaws That Sort Marbles

This is a puzzle for tidy minds. Up to eight numbered marbles roll down parallel lanes, and you bridge
the lanes with seesaws, each of which sends the heavier of its two marbles to the right. Your job is to
build a board that sorts every order, with as few seesaws and rows as you can. In the last eight of the
seventeen levels, it has to do so even if any one seesaw sticks.

## Start the game

You need Stet, and Node 22.15 or later. Run this in the project's folder, and open the address that it
prints.

    stet run --watch

Stet's pages are experimental, and the game has been tried only in Chromium.

## Win the first level

"One Short" has three lanes. Its first row has a seesaw on lanes 1 and 2, and its second has one on
lanes 2 and 3.

1. Press **Go**. The game hunts for an order that beats your board, and says "Defeated by 3 2 1". Those
   marbles roll in slow motion, and come out as "2 1 3, not sorted".
2. In row 3, click the peg in lane 1 and then the peg in lane 2, to hang a seesaw between them. The same
   marbles now come out as "1 2 3, sorted".
3. Press **Go** again. The game says "It sorts every order!", and gives you three stars and 1,000 points.
4. Press **Next level**. If you get stuck there, **Inspect** shows what each seesaw is worth, and the
   question mark at the top explains the rest.

## What's proved, and what's only tested

The game's answers are proved for every board that can be built. A board that passes really sorts any
marbles, an order that's said to defeat it really does, and the scores and Inspect's figures are right.
The proofs trust Stet to run the code as it's written.

The page is only tested. That covers drawing those answers, what each press and key asks for, scrolling
and saving. Nobody has tried a real phone, a real screen reader or real high contrast, or listened to
the sound. Nothing shows that par is the best possible. The par boards are well-known sorting networks,
or, on levels with jams or short planks, the best that a computer search found.

These two commands check it all. The second needs Chromium, and takes about eight minutes.

    stet prove --thorough
    stet test --thorough --scripts

## The rules

Each subject says which of its rules are proved, and where. Files are in site/src, unless they're under
test/. A *pattern* has a light or a heavy marble in each lane. A *jam* is one seesaw that's stuck, and it
lets both of its marbles roll straight past.

### Building

These are proved, in board.stet and rearrange.stet.

- No lane touches two seesaws in the same row. A seesaw touches only the lanes at its ends.
- Hanging a seesaw adds just that one, and taking one down removes just that one.
- Moving a seesaw changes only its row. It's refused exactly when another has one of its lanes there.
- A board ends at its lowest seesaw, so empty rows above that count. It may have up to 20 rows.
- Inserting a row moves the seesaws from there on down by one. It's refused exactly when the board has
  20 rows.
- Tidy only slides seesaws up, until none can rise any more.
- Neither Tidy nor an inserted row changes how any marbles come out, with or without a jam.
- Restore makes the board match the one that it's given. It leaves up each seesaw that's already in the
  right place, takes down the others, and hangs new ones in the places that are left.

These are only tested, in hands.tests, workshop.tests, cursor.tests and sessions/changes.tests.

- Drag between two pegs in a row, or tap both, to hang a seesaw. Tap a seesaw to take it down, or drag it
  to another row. Tap a row's number to insert a row. A finger's move leaves the same board, jam and
  landing as a mouse's.
- The keys reach every control, and keep the focus in sight. The arrows and Enter work on the board, and
  Shift with the up or down arrow moves a seesaw to the next row that has room for it.
- Restore is given the level's best board.
- Undo and Redo bring back the same seesaws. Undo ends on leaving a level or reloading. A board that's
  been cleared or replaced by Restore is then gone, unless it was the best.

### Go and its verdict

These are proved, in marbles.stet, patterns.stet, hunt.stet and attempt.stet.

- A working seesaw sends the heavier marble right, and no marble is lost or doubled.
- A board passes only if it sorts every pattern, of which there are at most 256. On a level with jams, it
  must do so with nothing stuck, and with each seesaw stuck in turn.
- A board that passes sorts any marbles at all, whatever they weigh, even with ties.
- If a board doesn't pass, Go finds an order of the numbered marbles that really comes out unsorted. So
  does each pattern that it marks as failing.
- Go blames a jam only on a level with jams, and only on one of the board's own seesaws.
- A verdict is always about the open level's board as it stands. Changing the board drops it, and a level
  opens without one.

That the page shows this verdict, and rolls the order that was found in slow motion, is only tested, in
referee.tests.

### Rolling

These are proved, in descent.stet.

- A roll starts with the marbles that it's given. In each row, every working seesaw sends its heavier
  marble right, and the other marbles go straight on. They land as they do in Go's hunt.
- A marble's route has no gaps, and agrees with the roll at every row. It changes lanes exactly where it
  meets a working seesaw that has the heavier marble on the left.
- No two marbles enter a row, or land, in the same lane.
- A marble counts as astray exactly when it lands where another weight belongs.

These are only tested, in motion.tests and replay.tests.

- Each marble is drawn along its route.
- The marbles stay on the board while you mend it, so you see what each change does to them.

### Jams

A jam stays with its own seesaw for as long as that's up, through a move, Restore or any other change,
and never passes to another. If the seesaw is taken down, nothing is stuck. That's proved in board.stet,
hunt.stet, attempt.stet and rearrange.stet, by giving each seesaw an id that no other on its board has.

These are only tested, in jams.tests and sessions/changes.tests.

- If Undo or Redo brings the seesaw back before another roll is chosen, it's stuck again.
- A new seesaw never gets the id of a stuck one that was taken down. New ids come from a counter, which
  is proved to be above every id on the board, and not to go back when the board changes. It starts over
  only on opening a level or taking up another tab's change, and both end the roll.

### Levels and scores

These are proved, in score.stet and attempt.stet.

- A board gets a score exactly when Go passes it.
- Its seesaws and rows are counted against its own level's par board. Par scores 1,000, and each seesaw
  over or under is worth 10 points, and each row 20.
- A pass has one star, a second for making par in seesaws or in rows, and a third for both.
- The better of two scores has more stars, or as many stars and more points.
- Using fewer seesaws or fewer rows, and no more of the other, always gives more points and a better
  score.

These are only tested, in levels.tests, best_boards.tests and app.tests.

- Every level is open from the start. Its par board is read rightly and passes, and a peek at that board
  costs nothing.
- Each level keeps the board with the best score. So the points beside "Best" can go down when a star is
  won.

### Inspect

This switch, or the key I, shows what each row and each seesaw is worth, without Go.

These are proved, in census.stet and marks.stet.

- There's a *count* for the top, and for each row down to the lowest seesaw. It's the number of different
  patterns that can come out there. Only a level with jams has a second count, of those that can come out
  with nothing stuck or with any one seesaw stuck.
- The bottom count, or the second one there, meets its goal of the lanes plus one exactly when Go would
  pass the board.
- A seesaw that could be hung has a *preview* exactly when it's in reach and has room. The preview is the
  bottom counts with that seesaw added.
- Each seesaw gets the first of these *marks* that fits it, or none.
  - It's *idle* if it never swaps its marbles, whatever they weigh, and on a level with jams, whichever
    seesaw sticks.
  - It's *spare* if the board passes, and would without it.
  - It's *weak*, on a level with jams, if some patterns come out sorted with nothing stuck, and unsorted
    with it stuck. The mark counts them, and always has one of them to roll.
- A passing board still passes with any one idle or spare seesaw taken down.

These are only tested, in inspector.tests and sessions/changes.tests.

- Inspect is off at each visit, and stays as set from level to level. Switching it changes no board,
  verdict, roll or Undo step, and stars still need Go.
- What it shows is always about the board as it stands and its level's jams, whatever is stuck in the
  current roll. A summary counts each kind of mark, and a screen reader is given the figures in words.
- Once a peg is chosen, by a tap or a drag, each peg that it can be joined to shows its preview.
- The rows are taller, to make room for marks and previews under the seesaws and pegs. The counts are in
  the right margin, and a second count is under its first, in purple. They cover nothing on a phone.
- Picking a weak mark rolls its patterns in turn, in the tiles' order, with its seesaw stuck and at the
  current pace. It goes on from its last pattern for as long as that roll is on the board, even if the
  board is changed. After any other roll it starts from its first.
- The right arrow goes from a seesaw to its weak mark.

Its speed was measured by hand. With 80 seesaws, the counts and marks take about 20 ms in Chromium, so
they're worked out with each change and drawn in the same frame.

### Prune

This button in Inspect's summary, or the key P, clears away the seesaws that aren't needed.

These are proved, in pruning.stet.

- Prune takes down every seesaw that was idle, and leaves none that's idle or spare. It never hangs or
  moves one, so empty rows stay. It does nothing if none was idle or spare, and it can't go on forever.
- A passing board still passes. A failing board still fails, and has lost only its idle seesaws.

These are only tested, in pruning.tests, prune_button.tests and cursor.tests.

- Once the idle seesaws are down, it takes down the lowest that's idle or spare, and looks again. So a
  seesaw that was marked spare may stay, and one that had no mark may go. Another order might leave fewer.
- It's one change to the board, so one Undo brings them all back.
- It says how many came down, until the board changes, another level is opened or Inspect is switched
  off. The button scrolls that into sight. The key leaves the page where it is, apart from keeping the
  focus in sight if that's on the board.

Its speed was measured by hand. On the slowest board that a search found, which is in pruning.tests, it
takes about 0.2 seconds from press to picture, and 0.9 with Chromium slowed four times.

### Taps and drags

These are only tested, in presses.tests, edges.tests and second_taps.tests, where a finger is one of
Chromium's simulated touches.

- A finger picks a seesaw up by resting on it for 0.35 seconds, and the seesaw then lights up. If the
  finger strays before then, it's a swipe, and moves nothing.
- A held seesaw scrolls the page within 48 pixels of the top or the bottom of what can be seen, once the
  finger has moved that way, and until that end of the board shows.
- No seesaw comes down because the page scrolled during a press. Once the wheel has scrolled it with a
  mouse's button down, or anything else has by over 20 pixels, the press is a drag, whether or not the
  mouse moves. A finger's tap does nothing if another control has come under it before it lifts. A press
  on the board stops any smooth scroll that's under way.
- "Next failure", a tile, Play, "Roll again", Prune and "Next level" can all scroll the page. For two
  seconds after a tap or a click on one, another within 40 pixels of that spot on the screen does nothing
  if something else has been scrolled under it. The roll goes on, and the page keeps following it. Taps
  that are later or elsewhere work as ever, and so do swipes, drags, holds, and a control that's still
  under the finger.

### Following the marbles

These are only tested, in following.tests.

- The page scrolls after the marbles until you scroll it, move the focus with the keys, or press outside
  the results. It follows again at the next roll, or on Play.
- It keeps still for a weak mark's roll, until Play, so that a second tap on the mark can't land on a
  seesaw.
- A roll that's followed to its end leaves every marble wholly in sight, and clear of Go's bar, on any
  board, in windows down to 375 by 553 and 667 by 375. One that's cut short by the slider or by a change
  to the board leaves the page where it is.

### Saving

These are only tested, in drafts.tests, best_boards.tests, progress.tests, shelves.tests,
sessions/visits.tests and sessions/shortage.tests.

- The browser keeps each level's current board and its best. Scores aren't saved, since the best boards
  are hunted again on each visit. A browser that's killed may lose its last minute of saves.
- Whatever can't be saved waits in its tab, and is saved at the next change to any board, or the next
  pass. A warning shows just while something is unsaved, even if that's only which level is open, and a
  reload loses nothing when there's no warning. It's under the verdict, and covers nothing. On a phone
  that's under the board, and "Not saved" shows beside Go.
- If two tabs have the same level open, each takes up the other's changes and forgets its own Undo steps.
- A board gives way to a different one that another tab has saved on its level, whether it was waiting to
  be saved or was changed before that news arrived. The page says so at once if that level is open, and
  otherwise at the next change, pass or change of level. Of two best boards the better stays, and on a tie
  the one that's saved.
- A saved board that's damaged counts as no board, and costs no other level anything. If the damage breaks
  the JSON round it, the levels can't be told apart, and that text is copied to a key ending in ".unread"
  at the next save.

Saved boards and par boards are both kept in a short notation, such as "12 34 / 23". Reading and writing
that is only tested too, in notation.tests.

### Looks and sound

These are only tested, in layout.tests, referee.tests, test/high-contrast.mjs, replay.tests and tune.tests.

- Seesaws that overlap in a row are drawn one below another, inside that row's stripe.
- "This roll" keeps room for a Stuck line on levels with jams, and for the longest Out line, so that "Next
  failure" and the tiles don't move from one roll to the next.
- In high contrast, light or dark, the pieces, the figures and the tiles can be seen and told apart. They
  keep colors of their own, with more contrast, in place of your palette. A sorted tile is pale and round,
  an unsorted one is red and square, and one that a jam spoils is dark purple with a dashed edge.
- Sound is off until it's turned on.

## For the next programmer

AGENTS.md says where code and tests go. The page is also checked as a whole. audit.tests works out for
itself what the verdict, the tiles, the score, the landing and Inspect's figures should be for the board on
show. It runs after each random click or key in app.tests, and after each step of the random sessions in
sessions/changes.tests and sessions/visits.tests.

### What the proofs take for granted

Each of these is checked on every call. If a bug broke one, the game would stop that step with an error.

- The board being built has its level's lanes, and no seesaw that's too long for the level.
- A seesaw that's hung or previewed has an id that isn't on the board, and Restore's new ids are above
  those on the board.
- A seesaw that's moved is on the board.
- A roll has one marble for each lane, and a route starts in one of those lanes.

Given those and enough memory, Go's hunt, working out a roll and its routes, a move, Tidy, Restore and
inserting a row are proved never to stop with an error. For the other steps, what's proved is that any
answer they give is right.

### Stet's parts

The page uses the starter's look, icons, dialog, tooltips, shortcuts and extra/undo. It leaves these out.

- extra/sortable reorders lists, and a seesaw is dropped on a row that may refuse it.
- extra/zoomable and extra/gestures pan by dragging, which here draws a seesaw, and gestures has no long
  press.
- extra/data_table is for rows of records, and the pattern tiles are one picture. Inspect's counts belong
  beside the board's rows.
- list_keys moves along one axis, and the board and the tiles have two.
- toasts would show a refusal in a corner, over Go on a phone, so it's shown by the board. The warning
  about saving isn't a toast or a slot's own notice either, since it mustn't cover anything.
- tabs would hide one of the two groups of levels, which fit in one dialog.
