# Reviews

Fixed since: the second look's two bugs and its first point, and the first two points after Prune.
The owner has left the other points as built.

## 2027-01-08, a second look (6804a57)

**Two bugs were found.** Neither gives a wrong verdict or score.

### Bugs

Both were seen with a mouse, in a window of 1366 by 650.

1. **A seesaw that's carried to another row with the mouse wheel is taken down.**
   - *Input:* Open "Spring Cleaning" with its starting board, where row 7 is below the window. Press
     on the seesaw in row 1, and keep the button down and the mouse still. Turn the wheel to the
     bottom of the page, which brings row 7 under the pointer, and let go.
   - *Right answer:* " / 23 / 12 / 13 / 34 / 24 / 14 23 / 12", or at worst no change. README.md says
     that a tap takes a seesaw down and a drag moves it, and a press that ends six rows away is no
     tap. The same steps do give that board if the mouse first moves 12 pixels.
   - *What it did:* " / 23 / 12 / 13 / 34 / 24 / 23 / 12". The seesaw is gone, that's saved, and the
     page jumps back to the top. It's the same if the mouse slips by 5 pixels. One notch of the wheel
     is enough, and it happens where the row would have refused the seesaw too. Undo brings it back.
2. **On a board that's much shorter than par, the page stops following the marbles before they land.**
   - *Input:* Open "The Masterpiece", hang "12 34 56 78", switch on Inspect, press Go, and touch
     nothing more.
   - *Right answer:* The marbles land in sight. README.md says "The page scrolls after the marbles
     until the player scrolls it", and they do land in sight on this level's par board.
   - *What it did:* The page stops at row 1, and the marbles land 177 pixels below the window. The
     roll ends with no marble on the screen, and "Roll again" does the same. The Out line is right.
   - *Also seen* with Inspect on: on "Marmalade" and "Bucket Brigade" with "12 34", there and at 375
     by 553, and on the empty "Masterpiece" at 1400 by 900. On a phone held sideways, 667 by 375, it
     happens with Inspect off, as on "Next Door" with "12 34".

### What was tried

All of it was on the release build, in Chromium, and chosen for what the review below left out.

- About 2,100 random steps against a new model, starting from boards of up to 20 rows. They used
  Restore, Clear, Shuffle, the tiles, Next failure, the slider, Shift with the arrows, the list of
  levels and the peek at par, among ordinary changes, Go, Undo and reloads. Every board, jam, tile,
  best score and star agreed, and so did the lane that each marble was drawn in, at about 1,300 stops.
- Drags with the wheel, the right button, a simulated pen, selected text and a pinch. Held keys, and
  shortcuts with the focus on the slider, a switch, a tile or a button that has just been disabled.
- Dragging the scroll bar during a roll, tooltips over the tiles, short and sideways windows, and
  high contrast.
- The notes that one roll asks the browser to play, and 900 shuffles, which came out even.
- A best board of 20 rows on all 17 levels. With the processor slowed four times, the page loads in
  0.3 seconds, and 80 seesaws roll at 56 frames a second with Inspect on.

Not tried: a real phone, pen or mouse, a screen reader, listening to the sound, or another browser.

### For the owner to decide

Each was seen, in Chromium's simulation, and the likeliest to hurt comes first.

1. **In high contrast, the pegs and the pattern tiles are invisible.** With forced colors on, light or
   dark, the page says "Join two pegs" over a board that shows none, and "Pick a tile" under a blank
   space. The spec doesn't ask for this mode, but a player who needs it has to build by guesswork.
2. **Once a phone is zoomed in, a sideways swipe on the board doesn't pan, and may hang a seesaw.** At
   390 by 800, zoomed to twice the size on "The Full Rack", a swipe left from the peg in row 2, lane 4
   hung 24. From between the rows it did nothing, and off the board it panned.
3. **If the page never hears a drag's release, the next click on the board finishes the drag.** The
   outline goes on following a mouse that has no button down, and the click moves the seesaw there.
   That took a script, and I don't know whether a real mouse can bring it about.
4. **The key G does nothing on a Russian keyboard layout,** where it types "п". The button works.

## 2027-01-08, after Prune (337a66b)

**No bug was found.**

### What was tried

All of it was on the release build, in Chromium, with a mouse, keys and simulated touches.

- About 1,500 random steps over all 17 levels, against a model written for this review. They hung,
  took down and dragged seesaws, inserted rows, picked weak marks, and used Tidy, Prune, Go, Undo,
  Redo and a reload. Every board, count, preview, mark, verdict, score and landing agreed.
- Prune twice, by a double tap, in two tabs at once, behind each dialog, with Caps Lock, during a
  roll and with storage full. Its message was in sight after a tap in four sizes of window. On the
  slowest known board it took 0.25 seconds, and 1.2 with the processor slowed four times.
- Storage that's really full, blocked, cut short or cleared by another tab, and a tab that was
  frozen or brought back with Back while another saved.
- Quick repeated presses on pegs, seesaws, row numbers, weak marks, Undo and the levels. Stet drops
  the second half of a double tap if another control has come under it, so that did no harm.

Not tried: a real phone, a pen, a screen reader, or another browser.

### For the owner to decide

Each was seen. None breaks the spec or the ticket, and the likeliest to hurt comes first.

1. **On a phone, a second tap on "Next failure" can take down a seesaw.** The first tap scrolls the
   page up to the marbles, which brings the board under the finger. At 390 by 800, open "The
   Masterpiece" with "13 24 57 68 / 15 26 37 48 / 12 34 56 78 / 35 46 / 25 47 / 23 45 67", and press
   Go. Scroll until the button is 250 pixels from the top, and tap that spot twice, 0.5 to 1 second
   apart. The 48 in row 2 comes down, that's saved, and the verdict goes. Undo brings the seesaw back.
   It hit a seesaw in 1 of 18 tries at different heights. A weak mark keeps the page still for just
   this reason. Should this button and the tiles?
2. **"Next failure" moves out from under the mouse on levels with jams.** At 1400 by 900, open
   "Sticky Fingers" with "12 34 / 13 24", press Go, and keep clicking the middle of the button. The
   first click adds the Stuck line, which pushes the 26-pixel button down by 23, and the later clicks
   miss it. It moves whenever that line comes or goes.
3. **Prune can leave a board over par that could have been whittled to par.** On "Four Abreast",
   "23 / 34 / 14 / 34 / 12 / 23 / 12" has row 2 spare and row 4 idle. Prune, Tidy and Go give 930
   points and one star, with nothing marked. Taking down rows 2 and 7 instead gives 1,000 and three
   stars. The ticket asks for every idle seesaw to go, but "How to play" doesn't warn of this.
4. **Clear, and then a look at another level, loses the board.** Undo has ended by the time the player
   is back, and the same goes for Prune. This was settled as built.
5. **In a narrow window, P's message can be off the screen.** At 390 by 800, with the ticket's sixth
   board and the page at its top, it's 600 pixels below the bottom. README.md says so.
6. **Best boards that are cut short give 0 stars, with no word to the player.** The old text is kept
   under "seesaws.best.unread", as README.md says, but nothing on the page offers it back.
7. **Two tabs that save within about 2 ms lose one change, with no warning,** even on different
   levels. That happened in 12 tries of 12, and never at 5 ms or more, so it takes a script.
