# Reviews

## 2027-01-08, after Prune (337a66b)

**No bug was found.**

### What was tried

All of it was on the release build, in Chromium, with a mouse, keys and simulated touches.

- About 1,500 random steps over all 17 levels, against a model written for this review. They hung,
  took down and dragged seesaws, inserted rows, picked weak marks, and used Tidy, Prune, Go, Undo,
  Redo and a reload. Every board, count, preview, mark, verdict, score and landing agreed.
- Prune twice, by a double tap, in two tabs at once, behind each dialog, with Caps Lock, during a
  roll and with storage full. Its message was in sight after a tap in four sizes of window. On the
  slowest known board it took 0.25 seconds, and 1.2 with the processor slowed four times.
- Storage that's really full, blocked, cut short or cleared by another tab, and a tab that was
  frozen or brought back with Back while another saved.
- Quick repeated presses on pegs, seesaws, row numbers, weak marks, Undo and the levels. Stet drops
  the second half of a double tap if another control has come under it, so that did no harm.

Not tried: a real phone, a pen, a screen reader, or another browser.

### For the owner to decide

Each was seen. None breaks the spec or the ticket, and the likeliest to hurt comes first.

1. **On a phone, a second tap on "Next failure" can take down a seesaw.** The first tap scrolls the
   page up to the marbles, which brings the board under the finger. At 390 by 800, open "The
   Masterpiece" with "13 24 57 68 / 15 26 37 48 / 12 34 56 78 / 35 46 / 25 47 / 23 45 67", and press
   Go. Scroll until the button is 250 pixels from the top, and tap that spot twice, 0.5 to 1 second
   apart. The 48 in row 2 comes down, that's saved, and the verdict goes. Undo brings the seesaw back.
   It hit a seesaw in 1 of 18 tries at different heights. A weak mark keeps the page still for just
   this reason. Should this button and the tiles?
2. **"Next failure" moves out from under the mouse on levels with jams.** At 1400 by 900, open
   "Sticky Fingers" with "12 34 / 13 24", press Go, and keep clicking the middle of the button. The
   first click adds the Stuck line, which pushes the 26-pixel button down by 23, and the later clicks
   miss it. It moves whenever that line comes or goes.
3. **Prune can leave a board over par that could have been whittled to par.** On "Four Abreast",
   "23 / 34 / 14 / 34 / 12 / 23 / 12" has row 2 spare and row 4 idle. Prune, Tidy and Go give 930
   points and one star, with nothing marked. Taking down rows 2 and 7 instead gives 1,000 and three
   stars. The ticket asks for every idle seesaw to go, but "How to play" doesn't warn of this.
4. **Clear, and then a look at another level, loses the board.** Undo has ended by the time the player
   is back, and the same goes for Prune. This was settled as built.
5. **In a narrow window, P's message can be off the screen.** At 390 by 800, with the ticket's sixth
   board and the page at its top, it's 600 pixels below the bottom. README.md says so.
6. **Best boards that are cut short give 0 stars, with no word to the player.** The old text is kept
   under "seesaws.best.unread", as README.md says, but nothing on the page offers it back.
7. **Two tabs that save within about 2 ms lose one change, with no warning,** even on different
   levels. That happened in 12 tries of 12, and never at 5 ms or more, so it takes a script.
