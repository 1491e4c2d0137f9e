# Reviews

## 2027-01-08, after "Drive on after a change"

**No bug found.**

Tried, on the built game:

- 770 towns: 1 to 700, and 70 others up to 19 digits. Each was different, in one piece, in need of
  repair and had a trap. Most appeared in about 0.3 s, and the slowest, town 146, in 1.4 s.
- 28,800 random steps in 24 long games, against a model of the route, undo, the round's length and the
  score. They mixed drives, changes, both hints, mistyped lines, `restart`, `next` and `town`. About
  1,400 changes and undos closed a stretch that the van had driven.
- The project's scripts in towns that they don't usually play: test/play.py in 31 to 130, test/par.py
  in 31 to 45, and test/drive_on.py in 14 to 90.
- Odd input: upper case, CR LF, no last newline, bytes that aren't UTF-8, NUL, junctions and town
  numbers out of range, bad arguments, a closed input, and the game piped into itself.
- Large input: a drive of 90 million moves and then a change (20 s), and 40,000 changes, all
  undone (7 s).

### For the owner to decide

Each starts in a fresh game, in town 1. All look deliberate.

1. **Closing a stretch that the van has driven loses the rest of the drive, and `undo` doesn't bring it
   back.** This is the open question in NOTES.md. `drive srrsrrsrrss` serves door 3 and ends at B1.
   After `close B2 C2` and `undo`, the town is as it was, but the van waits at B2, seven moves back,
   and the next report no longer counts door 3. Only the junction in the last line shows it.
2. **If that stretch is the first one driven, no line says that the drive is gone.**
   `drive srrssrsrs`, then `close C3 C4`, draws the van at the depot and ends with "Not served: doors
   1, 2 and 3." The next move leaves the depot. That's the ticket's own complaint, "back to the depot
   without a word", in the one case that's left.
3. **A stuck van is told only to start again.** `drive srrssrsrs` ends with "Type drive to start
   again", though `open D3 D4` now frees it. A player who obeys loses the drive. Neither that line nor
   `help` says that you can drive on after a change.
4. **`restart` and `town` drop a repair for good.** After `open D3 D4` and `close A2 B2`, `town 1`
   gives the unrepaired town, even though you were in it already, and `undo` says "There's nothing to
   undo." The score keeps the result, but not the changes that earned it.

## 2027-01-08, a second look

**No bug found.** The review above played at random, so this one lists cases out, with a new model.

Tried, on the built game:

- 26,870 states of repair: every one that the allowance permits in towns 1 to 5, every set of openings
  in towns 6 to 9, and every set of openings that works in 30 of the largest towns. Each was checked
  for par, the verdict and its directions word for word, the arrows of `traps`, `hint par`, and which
  step `hint` names when there's a finish. The four answers together never took over 0.04 s.
- The parts of the map that the scripts don't read: each junction's arms, the marks on changed
  stretches, and the way that the van and the arrows point.
- Towns 701 to 7000. All were different, in one piece and in need of repair, with a trap and with every
  door on an open stretch. The slowest took 0.6 s of processor time. None of the first 1,000 can be
  made to work with an opening to spare.
- "All other answers stay as they are": 42,000 lines in towns 1 to 40, with no change, undo or `map`
  during a drive, gave the same bytes as the game built just before the ticket.
- A real terminal: pasted lines, arrow keys, Ctrl-C, Ctrl-D in the middle of a line, a resize signal,
  stop and continue, a hang-up, and non-blocking input. Also a full disk, a folder as input, a
  byte-order mark, and nearly 40 odd spellings of commands.

### For the owner to decide

These add to the four above. Each starts in a fresh game, in town 1 unless it says otherwise. All but
the last follow a ticket or NOTES.md.

1. **`hint` can take back a right move, and later ask for it again.** After `close A2 B2`, just
   `open D3 D4` is needed for par. But three hints in a row say "open A2-B2 again", "open D3-D4" and
   "Now close A2-B2."
2. **The two hints can undo each other for ever.** In town 14, `hint par` leads to `open A1 A2` and
   `open G2 G3`. Then `hint` says "close G2-G3 again", and once that's done `hint par` says "open
   G2-G3". In 16 of towns 1 to 100, `hint` takes back a step that `hint par` has just given. Either
   hint alone gets there.
3. **`traps` shows the van in the wrong place during a test drive.** After `drive srrssrs` it waits at
   D1, and `map` draws it there. `traps` draws it at the depot, with no line on where it waits, just
   when a player who's been told "There's no way home" would ask.
4. **A new drive that makes no move still ends the old one.** After `drive srrssrs`, "It can go right."
   invites `drive r` in place of `r`. That stops at move 1, at the depot, and `undo` doesn't bring the
   seven moves back.
5. **A hint can't always be typed as it's printed.** After `close A2 B2`, `hint` ends "open A2-B2
   again." Typing `open A2-B2 again` is refused with "Name a stretch by its two neighboring junctions".
