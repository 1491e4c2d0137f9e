# Reviews

## 2027-01-08, after "Drive on after a change"

**No bug found.**

Tried, on the built game:

- 770 towns: 1 to 700, and 70 others up to 19 digits. Each was different, in one piece, in need of
  repair and had a trap. Most appeared in about 0.3 s, and the slowest, town 146, in 1.4 s.
- 28,800 random steps in 24 long games, against a model of the route, undo, the round's length and the
  score. They mixed drives, changes, both hints, mistyped lines, `restart`, `next` and `town`. About
  1,400 changes and undos closed a stretch that the van had driven.
- The project's scripts in towns that they don't usually play: test/play.py in 31 to 130, test/par.py
  in 31 to 45, and test/drive_on.py in 14 to 90.
- Odd input: upper case, CR LF, no last newline, bytes that aren't UTF-8, NUL, junctions and town
  numbers out of range, bad arguments, a closed input, and the game piped into itself.
- Large input: a drive of 90 million moves and then a change (20 s), and 40,000 changes, all
  undone (7 s).

### For the owner to decide

Each starts in a fresh game, in town 1. All look deliberate.

1. **Closing a stretch that the van has driven loses the rest of the drive, and `undo` doesn't bring it
   back.** This is the open question in NOTES.md. `drive srrsrrsrrss` serves door 3 and ends at B1.
   After `close B2 C2` and `undo`, the town is as it was, but the van waits at B2, seven moves back,
   and the next report no longer counts door 3. Only the junction in the last line shows it.
2. **If that stretch is the first one driven, no line says that the drive is gone.**
   `drive srrssrsrs`, then `close C3 C4`, draws the van at the depot and ends with "Not served: doors
   1, 2 and 3." The next move leaves the depot. That's the ticket's own complaint, "back to the depot
   without a word", in the one case that's left.
3. **A stuck van is told only to start again.** `drive srrssrsrs` ends with "Type drive to start
   again", though `open D3 D4` now frees it. A player who obeys loses the drive. Neither that line nor
   `help` says that you can drive on after a change.
4. **`restart` and `town` drop a repair for good.** After `open D3 D4` and `close A2 B2`, `town 1`
   gives the unrepaired town, even though you were in it already, and `undo` says "There's nothing to
   undo." The score keeps the result, but not the changes that earned it.
