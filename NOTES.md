# Notes

## Open questions

- **What is closing a stretch for?** The van chooses its own way, so a closure can never bring a
  door within reach. Here a town works as soon as every door is served, as SPEC.md says, and
  closures are for an optional second goal: leaving the van nowhere to get trapped. Should a town
  have to be free of traps before it counts as working?
- **Is the allowance one number?** Here it's two, as in "open 2 and close 1". With one number, the
  change that's meant for a closure could be spent on an opening that gives the puzzle away.
- **Should a hint build on the player's own repair?** Here it follows one known repair, so it may
  break a town that works. In town 3, after `open A1 B1` and `open C3 C4`, it says to close C3-C4
  again, though `close C3 D3` would make the repair perfect. It could instead look first for closures
  that finish the player's repair.
- **Should the player be told when closures alone can't make a repair perfect?** Here the game only
  says that traps remain. In towns 1 to 30, 123 of the 175 sets of openings that work can't be made
  perfect within the allowance, so the player may hunt for a closure that doesn't exist.

## Rules that must always hold

1. No route that I'm shown turns left, reverses or uses a closed stretch.
2. A door counts as served if, and only if, the van can leave the depot, pass it with the door on
   its right, and get back to the depot.
3. As soon as every door is served, and no sooner, I get one round that delivers to all of them and
   ends at the depot.
4. Every town that I'm given needs repair, and can be repaired within its allowance.
5. I can never have more changes in place than the allowance gives me.
6. A place is called a trap if, and only if, the van can get there and can't get home from there.
   I'm told every way into one.
7. A change that fits the allowance is accepted, unless it closes the depot's stretch, and undo gives
   me back the town as it was.
8. Whatever I've changed, the hints lead me to a perfect repair.
9. A number gives the same town in every version of the game.

## Other rules

- The depot stands on one side of a stretch, as a door does. The van is home only when it has the
  depot on its right, so it can't use the depot to turn around.
- The van starts just past the depot, so getting home always takes a move. If no move will do, a
  test drive warns at once. `traps` then lists each move out of the depot's lane, or says that
  there's none, and doesn't mark that lane itself.
- The depot's own stretch can't be closed. Any other stretch of the grid can be opened or closed.
- Only the net changes count against the allowance. Hints, checks and test drives are free.
- A town starts in one piece, with at least one trap, and with every door on an open stretch. No
  two doors are on the same side of the same stretch.
- The round goes to the nearest waiting door each time. It needn't be the shortest, and may pass the
  depot on its way.
- A change or an undo ends the test drive. A line of moves with a left turn or a reversal in it is
  refused whole, and one that meets a closed stretch is driven as far as that.
- Hints follow one known repair, so they may tell the player to put back a change that would have
  led to another.
- Any town can be played at any time, and nothing is saved.
