# Notes

## Rules that must always hold

1. No route that I'm shown turns left, reverses or uses a closed stretch.
2. A door counts as served if, and only if, the van can leave the depot, pass it with the door on
   its right, and get back to the depot.
3. As soon as every door is served, and no sooner, I get one round that delivers to all of them and
   ends at the depot.
4. Every town that I'm given needs repair, and can be repaired within its allowance.
5. I can never have more changes in place than the allowance gives me.
6. A place is called a trap if, and only if, the van can get there and can't get home from there.
   I'm told every way into one.
7. A change that fits the allowance is accepted, unless it closes the depot's stretch, and undo gives
   me back the town as it was.
8. Whatever I've changed, each hint is a change that the game accepts, and following the hints ends
   in a perfect repair. It never has me change the same stretch twice.
9. A number gives the same town in every version of the game.
10. If my openings can be part of a perfect repair with no other opening, no hint takes one of them
    back.
11. In a town that works, I'm told that I need other openings if, and only if, no closures within
    the allowance would make mine perfect.
12. No route that passes every door on the right and gets home is shorter than the round that I'm
    shown.
13. Par is honest: following `hint par` always gets me there, and no perfect repair within the
    allowance beats it.
14. Nothing that I type makes a town's kept result worse.
15. Opening a stretch never moves the van, or loses any of my test drive.
16. Wherever the van is drawn, or is said to wait, my next move starts from there.
17. I'm told that a change or an undo has cut my test drive back if, and only if, it has.

## Other rules

- The depot stands on one side of a stretch, as a door does. The van is home only when it has the
  depot on its right, so it can't use the depot to turn around.
- The van starts just past the depot, so getting home always takes a move. If no move will do, a
  test drive warns at once. `traps` then lists each move out of the depot's lane, or says that
  there's none, and doesn't mark that lane itself.
- The depot's own stretch can't be closed. Any other stretch of the grid can be opened or closed.
- `open` and `close` ignore one "again" after the stretch, one full stop that ends the last word, or
  both, so a hint can be typed as it's printed. A full stop that stands alone is refused.
- The allowance is two numbers, one for openings and one for closures. Only the net changes count
  against it. Hints, checks and test drives are free.
- A town starts in one piece, with at least one trap, and with every door on an open stretch. No
  two doors are on the same side of the same stretch. It can't be made to work with an opening to
  spare, which rule 8 relies on.
- Of two equally short rounds, the one printed goes straight where they first differ. It may pass the
  depot on its way, and calls at each door when it first passes it on the right.
- A line of moves with a left turn or a reversal in it is refused whole, and one that meets a closed
  stretch is driven as far as that.
- After a change or an undo, the test drive keeps its route as far as that's still open, and goes on
  from there. What was cut off doesn't come back when the stretch is reopened. `restart`, `next` and
  `town` end the drive.
- The line that tells of a cut comes straight after the verdict, and names the stretch. If no move is
  left, it says that the van is back at the depot. No later answer repeats it.
- A test drive is *under way* once it has made a move, even if it has since come home. While one is,
  the answers to `map`, an accepted change and an undo draw the van where it waits, with no arrows,
  and end by saying where that is. So does `traps`, which keeps its arrows, apart from one that's under
  the van.
- A *finish* is a perfect repair, within the allowance, with exactly the openings that the player has
  in place. Its closures needn't be the player's, and may be fewer than the allowance gives.
- If there's a finish, a hint is a step toward one of those that take the fewest changes, even while
  a door is unserved. Of all their steps, reopening comes before closing. Then the first junction
  decides, by row and then by column, and then east comes before south.
- If there's no finish, a hint is a step toward one of the perfect repairs, within the allowance, that
  take the fewest changes, and it chooses among their steps as `hint par` does. That's all that "the
  surveyor's repair" means. The two hints have different aims, and may disagree.
- A town that works but has traps gets "Traps remain" if there's no finish. If there's one, it gets
  "A careless driver", even when every closure has been spent in the wrong place.
- *Par* is the shortest round of any perfect repair within the allowance. A repair is *at par* when
  it's perfect and its round is that long, even with a needless change. A town with traps never is,
  though its round may be shorter.
- `hint par` is a step toward one of the repairs at par that take the fewest changes. Of all their
  steps, it prefers to reopen a closure, then to close an opening, then to open, and then to close.
  Ties go as for `hint`.
- A town's result counts as soon as it's reached. It replaces the kept one only if it has more stars,
  or as many and a shorter round.
- A result is "with hints" if either hint had named a step in that town before it was reached, on any
  visit. A later hint doesn't mark a result that's already kept.
- Any town can be played at any time, and nothing is saved.
