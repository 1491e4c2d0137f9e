# Notes

README.md explains the allowance, traps, perfect repairs, finishes, par, the score and driving on.

## Rules that must always hold

1. No route that I'm shown turns left, reverses or uses a closed stretch.
2. A door counts as served if, and only if, the van can leave the depot, pass it with the door on
   its right, and get back to the depot.
3. As soon as every door is served, and no sooner, I get one round that delivers to all of them and
   ends at the depot. No such route is shorter.
4. Every town that I'm given needs repair, and can be repaired within its allowance.
5. A number gives the same town in every version of the game.
6. I can never have more changes in place than the allowance gives me. A change that fits it is
   accepted, unless it closes the depot's stretch, and undo gives me back the town as it was.
7. A place is called a trap if, and only if, the van can get there and can't get home from there.
   I'm told every way into one.
8. Whatever I've changed, each hint is a change that the game accepts. Following `hint` ends in a
   perfect repair, never has me change the same stretch twice, and takes back none of my openings if
   there's a finish.
9. In a town that works, I'm told that I need other openings if, and only if, there's no finish.
10. Par is honest: following `hint par` always gets me there, and no perfect repair within the
    allowance beats it.
11. Nothing that I type makes a town's kept result worse.
12. Wherever the van is drawn, or is said to wait, my next move starts from there.
13. Opening a stretch never moves the van or loses any of my test drive. I'm told that a change or an
    undo has cut the drive back if, and only if, it has.

## Other rules

**Towns**

- A town starts in one piece, with at least one trap, and with every door on an open stretch. No
  two doors are on the same side of the same stretch. It can't be made to work with an opening to
  spare, which rule 8 relies on.
- The depot stands on one side of a stretch, as a door does. The van is home only when it has the
  depot on its right, so it can't use the depot to turn around.
- The van starts just past the depot, so getting home always takes a move. If no move will do, a
  test drive warns at once. `traps` then lists each move out of the depot's lane, or says that
  there's none, and doesn't mark that lane itself.

**Typing**

- Case doesn't matter. `q` and `exit` mean `quit`, and `?` means `help`.
- `open` and `close` ignore one "again" after the stretch, one full stop that ends the last word, or
  both. A full stop that stands alone is refused.
- A line of moves with a left turn or a reversal in it is refused whole, and one that meets a closed
  stretch is driven as far as that.

**Test drives**

- A test drive counts a door as served once the van has passed it on the right and then got home.
- A drive is *under way* once it has made a move, even if it has since come home. While one is, the
  answers to `map`, an accepted change and an undo draw the van where it waits, with no arrows, and
  end by saying where that is. So does `traps`, which keeps its arrows, apart from one that's under
  the van.
- The answer that cuts a drive back names the stretch straight after the verdict, and says that the
  van is back at the depot if no move is left. No later answer repeats that, and reopening the stretch
  doesn't bring back what was cut off.

**Hints**

- A finish needn't keep the player's closures, or use all that the allowance gives. `hint` heads for
  one even while a door is unserved.
- Of all the steps toward its nearest repairs, either hint prefers to reopen a closure, then to close
  an opening, then to open, and then to close. Ties go to the first junction, by row and then by
  column, and then east comes before south. The two hints have different aims, and may disagree.

**The verdict and the score**

- Of two equally short rounds, the one printed goes straight where they first differ. It may pass the
  depot on its way, and calls at each door when it first passes it on the right.
- A town that works but has traps gets "Traps remain" if there's no finish. If there's one, it gets
  "A careless driver", even when every closure has been spent in the wrong place.
- A perfect repair whose round is as short as par is at par, even with a needless change. A town with
  traps never is, though its round may be shorter.
- Any town can be played at any time. Its result counts as soon as it's reached, and replaces the kept
  one only if it has more stars, or as many and a shorter round.
- A result is "with hints" if either hint had named a step in that town before it was reached, on any
  visit. A later hint doesn't mark a result that's already kept.
