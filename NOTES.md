# Notes

## Open questions

- **What is closing a stretch for?** The van chooses its own way, so a closure can never bring a
  door within reach. Here a town works as soon as every door is served, as SPEC.md says, and
  closures are for an optional second goal: leaving the van nowhere to get trapped. Should a town
  have to be free of traps before it counts as working?
- **Is the allowance one number?** Here it's two, as in "open 2 and close 1". With one number, the
  change that's meant for a closure could be spent on an opening that gives the puzzle away.

## Rules that must always hold

1. No route that I'm shown turns left, reverses or uses a closed stretch.
2. A door counts as served if, and only if, the van can leave the depot, pass it with the door on
   its right, and get back to the depot.
3. As soon as every door is served, and no sooner, I get one round that delivers to all of them and
   ends at the depot.
4. Every town that I'm given needs repair, and can be repaired within its allowance.
5. I can never have more changes in place than the allowance gives me.
6. A place is called a trap if, and only if, the van can get there and can't get home from there.

## Other rules

- The depot stands on one side of a stretch, as a door does. The van is home only when it has the
  depot on its right, so it can't use the depot to turn around.
