// Test drives, as the player sees them.
import ./game { answer, careless, toy_answer }

const stuck_advice = " Change the streets to drive on, or type drive to start again."

fn waits(place: Str) -> Text { "\nThe test drive waits at {place}." }

fn cut_back(name: Str) -> Text {
  "\nThe van had driven {name}, so its drive is cut back to just before that."
}

// Driving

test "a test drive carries on from line to line, until drive starts another" {
  expect toy_answer("drive r; r; r") == toy_answer("drive s; drive rrr")
  expect toy_answer("drive")
    .ends_with("The van is at B1, facing east. It can go straight or right.")
}

test "a door counts on a test drive only once the van is home" {
  expect toy_answer("drive rrr").contains("calling at door 1")
    and not toy_answer("drive rrr").contains("served")
  expect toy_answer("drive rrrr").contains("it has served door 1.")
  expect toy_answer("drive rrrr sr").contains("it has served door 1.")
}

test "a test drive says when the van is lost, stuck or blocked" {
  expect toy_answer("drive s").ends_with("It can go right.\nThere's no way home from here.")
  expect toy_answer("drive srs").ends_with("stuck at C3, facing south." + stuck_advice)
  expect toy_answer("drive rsr")
    == toy_answer("drive r") + "\nIt stopped at move 2, since no open street goes straight here."
}

test "a test drive warns from its start if the van could never get back to the depot" {
  expect toy_answer("close b1 b2; drive")
    .ends_with("The van is at B1, facing east. It can go straight.\nThere's no way home from here.")
  expect toy_answer("close a1 a2; drive")
    .ends_with("It can go straight or right.\nThere's no way home from here.")
}

test "a stuck van is told that a change can free it" {
  expect answer("drive srrssrsrs")
    .ends_with("\nThe van is stuck at D3, facing south." + stuck_advice)
  expect answer("drive srrssrsrs; close C3 C4; s")
    .contains("\nThe van is stuck at C3, facing south.{stuck_advice}\n")
}

// Driving on after a change

test "a test drive goes on through a stretch that's opened ahead of it" {
  mended = "drive srrssrsrs; open D3 D4"
  expect answer("{mended}; s") == answer("open D3 D4; drive srrssrsrs s")
  expect answer("{mended}; s").ends_with(
    "\n   5. Turn right at D1 and go south to D4, calling at door 2."
      + "\nThe van is at D4, facing south. It can go right."
  )
  expect answer("{mended}; s; rsrsrr")
    .contains("\nBy getting home, it has served doors 1, 2 and 3.\n")
}

test "a test drive is blocked by a stretch that's closed ahead of it" {
  blocked = "drive srrssr; close C1 D1; s"
  expect answer(blocked).ends_with(
    "\nThe van is at C1, facing east. It can go right."
      + "\nIt stopped at move 1, since no open street goes straight here."
  )
  expect answer("{blocked}; r").contains("\nThe van is at C2, facing south.")
}

test "a test drive's warnings are about the town as it now stands" {
  safe = "open D3 D4; drive srrssrs"
  expect answer(safe).ends_with("\nThe van is at D1, facing east. It can go right.")
  expect answer("{safe}; undo; r")
    .ends_with("at D2, facing south. It can go straight.\nThere's no way home from here.")
  expect answer("{safe}; undo; r; open D3 D4; s")
    .ends_with("\nThe van is at D3, facing south. It can go straight.")
}

test "a test drive keeps the doors that it served before a change" {
  expect answer("drive srrsrr; close A2 B2; s").ends_with(
    "\n   5. Turn right at C2 and go south to C4.\nBy getting home, it has served door 3."
      + "\nThe van is at C4, facing south. It can go right."
  )
}

// Where the van waits

test "a change draws the van where it waits, with no arrows, and says so after the verdict" {
  expect answer("drive srrssrsrs").contains("\nThe van is stuck at D3, facing south.")

  printed = answer("drive srrssrsrs; open D3 D4")
  expect printed.contains("The round is 16 stretches long")
  expect printed.ends_with(careless + waits("D3, facing south"))
  expect printed
    == answer("open D3 D4").replace("▼       │\n 3", "│       ▼\n 3") + waits("D3, facing south")
}

test "a closure, an undo and map say where the test drive waits" {
  expect answer("drive srrssr; close C1 D1")
    .ends_with("\nNot served: door 2." + waits("C1, facing east"))
  expect answer("open D3 D4; drive srrssrs; undo").ends_with(waits("D1, facing east"))
  expect answer("drive sr; map").ends_with(waits("B4, facing west"))
}

test "a test drive that has come home is still under way" {
  expect answer("drive srrsrr; close A2 B2") == answer("close A2 B2") + waits("C3, facing south")
}

test "a test drive that has made no move isn't under way" {
  expect answer("drive sr; {each("drive r", "drive")}; open D3 D4") == answer("open D3 D4")
}

test "traps draws the van where it waits, over the arrow there, and says where that is" {
  fresh = answer("traps")
  expect fresh.contains(">─┐") and fresh.count("coming from") == 2
  expect answer("drive srrssrs; traps")
    == fresh.replace("▼", "│").replace(">─┐", "►─┐") + waits("D1, facing east")
}

test "traps says where the van waits even if there are none" {
  expect answer("drive srrssrs; open D3 D4; close A2 B2; traps")
    .ends_with("\nNo traps: wherever the van can go, it can get home." + waits("D1, facing east"))
}

// Cutting a drive back

test "closing a stretch that the van has driven cuts the drive back to just before it" {
  expect toy_answer("drive s; close b1 c1; r") == toy_answer("close b1 c1; drive r")
  expect toy_answer("open b2 c2; drive srr; undo; r") == toy_answer("drive sr; r")
  expect answer("drive srrssrs; close B1 B2; r") == answer("close B1 B2; drive srrsr")
}

test "a drive is cut back to where it first used the stretch, in either direction" {
  // The first drive goes east along B2-C2 twice, and the second goes west along it and then east.
  (moves, kept) = each(("srrsrr srrsrr", "srrs"), ("srrssrrr rrrs srrsrr", "srrssrr"))
  expect answer("drive {moves}; close B2 C2; s") == answer("close B2 C2; drive {kept}; s")
}

test "reopening a stretch doesn't bring back the moves that were cut off" {
  expect answer("drive srrssrs; close B1 B2; {each("undo", "open B1 B2")}; r")
    == answer("drive srrsr")
}

test "a closure that cuts the drive back says so, and no later answer does" {
  expect answer("drive srrssrs; close B1 B2").ends_with(waits("B2, facing north"))

  cut = "drive srrsrrsrrss; close B2 C2"
  expect answer(cut)
    .ends_with("\nNot served: door 2." + cut_back("B2-C2") + waits("B2, facing north"))
  expect answer("{cut}; {each("map", "map; undo")}")
    .ends_with("\nNot served: door 2." + waits("B2, facing north"))
}

test "a closure that leaves no move of the drive says that the van is back at the depot" {
  printed = answer("drive {each("srrssrs", "srrssrsrs")}; close C3 C4")
  back = "\nThe van had driven C3-C4, so it's back at the depot."
  expect printed == answer("close C3 C4") + back
  expect printed.ends_with("\nNot served: doors 1, 2 and 3." + back)
}

test "an undo that cuts the drive back says so, and a closure off the route doesn't" {
  expect answer("drive srrssrsrss; open D3 D4; sr; undo").ends_with(waits("D3, facing south"))

  cut = "open D3 D4; drive srrssrsrss; undo"
  expect answer(cut).ends_with(cut_back("D3-D4") + waits("D3, facing south"))
  expect answer("{cut}; close A2 B2").ends_with("\nNot served: door 2." + waits("D3, facing south"))
}

test "traps forgets a drive that has been cut back to the depot" {
  cut = "drive srrssrs; close C3 C4"
  printed = answer("{cut}; traps")
  (drawing, _) = printed.cut_text("\n\n")
  expect drawing.contains("▼       │\n 3")
    and not drawing.bytes.any(c => c is '^' | '>' | 'v' | '<')
  expect printed.ends_with("\nThe van is stuck at C3 as soon as it leaves the depot.")
  expect answer("{cut}; undo; traps") == answer("traps")
}

// What leaves a drive alone, and what ends it

test "a refused change, or an undo with nothing to undo, leaves the test drive alone" {
  expect answer("drive sr; close C2 C3") == "C2-C3 has to stay open, since the van parks there."
  expect answer("drive sr; close C2 C3; undo") == "There's nothing to undo."
  expect answer("drive sr; close C2 C3; undo; r").contains("\nThe van is at B3, facing north.")
}

test "check, the hints and the score don't mention the test drive" {
  asked = each("check", "hint", "hint par", "score")
  expect answer("drive sr; {asked}") == answer(asked)
}

test "check, traps, the hints and the score don't move the test drive" {
  asked = each("check", "traps", "hint", "hint par", "score")
  expect answer("drive sr; {asked}; {each("r", "map; r")}") == answer("drive srr")
}

test "restart, town and next end the test drive" {
  (leave, fresh) = each(("restart", "map"), ("town 1", "map"), ("next", "town 2"))
  expect answer("drive sr; {leave}") == answer(fresh)
  expect answer("drive sr; {leave}; s") == answer("{fresh}; drive s")
}

test "after restart, the next move leaves the depot" {
  restarted = "drive sr; {each("restart", "town 1")}"
  expect answer(restarted).ends_with("\nNot served: door 2.")
  expect answer("{restarted}; s")
    .contains("\n   1. Leave the depot and go south to C4.\nThe van is")
}
