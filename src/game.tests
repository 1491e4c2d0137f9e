import ./sketch { toy_puzzle }

// Plays commands that are separated by semicolons, and returns the answer to the last.
fn Game.answer(edit self, commands: Str) -> Text {
  var last = ""
  for line in commands.split(';') { last = @play(command.parse(line)).join("\n") }
  last
}

// A game starts in town 1, as it does for a player.
fn answer(commands: Str) -> Text {
  var game = Game(1)
  game.answer(commands)
}

fn toy_answer(commands: Str) -> Text {
  var game = Game.of_puzzle(1, toy_puzzle(), Scorecard())
  game.answer(commands)
}

fn game_after(commands: Str) -> Game {
  var game = Game(1)
  _ = game.answer(commands)
  game
}

test "the overview follows each change and undo" {
  expect toy_answer("map")
    .ends_with("open 1 (0 used), close 1 (0 used).\nPar: 6 stretches.\nNot served: door 2.")
  expect toy_answer("close a1 a2")
    .ends_with("close 1 (1 used).\nPar: 6 stretches.\nNot served: doors 1 and 2.")
  expect toy_answer("open b2 c2")
    .contains("open 1 (1 used), close 1 (0 used).\nPar: 6 stretches.\nEvery door is served.")
  expect toy_answer("open b2 c2; undo") == toy_answer("map")
}

test "refusals are explained" {
  expect toy_answer("undo") == "There's nothing to undo."
  expect toy_answer("open z1 z2") == "Z1-Z2 is outside the town."
  expect toy_answer("open a1 a2") == "A1-A2 is already open."
  expect toy_answer("close b3 b2") == "B2-B3 is already closed."
  expect toy_answer("close a1 b1") == "A1-B1 has to stay open, since the van parks there."
  expect toy_answer("open b2 b3; open b2 c2").starts_with("You have no openings left.")
  expect toy_answer("close a2 a3; close c2 c3").starts_with("You have no closures left.")
}

test "a new town starts with its whole allowance" {
  expect toy_answer("open b2 b3; next") == answer("town 2")
  expect toy_answer("open b2 b3; restart; undo") == "There's nothing to undo."
}

test "traps are drawn on the map" {
  expect toy_answer("traps").lines()[1] == " 1  ┌─────►─┬─────>─┐"
}

test "a test drive carries on from line to line, until drive starts another" {
  expect toy_answer("drive r; r; r") == toy_answer("drive s; drive rrr")
  expect toy_answer("drive")
    .ends_with("The van is at B1, facing east. It can go straight or right.")
}

test "a door counts on a test drive only once the van is home" {
  expect toy_answer("drive rrr").contains("calling at door 1")
    and not toy_answer("drive rrr").contains("served")
  expect toy_answer("drive rrrr").contains("it has served door 1.")
  expect toy_answer("drive rrrr sr").contains("it has served door 1.")
}

const stuck_advice = " Change the streets to drive on, or type drive to start again."

test "a test drive says when the van is lost, stuck or blocked" {
  expect toy_answer("drive s").ends_with("It can go right.\nThere's no way home from here.")
  expect toy_answer("drive srs").ends_with("stuck at C3, facing south." + stuck_advice)
  expect toy_answer("drive rsr")
    == toy_answer("drive r") + "\nIt stopped at move 2, since no open street goes straight here."
}

test "a stuck van is told that a change can free it" {
  expect answer("drive srrssrsrs")
    .ends_with("\nThe van is stuck at D3, facing south." + stuck_advice)
  expect answer("drive srrssrsrs; close C3 C4; s")
    .contains("\nThe van is stuck at C3, facing south.{stuck_advice}\n")
}

test "help says that the van can drive on after a change" {
  expect answer("help")
    .contains("\ns r           drive on from where the van is, even after a change\n")
}

test "a test drive warns from its start if the van could never get back to the depot" {
  expect toy_answer("close b1 b2; drive")
    .ends_with("The van is at B1, facing east. It can go straight.\nThere's no way home from here.")
  expect toy_answer("close a1 a2; drive")
    .ends_with("It can go straight or right.\nThere's no way home from here.")
}

test "a test drive goes on through a stretch that's opened ahead of it" {
  mended = "drive srrssrsrs; open D3 D4"
  expect answer("{mended}; s") == answer("open D3 D4; drive srrssrsrs s")
  expect answer("{mended}; s").ends_with(
    "\n   5. Turn right at D1 and go south to D4, calling at door 2."
      + "\nThe van is at D4, facing south. It can go right."
  )
  expect answer("{mended}; s; rsrsrr")
    .contains("\nBy getting home, it has served doors 1, 2 and 3.\n")
}

test "a test drive is blocked by a stretch that's closed ahead of it" {
  blocked = "drive srrssr; close C1 D1; s"
  expect answer(blocked).ends_with(
    "\nThe van is at C1, facing east. It can go right."
      + "\nIt stopped at move 1, since no open street goes straight here."
  )
  expect answer("{blocked}; r").contains("\nThe van is at C2, facing south.")
}

test "a test drive's warnings are about the town as it now stands" {
  safe = "open D3 D4; drive srrssrs"
  expect answer(safe).ends_with("\nThe van is at D1, facing east. It can go right.")
  expect answer("{safe}; undo; r")
    .ends_with("at D2, facing south. It can go straight.\nThere's no way home from here.")
  expect answer("{safe}; undo; r; open D3 D4; s")
    .ends_with("\nThe van is at D3, facing south. It can go straight.")
}

test "a test drive keeps the doors that it served before a change" {
  expect answer("drive srrsrr; close A2 B2; s").ends_with(
    "\n   5. Turn right at C2 and go south to C4.\nBy getting home, it has served door 3."
      + "\nThe van is at C4, facing south. It can go right."
  )
}

test "a refused change, or an undo with nothing to undo, leaves the test drive alone" {
  expect answer("drive sr; close C2 C3") == "C2-C3 has to stay open, since the van parks there."
  expect answer("drive sr; close C2 C3; undo") == "There's nothing to undo."
  expect answer("drive sr; close C2 C3; undo; r").contains("\nThe van is at B3, facing north.")
}

test "closing a stretch that the van has driven cuts the drive back to just before it" {
  expect toy_answer("drive s; close b1 c1; r") == toy_answer("close b1 c1; drive r")
  expect toy_answer("open b2 c2; drive srr; undo; r") == toy_answer("drive sr; r")
  expect answer("drive srrssrs; close B1 B2; r") == answer("close B1 B2; drive srrsr")
}

test "a drive is cut back to where it first used the stretch, in either direction" {
  // The first drive goes east along B2-C2 twice, and the second goes west along it and then east.
  (moves, kept) = each(("srrsrr srrsrr", "srrs"), ("srrssrrr rrrs srrsrr", "srrssrr"))
  expect answer("drive {moves}; close B2 C2; s") == answer("close B2 C2; drive {kept}; s")
}

test "reopening a stretch doesn't bring back the moves that were cut off" {
  expect answer("drive srrssrs; close B1 B2; {each("undo", "open B1 B2")}; r")
    == answer("drive srrsr")
}

fn waits(place: Str) -> Text { "\nThe test drive waits at {place}." }

test "a change draws the van where it waits, with no arrows, and says so after the verdict" {
  expect answer("drive srrssrsrs").contains("\nThe van is stuck at D3, facing south.")

  printed = answer("drive srrssrsrs; open D3 D4")
  expect printed.contains("The round is 16 stretches long")
  expect printed.ends_with(careless + waits("D3, facing south"))
  expect printed
    == answer("open D3 D4").replace("▼       │\n 3", "│       ▼\n 3") + waits("D3, facing south")
}

test "a closure, an undo and map say where the test drive waits" {
  expect answer("drive srrssr; close C1 D1")
    .ends_with("\nNot served: door 2." + waits("C1, facing east"))
  expect answer("open D3 D4; drive srrssrs; undo").ends_with(waits("D1, facing east"))
  expect answer("drive sr; map").ends_with(waits("B4, facing west"))
}

test "a test drive that has come home is still under way" {
  expect answer("drive srrsrr; close A2 B2") == answer("close A2 B2") + waits("C3, facing south")
}

test "a test drive that has made no move isn't under way" {
  expect answer("drive sr; {each("drive r", "drive")}; open D3 D4") == answer("open D3 D4")
}

test "a drive that's cut back says where it now waits, unless no move is left" {
  expect answer("drive srrssrs; close B1 B2").ends_with(waits("B2, facing north"))
  expect answer("drive srrssrsrss; open D3 D4; sr; undo").ends_with(waits("D3, facing south"))
  expect answer("drive srrssrs; close C3 C4")
    == answer("close C3 C4") + "\nThe van had driven C3-C4, so it's back at the depot."
}

fn cut_back(name: Str) -> Text {
  "\nThe van had driven {name}, so its drive is cut back to just before that."
}

test "a closure that cuts the drive back says so, and no later answer does" {
  cut = "drive srrsrrsrrss; close B2 C2"
  expect answer(cut)
    .ends_with("\nNot served: door 2." + cut_back("B2-C2") + waits("B2, facing north"))
  expect answer("{cut}; {each("map", "map; undo")}")
    .ends_with("\nNot served: door 2." + waits("B2, facing north"))
}

test "a closure that leaves no move of the drive says that the van is back at the depot" {
  expect answer("drive srrssrsrs; close C3 C4").ends_with(
    "\nNot served: doors 1, 2 and 3.\nThe van had driven C3-C4, so it's back at the depot."
  )
}

test "an undo that cuts the drive back says so, and a closure off the route doesn't" {
  cut = "open D3 D4; drive srrssrsrss; undo"
  expect answer(cut).ends_with(cut_back("D3-D4") + waits("D3, facing south"))
  expect answer("{cut}; close A2 B2").ends_with("\nNot served: door 2." + waits("D3, facing south"))
}

test "traps draws the van where it waits, over the arrow there, and says where that is" {
  fresh = answer("traps")
  expect fresh.contains(">─┐") and fresh.count("coming from") == 2
  expect answer("drive srrssrs; traps")
    == fresh.replace("▼", "│").replace(">─┐", "►─┐") + waits("D1, facing east")
}

test "traps says where the van waits even if there are none" {
  expect answer("drive srrssrs; open D3 D4; close A2 B2; traps")
    .ends_with("\nNo traps: wherever the van can go, it can get home." + waits("D1, facing east"))
}

test "check, the hints and the score don't mention the test drive" {
  asked = each("check", "hint", "hint par", "score")
  expect answer("drive sr; {asked}") == answer("{asked}")
}

test "check, traps, the hints and the score don't move the test drive" {
  asked = each("check", "traps", "hint", "hint par", "score")
  expect answer("drive sr; {asked}; map; r") == answer("drive srr")
}

test "restart, town and next end the test drive" {
  (leave, fresh) = each(("restart", "town 1"), ("town 1", "town 1"), ("next", "town 2"))
  expect answer("drive sr; {leave}") == answer(fresh)
  expect answer("drive sr; {leave}; s") == answer("{fresh}; drive s")
}

test "after restart, the next move leaves the depot" {
  restarted = "drive sr; {each("restart", "town 1")}"
  expect answer(restarted).ends_with("\nNot served: door 2.")
  expect answer("{restarted}; s")
    .contains("\n   1. Leave the depot and go south to C4.\nThe van is")
}

test "hints lead to a perfect repair" {
  expect toy_answer("hint") == "The surveyor would open B2-C2."
  expect toy_answer("open b2 b3; hint").ends_with("To follow it, close B2-B3 again.")
  expect toy_answer("open b2 c2; hint") == "Your openings will do. Now close C2-C3."
  expect toy_answer("open b2 c2; close c2 c3; hint") == "There's nothing left to mend."
}

// These openings work, and aren't the surveyor's. Only town 3's have a finish.
const own_town_3 = "town 3; open A1 B1; open C3 C4"
const own_town_5 = "town 5; open A1 B1; open C2 C3"

test "a hint finishes the player's own repair" {
  expect answer("{own_town_3}; hint") == "Your openings will do. Now close C3-D3."
  expect answer("{own_town_3}; close C3 D3").ends_with(over_par(6))
  expect answer("{own_town_3}; close C3 D3; hint") == "There's nothing left to mend."
}

test "a hint reopens a closure that cuts off a door, and keeps the openings" {
  cut_off = "{own_town_3}; close A3 B3"
  expect answer(cut_off).ends_with("\nNot served: door 4.")
  expect answer("{cut_off}; hint") == "Your openings will do. Now open A3-B3 again."
  expect answer("{cut_off}; open A3 B3; hint") == "Your openings will do. Now close C3-D3."
}

test "a hint frees a closure that's needed elsewhere" {
  expect answer("{own_town_3}; close D1 E1; hint") == "Your openings will do. Now open D1-E1 again."
}

test "with no finish, a hint is given in the surveyor's name" {
  expect answer("{own_town_5}; close C1 D1; undo; hint")
    == "The surveyor's repair differs from yours. To follow it, close C2-C3 again."
  expect answer("hint") == "The surveyor would open D3-D4."
}

test "a hint heads for the nearest finish, which may keep a needless closure" {
  opened = "town 9; open E1 F1; open D2 E2; open B3 B4"
  expect answer("{opened}; hint") == "Your openings will do. Now close C2-C3."
  expect answer("{opened}; close E4 E5; hint") == "Your openings will do. Now close C2-C3."
  expect answer("{opened}; close E4 E5; close C2 C3").ends_with(over_par(2))
}

test "a tie between steps goes to the first junction, and then to the stretch going east" {
  expect answer("open D3 D4; hint") == "Your openings will do. Now close A2-B2."
  for closure in ["A2 B2", "B2 C2"] {
    expect answer("open D3 D4; close {closure}; hint") == "There's nothing left to mend."
  }

  opened = "town 10; open A4 B4; open C1 D1; open C2 C3; open D5 E5"
  expect answer("{opened}; hint") == "Your openings will do. Now close E2-F2."
  expect answer("{opened}; close E2 F2; hint") == "Your openings will do. Now close E3-E4."
}

test "the verdict asks for other openings, wherever it's printed, if there's no finish" {
  printed =
    answer(own_town_5 + each("", "; check", "; map", "; close C1 D1", "; close C1 D1; undo"))
  expect printed.contains("The town works!")
  expect printed.ends_with(
    "to the depot.\nTraps remain. A perfect repair needs other openings. Try some, or type next."
  )
}

test "the verdict doesn't ask for other openings if there's a finish, even with no closure left" {
  expect answer(own_town_3 + each("", "; close D1 E1"))
    .ends_with("\nA careless driver could still be trapped. Type traps to see where, or next.")
}

const careless = "\nA careless driver could still be trapped. Type traps to see where, or next."
const at_par = "\nA perfect repair, and at par. Type next for a new town."

fn over_par(excess: Int) -> Text {
  "\nA perfect repair, but {excess} stretches over par. Look for a shorter one, or type next."
}

const own_town_6 = "town 6; open B1 C1; open D2 E2; open A3 A4"
const par_town_4 = "town 4; open B2 C2; open D2 D3; close D3 D4"
const par_town_9 = "town 9; open E1 F1; open D2 E2; open B3 B4; close C2 C3"

// The doors that the printed round calls at, in order.
fn calls(printed: Str) -> List<Int> {
  lists = printed.lines().filter_map(line => line.cut_text("calling at").1)
  lists.join(" ").words().filter_map(word => word.first_bytes(1).to_int())
}

test "the round is a shortest one, and goes straight where there's a tie" {
  expect answer(par_town_4).contains("The round is 24 stretches long")
  expect calls(answer(par_town_4)) == [4, 1, 2, 3]

  expect answer(own_town_3).contains("The round is 24 stretches long")
  expect answer(own_town_3).contains("2. Turn right at C2 and go south to C4")
  expect calls(answer(own_town_3)) == [3, 4, 1, 2]

  expect answer(par_town_9).contains("The round is 48 stretches long")
  expect calls(answer(par_town_9)) == [2, 1, 6, 4, 3, 5]
}

test "par is printed under the allowance, and no change alters it" {
  set_time_limit(120s)
  (number, par) = each((1, 16), (2, 22), (3, 18), (4, 24), (5, 20), (6, 50), (9, 48), (28, 52))
  var game = Game(number)
  opening = Change { work: :open, stretch: game.works.town.closed_stretches()[0] }
  for order in [Command.map, :change(opening), :undo, :restart] {
    expect game.play(order).join("\n").contains(" used).\nPar: {par} stretches.\n")
  }
}

test "the verdict on a perfect repair says how it compares with par" {
  expect answer(par_town_4 + each("", "; check", "; map")).ends_with(at_par)
  expect answer("open D3 D4; close B2 C2").ends_with(over_par(2))
}

test "a repair is still at par with a needless change" {
  expect answer("{par_town_9}; close E1 E2").ends_with(at_par)
}

test "a town with traps is never at par, however short its round" {
  (commands, length) = each(("open D3 D4", 16), (own_town_6, 42))
  printed = answer(commands)
  expect printed.contains("The round is {length} stretches long") and printed.ends_with(careless)
}

// Types one kind of hint as it's printed, from the verb on, for as long as it names a step. Returns
// all that it said.
fn Game.follow(edit self, kind: Command) -> List<Text> {
  var said = List<Text>()
  loop {
    said += @play(kind)
    words = said[said.size - 1].words().list()
    at = words.find_where(word => word is "open" | "close") else break
    _ = @play(command.parse(words[at..].join(" ")))
  }

  said
}

test "a hint can be typed as it's printed" {
  closed = "close C1 D1"
  expect answer("{closed}; hint")
    == "The surveyor's repair differs from yours. To follow it, open C1-D1 again."
  expect answer("{closed}; open C1-D1 again.") == answer("{closed}; open C1 D1")
  expect answer("{closed}; open C1-D1 again.; open D3-D4.") == answer("open D3 D4")
  expect answer("{closed}; open C1-D1 again.; open D3-D4.; CLOSE D3 D4 AGAIN") == answer("map")
}

test "a hint keeps a closure that the nearest perfect repair has" {
  expect answer("close A2 B2; hint") == "The surveyor would open D3-D4."

  var game = game_after("close A2 B2; open A3 B3")
  expect game.follow(:hint) == [
    "The surveyor's repair differs from yours. To follow it, close A3-B3 again.",
    "The surveyor would open D3-D4.",
    "There's nothing left to mend.",
  ]
}

test "a hint keeps the openings that the nearest perfect repair has" {
  set_time_limit(120s)
  var game = game_after("town 14; open A1 A2; open G2 G3")
  expect game.follow(:hint) == [
    "The surveyor would open C3-C4.",
    "The surveyor would open C4-D4.",
    "There's nothing left to mend.",
  ]
  expect game.answer("map").ends_with(over_par(6))
}

test "in an untouched town, hints take the fewest changes" {
  set_time_limit(120s)
  var game = Game(24)
  expect game.follow(:hint) == [
    "The surveyor would open C2-C3.",
    "The surveyor would open D4-E4.",
    "The surveyor would open F5-G5.",
    "The surveyor would open G5-H5.",
    "Your openings will do. Now close D2-E2.",
    "There's nothing left to mend.",
  ]
}

test "hint par has no step at par, even with a needless change" {
  expect answer("{par_town_4}; hint par") == "You're at par already."
  expect answer("{par_town_9}; close E1 E2; HINT  Par") == "You're at par already."
}

test "hint par reopens, takes an opening back, opens and closes, in that order" {
  var game = game_after("{own_town_3}; close C3 D3")
  expect game.follow(:hint_par) == [
    "For par, open C3-D3 again.",
    "For par, close C3-C4 again.",
    "For par, open B2-B3.",
    "For par, close A3-B3.",
    "You're at par already.",
  ]
  expect game.play(:score)[0] == "Town 3: 3 stars, round 18, par 18, with hints."
}

test "a tie between steps to par goes to the first junction" {
  var game = Game(5)
  expect game.follow(:hint_par) == [
    "For par, open A1-B1.",
    "For par, open A3-B3.",
    "For par, close C1-D1.",
    "You're at par already.",
  ]
  expect answer("town 5; open A1 B1; open A3 B3; close D1 E1").ends_with(at_par)
}

test "hint par goes on from a perfect repair, and may leave a closure unused" {
  set_time_limit(120s)
  var game =
    game_after("town 28; open B1 C1; open G1 G2; open B4 C4; open D4 E4; close A2 B2; close G2 G3")
  expect game.answer("map").ends_with(over_par(10))
  expect game.follow(:hint_par) == [
    "For par, open G2-G3 again.",
    "For par, close G1-G2 again.",
    "For par, close B4-C4 again.",
    "For par, open G1-H1.",
    "For par, open C4-C5.",
    "You're at par already.",
  ]

  printed = game.answer("map")
  expect printed.contains("close 2 (1 used)") and printed.ends_with(at_par)
}

test "hint par changes nothing, and doesn't end a test drive" {
  expect toy_answer("open b2 b3; hint par; map") == toy_answer("open b2 b3")
  expect toy_answer("drive r; hint par; r") == toy_answer("drive rr")
}

test "a town earns a star for working, two when it's perfect, and three at par" {
  expect answer("score") == "Total: 0 stars."
  expect answer("open A3 B3; hint; score") == "Total: 0 stars."
  expect answer("open D3 D4; score") == "Town 1: 1 star, round 16, par 16.\nTotal: 1 star."
  expect answer("open D3 D4; close B2 C2; score")
    == "Town 1: 2 stars, round 18, par 16.\nTotal: 2 stars."
  expect answer("{par_town_4}; hint par; score")
    == "Town 4: 3 stars, round 24, par 24.\nTotal: 3 stars."
}

test "a hint counts only if it named a step before the result was reached" {
  over = "open D3 D4; close B2 C2"
  expect answer("{over}; hint; undo; close A2 B2; score")
    .starts_with("Town 1: 3 stars, round 16, par 16.")
  expect answer("{over}; hint par; undo; close A2 B2; score")
    .starts_with("Town 1: 3 stars, round 16, par 16, with hints.")
  expect answer("{over}; hint par; undo; close B2 C2; score")
    .starts_with("Town 1: 2 stars, round 18, par 16.")
}

test "more stars beat a shorter round, and restart keeps the result" {
  var game = game_after(own_town_6)
  expect game.play(:score)[0] == "Town 6: 1 star, round 42, par 50."
  expect game.answer("close B2 C2; close D3 E3; score").lines()[0]
    == "Town 6: 3 stars, round 50, par 50."
  expect game.answer("restart; score").lines()[0] == "Town 6: 3 stars, round 50, par 50."
}

test "results and hints outlast undo, restart, next and town" {
  second = "town 2; open B3 B4; close A3 B3; restart; hint; open B3 B4; close A3 B3"
  expect answer("{second}; town 1; hint; next; town 1; open D3 D4; undo; score").lines() == [
    "Town 1: 1 star, round 16, par 16, with hints.",
    "Town 2: 3 stars, round 22, par 22.",
    "Total: 4 stars.",
  ]
}

test "score doesn't end a test drive" {
  expect toy_answer("drive r; score; r") == toy_answer("drive rr")
}

test "help lists both hints and the score" {
  expect answer("help").contains(
    each("\nhint          reveal one step toward a perfect repair\n", "\nhint par ", "\nscore ")
  )
}

const readme: Str = embed "../README.md"

// The command that README.md puts in backticks just before these words.
fn readme_command(words: Str) -> Command {
  (before, some(_)) = readme.cut_text("` {words}") else panic("README.md doesn't say this")
  (_, some(line)) = before.cut_last('`') else panic("the backticks aren't paired")
  command.parse(line)
}

// The picture is indented by 4 columns, and takes up the next 32. Its key is to the right of that.
fn without_key(line: Str) -> Text {
  line.char_list()[4..].first_items(32).map(symbol => "{symbol}").join("").trim_end()
}

test "README.md shows town 1, and how to repair it" {
  var game = Game(1)
  drawn = game.draw(arrows: []).filter(line => not line.is_empty())
  (_, some(rest)) = readme.cut_text("this is town 1:\n\n") else panic("README.md has no picture")
  expect rest.cut_text("\n\n").0.lines().map(line => without_key(line)) == drawn

  expect readme.contains("The van can get to door 2, but is then stuck at D3.")
  expect game.play(:map).last() == "Not served: door 2."
  expect game.play(:traps).any(line => line.ends_with("stuck at D3, facing south"))

  working = game.play(readme_command("makes the town work"))
  expect working[working.size - 1].starts_with("A careless driver")
  perfect = game.play(readme_command("makes the repair perfect"))
  expect perfect[perfect.size - 1].starts_with("A perfect repair")
}

test "restart gives back the same town, as it was found" {
  expect answer("town 2; close a1 a2").contains("close 1 (1 used)")
  expect answer("town 2; close a1 a2; restart") == answer("town 2")
}

test "restart takes back every change, and leaves nothing to undo" {
  meddled = "open d3 d4; close b2 c2; drive s"
  expect answer("{meddled}; map").contains("open 1 (1 used), close 1 (1 used)")
  expect answer("{meddled}; restart") == answer("map")
  expect answer("{meddled}; restart; undo") == "There's nothing to undo."
  expect answer("{meddled}; restart; s") == answer("drive s")
}

test "putting a stretch back is a change of its own, and undoing both keeps the result" {
  put_back = "open D3 D4; close D3 D4"
  expect answer("{put_back}; undo") == answer("open D3 D4")
  expect answer("{put_back}; undo; undo") == answer("map")
  expect answer("{put_back}; undo; undo; undo") == "There's nothing to undo."
  expect answer("{put_back}; undo; undo; undo; score")
    == "Town 1: 1 star, round 16, par 16.\nTotal: 1 star."
}

test "a spent allowance is the last reason to be given for a refusal" {
  spent = "close A2 B2"
  expect answer("{spent}; close C2 C3") == "C2-C3 has to stay open, since the van parks there."
  expect answer("{spent}; close A3 B3") == "A3-B3 is already closed."
  expect answer("{spent}; close D1 E1") == "D1-E1 is outside the town."
  expect answer("{spent}; close B2 C2") == "You have no closures left. Put one back, or undo."
}

test "check and traps explain a closure that cuts off every door" {
  expect answer("close B4 C4; check").lines()[..4] == [
    "Door  Street  With the door on the right  With it on the left       Served",
    "1     B1-C1   east: no way there          west: cut off both ways   NO",
    "2     D2-D3   south: cut off both ways    north: cut off both ways  NO",
    "3     B3-B4   north: no way there         south: cut off both ways  NO",
  ]
  expect answer("close B4 C4; traps").ends_with(
    "The van is lost if it:"
      + "\n  goes straight at C3, coming from C2: it can get stuck at C4, facing south"
  )
}

test "traps forgets a drive that has been cut back to the depot" {
  cut = "drive srrssrs; close C3 C4"
  printed = answer("{cut}; traps")
  (drawing, _) = printed.cut_text("\n\n")
  expect drawing.contains("▼       │\n 3")
    and not drawing.bytes.any(c => c is '^' | '>' | 'v' | '<')
  expect printed.ends_with("\nThe van is stuck at C3 as soon as it leaves the depot.")
  expect answer("{cut}; undo; traps") == answer("traps")
}
