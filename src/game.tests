// Changing a town and looking at it, and the helpers that the game's other tests share. Those tests
// are in game_drives.tests, game_hints.tests and game_results.tests.
import ./sketch { toy_puzzle }

// These openings make their towns work. Those of towns 3 and 6 have a finish, and town 5's don't.
pub const working_town_3 = "town 3; open A1 B1; open C3 C4"
pub const working_town_5 = "town 5; open A1 B1; open C2 C3"
pub const working_town_6 = "town 6; open B1 C1; open D2 E2; open A3 A4"

// These repairs are at par.
pub const par_town_4 = "town 4; open B2 C2; open D2 D3; close D3 D4"
pub const par_town_9 = "town 9; open E1 F1; open D2 E2; open B3 B4; close C2 C3"

pub const careless = "\nA careless driver could still be trapped. Type traps to see where, or next."
pub const at_par = "\nA perfect repair, and at par. Type next for a new town."

pub fn over_par(excess: Int) -> Text {
  "\nA perfect repair, but {excess} stretches over par. Look for a shorter one, or type next."
}

// Plays commands that are separated by semicolons, and returns the answer to the last.
pub fn play_on(edit game: Game, commands: Str) -> Text {
  var last = ""
  for line in commands.split(';') { last = game.play(command.parse(line)).join("\n") }
  last
}

// A game starts in town 1, as it does for a player.
pub fn answer(commands: Str) -> Text {
  var game = Game(1)
  play_on(edit game, commands)
}

pub fn toy_answer(commands: Str) -> Text {
  var game = Game.of_puzzle(1, toy_puzzle(), Scorecard())
  play_on(edit game, commands)
}

pub fn game_after(commands: Str) -> Game {
  var game = Game(1)
  _ = play_on(edit game, commands)
  game
}

// Changes, undo and restart

test "the overview follows each change and undo" {
  expect toy_answer("map")
    .ends_with("open 1 (0 used), close 1 (0 used).\nPar: 6 stretches.\nNot served: door 2.")
  expect toy_answer("close a1 a2")
    .ends_with("close 1 (1 used).\nPar: 6 stretches.\nNot served: doors 1 and 2.")
  expect toy_answer("open b2 c2")
    .contains("open 1 (1 used), close 1 (0 used).\nPar: 6 stretches.\nEvery door is served.")
  expect toy_answer("open b2 c2; undo") == toy_answer("map")
}

test "putting a stretch back is a change of its own, and undoing both keeps the result" {
  put_back = "open D3 D4; close D3 D4"
  expect answer("{put_back}; undo") == answer("open D3 D4")
  expect answer("{put_back}; undo; undo") == answer("map")
  expect answer("{put_back}; undo; undo; undo") == "There's nothing to undo."
  expect answer("{put_back}; undo; undo; undo; score")
    == "Town 1: 1 star, round 16, par 16.\nTotal: 1 star."
}

test "refusals are explained" {
  expect toy_answer("undo") == "There's nothing to undo."
  expect toy_answer("open z1 z2") == "Z1-Z2 is outside the town."
  expect toy_answer("open a1 a2") == "A1-A2 is already open."
  expect toy_answer("close b3 b2") == "B2-B3 is already closed."
  expect toy_answer("close a1 b1") == "A1-B1 has to stay open, since the van parks there."
  expect toy_answer("open b2 b3; open b2 c2").starts_with("You have no openings left.")
  expect toy_answer("close a2 a3; close c2 c3").starts_with("You have no closures left.")
}

test "a spent allowance is the last reason to be given for a refusal" {
  spent = "close A2 B2"
  expect answer("{spent}; close C2 C3") == "C2-C3 has to stay open, since the van parks there."
  expect answer("{spent}; close A3 B3") == "A3-B3 is already closed."
  expect answer("{spent}; close D1 E1") == "D1-E1 is outside the town."
  expect answer("{spent}; close B2 C2") == "You have no closures left. Put one back, or undo."
}

test "restart gives back the same town, as it was found" {
  expect answer("town 2; close a1 a2").contains("close 1 (1 used)")
  expect answer("town 2; close a1 a2; restart") == answer("town 2")

  meddled = "open d3 d4; close b2 c2; drive s"
  expect answer("{meddled}; map").contains("open 1 (1 used), close 1 (1 used)")
  expect answer("{meddled}; restart") == answer("map")
  expect answer("{meddled}; restart; undo") == "There's nothing to undo."
  expect answer("{meddled}; restart; s") == answer("drive s")
}

test "a new town starts with its whole allowance" {
  expect toy_answer("open b2 b3; next") == answer("town 2")
}

// Looking and asking

test "par is printed under the allowance, and no change alters it" {
  set_time_limit(120s)
  (number, par) = each((1, 16), (2, 22), (3, 18), (4, 24), (5, 20), (6, 50), (9, 48), (28, 52))
  var game = Game(number)
  opening = Change { work: :open, stretch: game.works.town.closed_stretches()[0] }
  for order in [Command.map, :change(opening), :undo, :restart] {
    expect game.play(order).join("\n").contains(" used).\nPar: {par} stretches.\n")
  }
}

test "traps are drawn on the map" {
  expect toy_answer("traps").lines()[1] == " 1  ┌─────►─┬─────>─┐"
}

test "check and traps explain a closure that cuts off every door" {
  expect answer("close B4 C4; check").lines()[..4] == [
    "Door  Street  With the door on the right  With it on the left       Served",
    "1     B1-C1   east: no way there          west: cut off both ways   NO",
    "2     D2-D3   south: cut off both ways    north: cut off both ways  NO",
    "3     B3-B4   north: no way there         south: cut off both ways  NO",
  ]
  expect answer("close B4 C4; traps").ends_with(
    "The van is lost if it:"
      + "\n  goes straight at C3, coming from C2: it can get stuck at C4, facing south"
  )
}

test "help lists driving on after a change, both hints and the score" {
  expect answer("help").contains(
    each(
      "\ns r           drive on from where the van is, even after a change\n",
      "\nhint          reveal one step toward a perfect repair\n",
      "\nhint par ",
      "\nscore ",
    )
  )
}
