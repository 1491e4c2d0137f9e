// Both kinds of hint, as the player sees them.
import ./command { Command }
import ./game {
  Game, answer, at_par, game_after, over_par, par_town_4, par_town_9, play_on, toy_answer,
  working_town_3, working_town_5,
}

// Types one kind of hint as it's printed, from the verb on, for as long as it names a step. Returns
// all that it said.
fn follow(edit game: Game, kind: Command) -> List<Text> {
  var said = List<Text>()
  loop {
    said += game.play(kind)
    words = said[said.size - 1].words().list()
    at = words.find_where(word => word is "open" | "close") else break
    _ = game.play(command.parse(words[at..].join(" ")))
  }

  said
}

test "hints lead to a perfect repair" {
  expect toy_answer("hint") == "The surveyor would open B2-C2."
  expect toy_answer("open b2 b3; hint").ends_with("To follow it, close B2-B3 again.")
  expect toy_answer("open b2 c2; hint") == "Your openings will do. Now close C2-C3."
  expect toy_answer("open b2 c2; close c2 c3; hint") == "There's nothing left to mend."
}

test "a hint can be typed as it's printed" {
  closed = "close C1 D1"
  expect answer("{closed}; hint")
    == "The surveyor's repair differs from yours. To follow it, open C1-D1 again."
  expect answer("{closed}; open C1-D1 again.") == answer("{closed}; open C1 D1")
  expect answer("{closed}; open C1-D1 again.; open D3-D4.") == answer("open D3 D4")
  expect answer("{closed}; open C1-D1 again.; open D3-D4.; CLOSE D3 D4 AGAIN") == answer("map")
}

// Hints when there is a finish

test "a hint finishes the player's own repair" {
  expect answer("{working_town_3}; hint") == "Your openings will do. Now close C3-D3."
  expect answer("{working_town_3}; close C3 D3").ends_with(over_par(6))
  expect answer("{working_town_3}; close C3 D3; hint") == "There's nothing left to mend."
}

test "a hint reopens a closure that cuts off a door, and keeps the openings" {
  cut_off = "{working_town_3}; close A3 B3"
  expect answer(cut_off).ends_with("\nNot served: door 4.")
  expect answer("{cut_off}; hint") == "Your openings will do. Now open A3-B3 again."
  expect answer("{cut_off}; open A3 B3; hint") == "Your openings will do. Now close C3-D3."
}

test "a hint frees a closure that's needed elsewhere" {
  expect answer("{working_town_3}; close D1 E1; hint")
    == "Your openings will do. Now open D1-E1 again."
}

test "a hint heads for the nearest finish, which may keep a needless closure" {
  opened = "town 9; open E1 F1; open D2 E2; open B3 B4"
  expect answer("{opened}; hint") == "Your openings will do. Now close C2-C3."
  expect answer("{opened}; close E4 E5; hint") == "Your openings will do. Now close C2-C3."
  expect answer("{opened}; close E4 E5; close C2 C3").ends_with(over_par(2))
}

test "a tie between steps goes to the first junction, and then to the stretch going east" {
  expect answer("open D3 D4; hint") == "Your openings will do. Now close A2-B2."
  for closure in ["A2 B2", "B2 C2"] {
    expect answer("open D3 D4; close {closure}; hint") == "There's nothing left to mend."
  }

  opened = "town 10; open A4 B4; open C1 D1; open C2 C3; open D5 E5"
  expect answer("{opened}; hint") == "Your openings will do. Now close E2-F2."
  expect answer("{opened}; close E2 F2; hint") == "Your openings will do. Now close E3-E4."
}

// Hints when there is none

test "with no finish, a hint is given in the surveyor's name" {
  expect answer("{working_town_5}; close C1 D1; undo; hint")
    == "The surveyor's repair differs from yours. To follow it, close C2-C3 again."
  expect answer("hint") == "The surveyor would open D3-D4."
}

test "a hint keeps a closure that the nearest perfect repair has" {
  expect answer("close A2 B2; hint") == "The surveyor would open D3-D4."

  var game = game_after("close A2 B2; open A3 B3")
  expect follow(edit game, :hint) == [
    "The surveyor's repair differs from yours. To follow it, close A3-B3 again.",
    "The surveyor would open D3-D4.",
    "There's nothing left to mend.",
  ]
}

test "a hint keeps the openings that the nearest perfect repair has" {
  set_time_limit(120s)
  var game = game_after("town 14; open A1 A2; open G2 G3")
  expect follow(edit game, :hint) == [
    "The surveyor would open C3-C4.",
    "The surveyor would open C4-D4.",
    "There's nothing left to mend.",
  ]
  expect play_on(edit game, "map").ends_with(over_par(6))
}

test "in an untouched town, hints take the fewest changes" {
  set_time_limit(120s)
  var game = Game(24)
  expect follow(edit game, :hint) == [
    "The surveyor would open C2-C3.",
    "The surveyor would open D4-E4.",
    "The surveyor would open F5-G5.",
    "The surveyor would open G5-H5.",
    "Your openings will do. Now close D2-E2.",
    "There's nothing left to mend.",
  ]
}

// Hints toward par

test "hint par has no step at par, even with a needless change" {
  expect answer("{par_town_4}; hint par") == "You're at par already."
  expect answer("{par_town_9}; close E1 E2; HINT  Par") == "You're at par already."
}

test "hint par reopens, takes an opening back, opens and closes, in that order" {
  var game = game_after("{working_town_3}; close C3 D3")
  expect follow(edit game, :hint_par) == [
    "For par, open C3-D3 again.",
    "For par, close C3-C4 again.",
    "For par, open B2-B3.",
    "For par, close A3-B3.",
    "You're at par already.",
  ]
  expect game.play(:score)[0] == "Town 3: 3 stars, round 18, par 18, with hints."
}

test "a tie between steps to par goes to the first junction" {
  var game = Game(5)
  expect follow(edit game, :hint_par) == [
    "For par, open A1-B1.",
    "For par, open A3-B3.",
    "For par, close C1-D1.",
    "You're at par already.",
  ]
  expect answer("town 5; open A1 B1; open A3 B3; close D1 E1").ends_with(at_par)
}

test "hint par goes on from a perfect repair, and may leave a closure unused" {
  set_time_limit(120s)
  var game =
    game_after("town 28; open B1 C1; open G1 G2; open B4 C4; open D4 E4; close A2 B2; close G2 G3")
  expect play_on(edit game, "map").ends_with(over_par(10))
  expect follow(edit game, :hint_par) == [
    "For par, open G2-G3 again.",
    "For par, close G1-G2 again.",
    "For par, close B4-C4 again.",
    "For par, open G1-H1.",
    "For par, open C4-C5.",
    "You're at par already.",
  ]

  printed = play_on(edit game, "map")
  expect printed.contains("close 2 (1 used)") and printed.ends_with(at_par)
}

test "hint par changes nothing" {
  expect toy_answer("open b2 b3; hint par; map") == toy_answer("open b2 b3")
}
