// The round, the verdict and the score, as the player sees them.
import ./game {
  answer, at_par, careless, game_after, over_par, par_town_4, par_town_9, play_on, working_town_3,
  working_town_5, working_town_6,
}

// The doors that the printed round calls at, in order.
fn calls(printed: Str) -> List<Int> {
  lists = printed.lines().filter_map(line => line.cut_text("calling at").1)
  lists.join(" ").words().filter_map(word => word.first_bytes(1).to_int())
}

// The round and the verdict

test "the round is a shortest one, and goes straight where there's a tie" {
  expect answer(par_town_4).contains("The round is 24 stretches long")
  expect calls(answer(par_town_4)) == [4, 1, 2, 3]

  expect answer(working_town_3).contains("The round is 24 stretches long")
  expect answer(working_town_3).contains("2. Turn right at C2 and go south to C4")
  expect calls(answer(working_town_3)) == [3, 4, 1, 2]

  expect answer(par_town_9).contains("The round is 48 stretches long")
  expect calls(answer(par_town_9)) == [2, 1, 6, 4, 3, 5]
}

test "the verdict asks for other openings, wherever it's printed, if there's no finish" {
  printed =
    answer(working_town_5 + each("", "; check", "; map", "; close C1 D1", "; close C1 D1; undo"))
  expect printed.contains("The town works!")
  expect printed.ends_with(
    "to the depot.\nTraps remain. A perfect repair needs other openings. Try some, or type next."
  )
}

test "the verdict doesn't ask for other openings if there's a finish, even with no closure left" {
  expect answer(working_town_3 + each("", "; close D1 E1")).ends_with(careless)
}

test "the verdict on a perfect repair says how it compares with par" {
  expect answer(par_town_4 + each("", "; check", "; map")).ends_with(at_par)
  expect answer("open D3 D4; close B2 C2").ends_with(over_par(2))
}

test "a repair is still at par with a needless change" {
  expect answer("{par_town_9}; close E1 E2").ends_with(at_par)
}

test "a town with traps is never at par, however short its round" {
  (commands, length) = each(("open D3 D4", 16), (working_town_6, 42))
  printed = answer(commands)
  expect printed.contains("The round is {length} stretches long") and printed.ends_with(careless)
}

// The score

test "a town earns a star for working, two when it's perfect, and three at par" {
  expect answer("score") == "Total: 0 stars."
  expect answer("open A3 B3; hint; score") == "Total: 0 stars."
  expect answer("open D3 D4; score") == "Town 1: 1 star, round 16, par 16.\nTotal: 1 star."
  expect answer("open D3 D4; close B2 C2; score")
    == "Town 1: 2 stars, round 18, par 16.\nTotal: 2 stars."
  expect answer("{par_town_4}; hint par; score")
    == "Town 4: 3 stars, round 24, par 24.\nTotal: 3 stars."
}

test "a hint counts only if it named a step before the result was reached" {
  over = "open D3 D4; close B2 C2"
  expect answer("{over}; hint; undo; close A2 B2; score")
    .starts_with("Town 1: 3 stars, round 16, par 16.")
  expect answer("{over}; hint par; undo; close A2 B2; score")
    .starts_with("Town 1: 3 stars, round 16, par 16, with hints.")
  expect answer("{over}; hint par; undo; close B2 C2; score")
    .starts_with("Town 1: 2 stars, round 18, par 16.")
}

test "more stars beat a shorter round, and restart keeps the result" {
  var game = game_after(working_town_6)
  expect game.play(:score)[0] == "Town 6: 1 star, round 42, par 50."
  expect play_on(edit game, "close B2 C2; close D3 E3; score").lines()[0]
    == "Town 6: 3 stars, round 50, par 50."
  expect play_on(edit game, "restart; score").lines()[0] == "Town 6: 3 stars, round 50, par 50."
}

test "results and hints outlast undo, restart, next and town" {
  second = "town 2; open B3 B4; close A3 B3; restart; hint; open B3 B4; close A3 B3"
  expect answer("{second}; town 1; hint; next; town 1; open D3 D4; undo; score").lines() == [
    "Town 1: 1 star, round 16, par 16, with hints.",
    "Town 2: 3 stars, round 22, par 22.",
    "Total: 4 stars.",
  ]
}
