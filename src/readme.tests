// Holds README.md's example to what the game really does.
import server/scenarios { run_command }
import ./game { answer, at_par, careless, over_par }
import ./main

const readme: Str = embed "../README.md"

fn example() -> Str {
  (_, some(rest)) = readme.cut_text("```text\n") else panic("README.md has no example")
  rest.cut_text("\n```").0
}

// The command that README.md puts in backticks just before these words.
fn command_before(words: Str) -> Str {
  (before, some(_)) = readme.cut_text("` {words}") else panic("README.md doesn't say this")
  (_, some(line)) = before.cut_last('`') else panic("the backticks aren't paired")
  line
}

test "the example runs as it's shown" with scenarios {
  scenarios.run(main.main, autostart: false, () => {
    parts = example().split_text("\n\n> ").list()
    expect parts.size > 1

    var typed = "", printed = run_command("").stdout
    expect printed.ends_with("stop playing\n\n{parts[0]}\n\n")
    for part in parts[1..] {
      (line, some(shown)) = part.cut('\n') else panic("a line has no answer")
      typed += "{line}\n"
      printed += "{shown}\n\n"
      expect run_command("", input: typed).stdout == printed
    }
  })
}

test "what's said around the example is true" {
  expect readme.replace("\n", " ").contains("The van can get to door 2, but is then stuck at D3.")
  expect answer("map").ends_with("\nNot served: door 2.")
  expect answer("traps").lines().any(line => line.ends_with("stuck at D3, facing south"))

  typed = example().lines().filter_map(line => line.strip_prefix("> ")).join("; ")
  expect answer("{typed}; map").ends_with(careless)
  perfect = command_before("makes the repair perfect, but 2 stretches over par")
  expect answer("{typed}; {perfect}").ends_with(over_par(2))
  expect answer("{typed}; {command_before("reaches par")}").ends_with(at_par)
}
