// The only module that reads or prints anything.
import cli
import io
import ./command
import ./game { Game }
import ./report
import ./towns { TownNumber }

// A maze repair puzzle for a delivery van that can't turn left.
data Options {
  town: TownNumber = 1,  // the town to start in; they grow at 3, 6 and 10
}

Options is cli.Cli { town as "TOWN" }

fn main() -> u8 {
  options = cli.read<Options>("no-left-turn") catch e { return cli.report(e) }
  play(options.town) catch e { return io.report(1, "no-left-turn: {e}") }
  0
}

fn play(first_town: TownNumber) {
  var session = Game(first_town), input = io.stdin()
  print([report.welcome, "", command.help])
  print(session.overview())

  while input.read_line() is some(line) {
    if line.trim().is_empty() { continue }
    order = command.parse(line) catch mistake {
      print([mistake.message])
      continue
    }

    print(session.play(order))
    if order is :quit { return }
  }
}

// A blank line ends each answer.
fn print(lines: [Text]) {
  for line in lines { Console.print(line) }
  Console.print("")
}
