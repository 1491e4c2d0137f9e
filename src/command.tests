import ./roadworks { Work }
import ./sketch { stretch }
import ./streets { Streets }

test "a stretch can be named from either end, in either case, with or without a hyphen" {
  line = each("open B2 C2", "OPEN c2-b2", "  open\tb2 - C2 ")
  expect parse(line) == :change(Change { work: :open, stretch: stretch("B2 C2") })
}

test "each mistake is named" {
  expect parse(
    each("close", "close B2", "close B2 B2", "close B2 C3", "close A1 B1 C1")
  ) fails :bad_stretch
  expect parse(
    each("town", "town 0", "town -1", "town x", "town 99999999999999999999")
  ) fails :bad_town
  expect parse(each("", "fly", "undo twice")) fails :unknown
  expect parse([0xff]) fails :unknown
}

test "any change reads back from each way that a hint can end" {
  (work, ending) = (each(Work.all), each("", ".", " again", " again."))
  for part in Streets(26, 26).stretches() {
    expect parse("{work.name} {part.name()}{ending}") == :change(Change { work, stretch: part })
  }
}

test "nothing may follow a stretch but one again, and one full stop that ends the last word" {
  work = each("open", "close")
  rest = each(
    "again",
    "again.",
    ".",
    "again D3-D4",
    "D3 again D4",
    "D3. D4",
    "D3-D4 again again",
    "D3-D4. again",
    "D3-D4. again.",
    "D3-D4 now",
    "D3-D4 now.",
    "D3-D4..",
    "D3-D4 again..",
    "D3-D4 .",
    "D3-D4 again .",
    "D3-D4again",
    "D3-D4-again",
    "D3-D4 again-",
  )
  expect parse("{work} {rest}") fails :bad_stretch
}

test "no other command takes again or a full stop" {
  ending = each(".", " again")
  expect parse(each("undo", "hint", "hint par", "drive s", "s r") + ending) fails :unknown
  expect parse("town 3" + ending) fails :bad_town
}

test "no line makes the parser panic" (rest: List<u8>) {
  _ = parse(concat([each("", "open ", "open a1 b", "town "), rest])) catch _ { return }
}

test "moves are words or initials, and never left or back" {
  expect parse("drive") == :drive([])
  expect parse("drive sr right") == :drive([:straight, :right, :right])
  expect parse("Straight r") == :steer([:straight, :right])
  expect parse(each("left", "l", "drive ssl")) fails :left_turn
  expect parse(each("back", "drive s reverse")) fails :reversal
}

test "any line of moves is read in order, and one left turn spoils it" (moves: List<Move>, at: u8) {
  var words: List<Text> = moves.map(move => move.name[..1])
  separator = each("", " ")
  expect parse("drive {words.join(separator)}") == :drive(moves)

  words.insert(Int(at) % (words.size + 1), "l")
  expect parse("drive {words.join(separator)}") fails :left_turn
}
