// Reads a line that the player typed.
import ./grid { Junction, Lane, Move, Stretch }
import ./roadworks { Change }
import ./towns { TownNumber }

pub type Command =
  | change(Change)
  | undo
  | restart
  | map
  | check
  | traps
  | drive(List<Move>)
  | steer(List<Move>)
  | hint
  | hint_par
  | score
  | next_town
  | town(TownNumber)
  | help
  | quit

pub table Mistake | message: Str {
  unknown         | "That isn't a command. Type help to see them all."
  bad_stretch     | "Name a stretch by its two neighboring junctions, as in B2 C2."
  bad_town        | "Give a town's number, from 1 up, as in town 3."
  left_turn       | "The van can't turn left. Three rights will have to do."
  reversal        | "The van can't reverse. Type drive to start again from the depot."
}

pub const help = """
  open B2 C2    open the stretch between two neighboring junctions
  close B2 C2   close it; putting a stretch back as it was refunds the change
  undo          take back the last change, or all of them with restart
  map           show the town again
  check         try each door from both headings
  traps         show where the van would become trapped
  drive s s r   test-drive from the depot, with s for straight and r for right
  s r           drive on from where the van is, even after a change
  hint          reveal one step toward a perfect repair
  hint par      reveal one step toward a repair at par
  score         list your best result in each town
  next          move on to the next town, or to any with town 7
  quit          stop playing
  """

// Case doesn't matter.
pub fn parse(line: [u8]) -> Command {
  text = line.utf8() else fail Mistake.unknown
  lowered = text.lower_ascii()
  words = lowered.words().list()
  match words {
    ["open", ..] => :change(Change { work: :open, stretch: parse_stretch(words[1..]) })
    ["close", ..] => :change(Change { work: :close, stretch: parse_stretch(words[1..]) })
    ["undo"] => :undo
    ["restart"] => :restart
    ["map"] => :map
    ["check"] => :check
    ["traps"] => :traps
    ["drive", ..] => :drive(parse_moves(words[1..]))
    ["hint"] => :hint
    ["hint", "par"] => :hint_par
    ["score"] => :score
    ["next"] => :next_town
    ["town", ..] => :town(parse_town(words[1..]))
    ["help"] | ["?"] => :help
    ["quit"] | ["exit"] | ["q"] => :quit
    [] => fail Mistake.unknown
    else => :steer(parse_moves(words))
  }
}

// Accepts "B2 C2", and "B2-C2", which is how stretches are printed.
fn parse_stretch(words: [Str]) -> Stretch {
  spaced = without_hint_ending(words.join(" ")).replace("-", " ")
  junctions = spaced.words().map(name => Junction.parse(name))
  [some(from), some(to)] = junctions else fail Mistake.bad_stretch
  lane = Lane.between(from, to) else fail Mistake.bad_stretch
  lane.stretch()
}

// So that a hint can be typed as it's printed, "again" may follow the stretch, and the last word
// may end with a full stop. No hint has a full stop that stands alone, so that's left in to be
// refused.
fn without_hint_ending(text: Str) -> Str {
  sentence = if text.ends_with(" .") { text } else { text.trim_suffix(".") }
  sentence.trim_suffix(" again")
}

fn parse_town(words: [Str]) -> TownNumber {
  [digits] = words else fail Mistake.bad_town
  number = digits.to_int() else fail Mistake.bad_town
  TownNumber.of(number) else fail Mistake.bad_town
}

// Accepts whole words, and runs of initials such as "ssr".
fn parse_moves(words: [Str]) -> List<Move> {
  var moves = List<Move>()
  for word in words {
    if Move.from_name(word) is some(move) {
      moves.push(move)
    } else if word.bytes.all(letter => letter is 's' | 'r') {
      for letter in word.bytes {
        moves.push(if letter == 's' { :straight } else { :right })
      }
    } else if word == "left" or word.bytes.all(letter => letter is 's' | 'r' | 'l') {
      fail Mistake.left_turn
    } else if word is "back" | "reverse" {
      fail Mistake.reversal
    } else {
      fail Mistake.unknown
    }
  }

  moves
}
