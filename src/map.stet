// Draws a town as lines of text.
import ./grid { Heading, Junction, Lane, Stretch, column_name }
import ./streets { Streets }
import ./town { Town }

// A block is just large enough for a building on each of its four sides.
const block_width = 8
const block_height = 4
const left_margin = 4
const top_margin = 1

// Indexed by a junction's open arms, with 1 for north, 2 for east, 4 for south and 8 for west.
const junction_symbols: List<Char> = "·╵╶└╷│┌├╴┘─┴┐┤┬┼".char_list()

pub const key = "[@] depot   [1] door   ► van   · · closed   ═══ opened by you   × closed by you"

// What's drawn on top of the town.
pub data Marks { van: Lane, changes: List<Stretch> = [], arrows: List<Lane> = [] }

type Canvas { lines: List<List<Char>> }

data Point { x: Int, y: Int }

table arrow_symbol(heading: Heading) -> Char {
  :north => '^'
  :east  => '>'
  :south => 'v'
  :west  => '<'
}

table van_symbol(heading: Heading) -> Char {
  :north => '▲'
  :east  => '►'
  :south => '▼'
  :west  => '◄'
}

// What lies between a stretch's two junctions.
table stretch_symbols(is_across: Bool, is_open: Bool, is_changed: Bool) -> Str {
  true  | true  | false => "───────"
  true  | true  | true  => "═══════"
  true  | false | false => "  · ·  "
  true  | false | true  => "   ×   "
  false | true  | false => "│││"
  false | true  | true  => "║║║"
  false | false | false => " · "
  false | false | true  => " × "
}

pub fn draw(town: Town, marks: Marks) -> List<Text> {
  streets = town.streets
  blank_line = List.filled(left_margin + streets.columns * block_width, Char(' '))
  var canvas = Canvas { lines: List.filled(streets.rows * block_height - 1, blank_line) }

  for column in 0..streets.columns {
    canvas.put(Point { x: left_margin + column * block_width, y: 0 }, column_name(column))
  }

  for row in 0..streets.rows {
    canvas.write(Point { x: 0, y: top_margin + row * block_height }, "{row + 1}".pad_start(2))
    for column in 0..streets.columns {
      junction = Junction { column, row }
      canvas.put(position(junction), junction_symbol(streets, junction))
    }
  }

  for stretch in streets.stretches() {
    lane = stretch.lanes()[0]
    is_across = lane.heading() is :east
    symbols = stretch_symbols(is_across, streets.is_open(stretch), marks.changes.has(stretch))
    for index, symbol in symbols.char_list() { canvas.put(along(lane, index + 1), symbol) }
  }

  canvas.write(building_start(town.depot), "[@]")
  for index, door in town.doors { canvas.write(building_start(door), "[{index + 1}]") }
  for lane in marks.arrows { canvas.put(stop_line(lane), arrow_symbol(lane.heading())) }
  canvas.put(stop_line(marks.van), van_symbol(marks.van.heading()))

  canvas.lines.map(line_text)
}

fn junction_symbol(streets: Streets, junction: Junction) -> Char {
  var arms = 0
  for heading in Heading.all {
    if Lane.leaving(junction, heading) is some(arm) and streets.is_open(arm.stretch()) {
      arms += 1 << Int(heading)
    }
  }

  junction_symbols[arms]
}

fn position(junction: Junction) -> Point {
  Point {
    x: left_margin + junction.column * block_width,
    y: top_margin + junction.row * block_height,
  }
}

fn length(lane: Lane) -> Int {
  if lane.heading() is :east | :west { block_width } else { block_height }
}

fn along(lane: Lane, distance: Int) -> Point {
  (start, heading) = (position(lane.from), lane.heading())
  Point { x: start.x + heading.east_step * distance, y: start.y + heading.south_step * distance }
}

// This is near the lane's far end, so that both lanes of a stretch can be marked.
fn stop_line(lane: Lane) -> Point { along(lane, length(lane) * 3 / 4) }

// Where to start the three characters of a building, so that it touches the lane's right side.
fn building_start(lane: Lane) -> Point {
  (middle, heading) = (along(lane, length(lane) / 2), lane.heading())
  Point { x: middle.x - 1 - 2 * heading.south_step, y: middle.y + heading.east_step }
}

fn Canvas.put(edit self, at: Point, symbol: Char) { @lines[at.y][at.x] = symbol }

fn Canvas.write(edit self, start: Point, text: Str) {
  for index, symbol in text.char_list() { @put(Point { ..start, x: start.x + index }, symbol) }
}

fn line_text(line: List<Char>) -> Text {
  var text = ""
  for symbol in line { text.push_char(symbol) }
  text.trim_end()
}
