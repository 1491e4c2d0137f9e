// The geometry of a street grid, and the two moves that the van has on it.

// A column is named by a letter, so there are at most 26. Rows have the same range.
pub type Coordinate = Int where 0 <= it < 26

// Column 0 is the west edge, and row 0 is the north edge.
pub data Junction { column: Coordinate, row: Coordinate }

pub table Heading | east_step: Int | south_step: Int {
  north           | 0              | -1
  east            | 1              | 0
  south           | 0              | 1
  west            | -1             | 0
}

// All that the van can do at a junction.
pub type Move = straight | right

// The piece of street between two neighboring junctions, of which `first` is the north or west one.
pub data Stretch { first: Junction, second: Junction } where comes_just_before(first, second)

// One direction of a stretch. A building belongs to the lane that has it on the right.
pub data Lane { from: Junction, to: Junction } where are_neighbors(from, to)

fn comes_just_before(a: Junction, b: Junction) -> Bool {
  (a.row == b.row and a.column + 1 == b.column) or (a.column == b.column and a.row + 1 == b.row)
}

fn are_neighbors(a: Junction, b: Junction) -> Bool {
  comes_just_before(a, b) or comes_just_before(b, a)
}

// Whether this move takes the van from one lane into the other. It's in coordinates alone, so that
// it shares nothing with the tables below.
pub spec fn is_move(a: Lane, move: Move, b: Lane) -> Bool {
  (east, south) = (a.to.column - a.from.column, a.to.row - a.from.row)
  onward = (b.to.column - b.from.column, b.to.row - b.from.row)
  a.to == b.from and match move {
    :straight => onward == (east, south)
    :right => onward == (-south, east)
  }
}

// The rule of the road.
pub spec fn is_straight_or_right(a: Lane, b: Lane) -> Bool {
  is_move(a, :straight, b) or is_move(a, :right, b)
}

table heading_after(heading: Heading, move: Move) -> Heading {
  _      | :straight => heading
  :north | :right    => :east
  :east  | :right    => :south
  :south | :right    => :west
  :west  | :right    => :north
}

fn Junction.toward(self, heading: Heading) -> Junction? {
  column = try Coordinate.of(@column + heading.east_step)
  row = try Coordinate.of(@row + heading.south_step)
  Junction { column, row }
}

// Reads a name such as "B3", in either case.
pub fn Junction.parse(name: Str) -> Junction? {
  letter = try name.get(0)
  if not letter.is_letter() { return none }
  number = try name.bytes[1..].parse_digits(10)
  if number == 0 { return none }
  column = try Coordinate.of(Int(letter.lower_ascii()) - 'a')
  Junction { column, row: try Coordinate.of(number - 1) }
}

pub fn column_name(column: Coordinate) -> Char { Char(u8('A' + column)) }

pub fn Junction.name(self) -> Text { "{column_name(@column)}{@row + 1}" }

pub fn Stretch.name(self) -> Text { "{@first.name()}-{@second.name()}" }

pub fn Stretch.lanes(self) -> [Lane; 2] {
  [Lane { from: @first, to: @second }, Lane { from: @second, to: @first }]
}

// Returns none unless the junctions are neighbors.
pub fn Lane.between(from: Junction, to: Junction) -> Lane? {
  if are_neighbors(from, to) { Lane { from, to } } else { none }
}

pub fn Lane.leaving(from: Junction, heading: Heading) -> Lane? {
  Lane { from, to: try from.toward(heading) }
}

pub fn Lane.heading(self) -> Heading {
  claim @to.column == @from.column + result.east_step and @to.row == @from.row + result.south_step

  if @to.row < @from.row { return :north }
  if @to.row > @from.row { return :south }
  if @to.column > @from.column { :east } else { :west }
}

pub fn Lane.opposite(self) -> Lane { Lane { from: @to, to: @from } }

pub fn Lane.stretch(self) -> Stretch {
  claim (result.first, result.second) == (@from, @to)
    or (result.first, result.second) == (@to, @from)

  if comes_just_before(@from, @to) { return Stretch { first: @from, second: @to } }
  Stretch { first: @to, second: @from }
}

// The lane that this move leads into.
pub fn Lane.after(self, move: Move) -> Lane? {
  claim every next: Lane { (result == next) == is_move(self, move, next) }

  Lane.leaving(@to, heading_after(@heading(), move))
}

// The lane from which this move leads here.
pub fn Lane.before(self, move: Move) -> Lane? {
  claim every previous: Lane { (result == previous) == is_move(previous, move, self) }

  // A van that has just turned right came out of the street that's now on its right.
  side = match move {
    :straight => @opposite().heading()
    :right => heading_after(@heading(), :right)
  }

  Lane { from: try @from.toward(side), to: @from }
}

// The two moves leave out nothing that the rule allows.
pub proof fn moves_are_complete(a: Lane, b: Lane) {
  require is_straight_or_right(a, b)
  claim a.after(:straight) == b or a.after(:right) == b
  claim b.before(:straight) == a or b.before(:right) == a
}

// The harm that the rule is there to prevent, spelled out for each point of the compass.
pub proof fn never_left_or_back(a: Lane, b: Lane) {
  require is_straight_or_right(a, b)
  claim b.to != a.from
  claim (a.heading(), b.heading()) is not (:north, :west)
    | (:west, :south)
    | (:south, :east)
    | (:east, :north)
}

// No two junctions share a name, and the player can type any name that's printed.
pub proof fn name_reads_back(junction: Junction) {
  claim Junction.parse(junction.name()) == junction
}
