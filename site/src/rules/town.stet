// The town as a graph, which the build works out from the survey.
import ./survey { Cell, Grade, Point, Street }

// A position in `junctions`.
pub type Junction = Int

// Distances are whole hundredths of a mile, so that they add up exactly.
pub type Distance = Int

// The stretch of a street between two junctions. Its id is its position in `blocks`.
pub data Block {
  key id: Int,
  street: Text,
  grade: Grade,
  from: Junction,
  to: Junction,
  length: Distance,
  minutes: Int,
}

const miles_across = 7.0
const cells: List<Cell> = list_cells()

pub const junctions: List<Point> = cells.map(cell => survey.locate(F64(cell.0), F64(cell.1)))
pub const blocks: List<Block> = list_blocks()
pub const shops: Map<Junction, Text> = Map.of(survey.shops, shop => (junction_at(shop.1), shop.0))

// The build works this out, since a proof can't follow the survey.
const are_blocks_sound: Bool = every id in 0..blocks.size { is_sound(blocks[id], id) }

fn is_sound(block: Block, id: Int) -> Bool {
  block.id == id and block.minutes >= 1 and is_junction(block.from) and is_junction(block.to)
}

pub proof fn blocks_are_sound() {
  claim are_blocks_sound
  claim every id, block in blocks { is_sound(block, id) }
}

pub fn is_junction(junction: Junction) -> Bool { 0 <= junction < junctions.size }

pub fn junction_at(cell: Cell) -> Junction {
  cells.find(cell) else panic("no street passes through that cell")
}

pub fn Block.touches(self, junction: Junction) -> Bool { @from == junction or @to == junction }

pub fn Block.other_end(self, junction: Junction) -> Junction {
  if @from == junction { @to } else { @from }
}

pub fn Block.middle(self) -> Point { junctions[@from].toward(junctions[@to], 0.5) }

// The street that gives a junction's houses their address.
pub fn street_at(junction: Junction) -> Text {
  block = blocks.first_where(block => block.touches(junction)) else panic("not a junction")
  block.street
}

pub fn junctions_along(street: Street) -> List<Junction> { cells_along(street).map(junction_at) }

fn cells_along(street: Street) -> List<Cell> {
  (across, down) = (street.to.0 - street.from.0, street.to.1 - street.from.1)
  steps = max(across.abs(), down.abs())
  List.filled_by(
    steps + 1,
    i => (street.from.0 + i * across / steps, street.from.1 + i * down / steps),
  )
}

fn list_cells() -> List<Cell> {
  var found = List<Cell>()
  for cell in survey.streets.flat_map(cells_along) {
    if not found.has(cell) { found.push(cell) }
  }

  found
}

fn list_blocks() -> List<Block> {
  var found = List<Block>()
  for street in survey.streets {
    ends = junctions_along(street)
    for i in 1..ends.size {
      found.push(measure_block(found.size, street, ends[i - 1], ends[i]))
    }
  }

  found
}

fn measure_block(id: Int, street: Street, from: Junction, to: Junction) -> Block {
  miles = junctions[from].distance_to(junctions[to]) * miles_across / survey.width
  length = nearest_int(miles * 100.0)
  minutes = nearest_int(miles * 60.0 / street.grade.miles_an_hour)
  Block { id, street: street.name, grade: street.grade, from, to, length, minutes }
}

fn nearest_int(number: F64) -> Int { number.round().to_int() else panic("the survey is finite") }
