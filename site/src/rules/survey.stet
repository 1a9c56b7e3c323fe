// The invented town of Ottermouth, as it's laid out on a grid that bends with the river.

pub const width = 1000.0
pub const height = 700.0
pub const columns = 12
pub const rows = 8

// The river runs between this row and the next.
pub const north_bank = 3

// A column and a row of the grid.
pub type Cell = (Int, Int)
pub data Point { x: F64, y: F64 }

pub table Grade | miles_an_hour: F64 {
  main          | 20.0
  side          | 12.0
  bridge        | 15.0
}

// A street runs along a row, a column or a diagonal.
pub data Street { name: Text, grade: Grade, from: Cell, to: Cell }

fn street(name: Str, from: Cell, to: Cell, grade: Grade = :side) -> Street {
  Street { name, grade, from, to }
}

pub const streets: List<Street> = [
  street("Beacon Road", (1, 0), (10, 0)),
  street("Orchard Lane", (0, 1), (2, 1)),
  street("College Street", (4, 1), (11, 1)),
  street("High Street", (0, 2), (11, 2), grade: :main),
  street("Mill Walk", (0, 3), (3, 3)),
  street("North Quay", (4, 3), (11, 3)),
  street("Tanners Wharf", (0, 4), (7, 4)),
  street("Dock Road", (8, 4), (11, 4)),
  street("Station Road", (0, 5), (11, 5), grade: :main),
  street("Weavers Row", (0, 6), (7, 6)),
  street("Gull Street", (9, 6), (11, 6)),
  street("Marsh Road", (1, 7), (10, 7)),
  street("West End", (0, 1), (0, 3)),
  street("Abbey Hill", (1, 0), (1, 3)),
  street("Park Side", (2, 0), (2, 2)),
  street("Eel Alley", (3, 2), (3, 3)),
  street("Bell Lane", (4, 0), (4, 3)),
  street("Northgate", (5, 0), (5, 3), grade: :main),
  street("Corn Row", (6, 1), (6, 3)),
  street("Castle Way", (7, 2), (9, 0), grade: :main),
  street("Friar Street", (7, 0), (7, 3)),
  street("Rope Walk", (9, 1), (9, 3)),
  street("Pilot Street", (10, 0), (10, 3)),
  street("Cliff Road", (11, 1), (11, 3)),
  street("Osier Lane", (0, 4), (0, 6)),
  street("Kiln Street", (1, 4), (1, 7)),
  street("Dyers Lane", (2, 4), (2, 6)),
  street("Drove Road", (2, 7), (4, 5), grade: :main),
  street("Malt Yard", (3, 4), (3, 5)),
  street("Chapel Lane", (4, 5), (4, 7)),
  street("Southgate", (5, 4), (5, 7), grade: :main),
  street("Pump Court", (6, 5), (6, 6)),
  street("Elm Avenue", (7, 4), (7, 7)),
  street("Salt Lane", (8, 4), (8, 5)),
  street("Heron Way", (9, 5), (9, 7)),
  street("Ferry Road", (10, 4), (10, 7)),
  street("Sea Wall", (11, 4), (11, 6)),
  street("Abbey Bridge", (1, 3), (1, 4), grade: :bridge),
  street("Town Bridge", (5, 3), (5, 4), grade: :bridge),
  street("Swing Bridge", (10, 3), (10, 4), grade: :bridge),
]

// Every parcel starts at one of these.
pub const shops: List<(Text, Cell)> = [
  ("Abbey Dairy", (1, 1)),
  ("Old Mill Flour", (3, 3)),
  ("Bell Books", (4, 1)),
  ("Corn Market", (6, 2)),
  ("Castle Wines", (8, 1)),
  ("Pilot Fish Co", (10, 3)),
  ("Kiln Pottery", (1, 5)),
  ("Drove Garden", (3, 6)),
  ("Otter Brewery", (5, 4)),
  ("Elm Pharmacy", (7, 5)),
  ("Marsh Bakery", (6, 7)),
  ("Gull Hardware", (10, 6)),
]

// Where a place on the grid is on the plan. It may be between the cells, or outside them.
pub fn locate(column: F64, row: F64) -> Point {
  rows_from_river = row - (F64(north_bank) + 0.5)
  bend = (46.0 - 9.0 * rows_from_river.abs()) * (column * 0.62 + 0.4).sin()
  room_for_river = 40.0 * rows_from_river.clamp(-0.5, 0.5)
  Point {
    x: 58.0 + column * 80.0 + 17.0 * (row * 0.85 + column * 0.5).sin(),
    y: height / 2.0 + rows_from_river * 78.0 + room_for_river + bend,
  }
}

pub fn Point.distance_to(self, other: Point) -> F64 { (other.x - @x).hypot(other.y - @y) }

// The point that's `share` of the way to `other`.
pub fn Point.toward(self, other: Point, share: F64) -> Point {
  Point { x: @x + (other.x - @x) * share, y: @y + (other.y - @y) * share }
}
