// The river, parks, houses and trees. They're only to look at.
import random { Rng }
import ../rules/survey { Cell, Point, locate }
import ../rules/town
import ./shapes

pub data Park { key name: Text, from: Cell, to: Cell }
pub data Plots { houses: Text = "", trees: Text = "" }

pub const parks: List<Park> = [
  Park { name: "Abbey Park", from: (2, 0), to: (4, 2) },
  Park { name: "The Common", from: (7, 5), to: (9, 7) },
]

const river_row = F64(survey.north_bank) + 0.5

// Each square of the grid is divided into plots of this size.
const plot = 0.2

pub const river: Text = shapes.line(List.filled_by(110, i => locate(F64(i) / 4.0 - 8.0, river_row)))

pub fn Park.outline(self) -> Text {
  (left, top, right, bottom) = (F64(@from.0), F64(@from.1), F64(@to.0), F64(@to.1))
  (center, middle) = ((left + right) / 2.0, (top + bottom) / 2.0)
  north = [locate(left, middle), locate(left, top), locate(center, top), locate(right, top)]
  south = [
    locate(right, middle),
    locate(right, bottom),
    locate(center, bottom),
    locate(left, bottom),
  ]
  shapes.polygon(north[..] + south)
}

pub fn Park.middle(self) -> Point {
  locate(F64(@from.0 + @to.0) / 2.0, F64(@from.1 + @to.1) / 2.0)
}

fn Park.covers(self, column: F64, row: F64) -> Bool {
  F64(@from.0) < column < F64(@to.0) and F64(@from.1) < row < F64(@to.1)
}

// The country goes on past the edges of the plan, to fill a frame of any shape.
pub fn fill_plots() -> Plots {
  var rng = random.new(7), filled = Plots {}
  for across in -20..survey.columns * 5 + 15 {
    for down in -15..survey.rows * 5 + 10 {
      filled.add(edit rng, (F64(across) + 0.5) * plot, (F64(down) + 0.5) * plot)
    }
  }

  filled
}

// Houses crowd round the middle of the town, and give way to trees at its edges.
fn Plots.add(edit self, edit rng: Rng, column: F64, row: F64) {
  point = locate(column, row)
  if (row - river_row).abs() < 0.5 or is_on_street(point) { return }
  is_in_park = parks.any(park => park.covers(column, row))
  crowding = 1.65 - 1.3 * ((column - 5.5) / 6.0).hypot((row - river_row) / 3.6)
  if not is_in_park and rng.chance(crowding) {
    @houses.add(house(column, row, 0.06 + 0.035 * rng.float(), 0.06 + 0.035 * rng.float()))
  } else if rng.chance(0.22 + 0.25 * crowding) {
    trunk = locate(column + 0.12 * (rng.float() - 0.5), row + 0.12 * (rng.float() - 0.5))

    // A line with no length is drawn as a dot.
    @trees.add("{shapes.line([trunk])}h0")
  }
}

fn house(column: F64, row: F64, half_width: F64, half_depth: F64) -> Text {
  corners = [(-1.0, -1.0), (1.0, -1.0), (1.0, 1.0), (-1.0, 1.0)]
  shapes.polygon(corners.map(((x, y)) => locate(column + x * half_width, row + y * half_depth)))
}

fn is_on_street(point: Point) -> Bool {
  town.blocks.any(block => {
    (from, to) = (town.junctions[block.from], town.junctions[block.to])
    along = (point.x - from.x) * (to.x - from.x) + (point.y - from.y) * (to.y - from.y)
    length = from.distance_to(to)
    point.distance_to(from.toward(to, (along / length / length).clamp(0.0, 1.0))) < 14.0
  })
}
