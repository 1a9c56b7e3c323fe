// Each shop's name, which steps aside for a van or a pin.
import ../rules/survey { Point }
import ../rules/town
import ./pins
import ./room
import ./traffic

// Where the middle of the name may go from its shop, with the usual place first.
fn places(half_width: F64) -> List<(F64, F64)> {
  aside = half_width + 26.0
  [
    (0.0, -21.0), (-aside, -21.0), (aside, -21.0), (-aside, 0.0), (aside, 0.0), (0.0, -48.0),
    (0.0, 26.0), (-aside, 26.0), (0.0, 50.0),
  ]
}

fn clearest_spot(shop: Point, name: Str) -> Point {
  half_width = 3.7 * F64(name.size)
  spots = places(half_width).map(((x, y)) => Point { x: shop.x + x, y: shop.y + y })
  clearest = spots.min_by(spot => {
    area = room.around(spot, half_width, 7.0, 7.0)
    (area.covered_by(traffic.van_areas), area.covered_by(pins.areas))
  })

  clearest else panic("a name has places")
}

pub view ShopNames() {
  for junction, name in town.shops key junction {
    at = clearest_spot(town.junctions[junction], name)
    <text class="shop-name" x={at.x} y={at.y + 4.0}>{name}</text>
  }
}
