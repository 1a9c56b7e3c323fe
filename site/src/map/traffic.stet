// The vans on the plan, and the routes ahead of them.
import ../attention
import ../desk
import ../order_drag
import ../rules/day { Day }
import ../rules/survey { Point }
import ../rules/tally
import ../rules/town
import ../rules/vans { Van }
import ./room
import ./shapes

// The length of the body that `Bodywork` draws.
const van_length = 42.0

// A halo shows how near to a van an order can be dropped, and swells while it's aimed at that van.
const halo_radius = (order_drag.halo_share * van_length).floor()
const aimed_halo_radius = 42.0

// Each van keeps to a lane of its own, so that routes which share a street can all be seen.
fn lane(van: Van) -> F64 { (F64(Int(van)) - 3.5) * 1.4 }

fn course(day: Day, van: Van) -> Text {
  if day.fleet.stops(van).is_empty() { return "" }
  var at = day.driver(van).junction
  var points: List<Point> = [day.driver(van).position(day.now), town.junctions[at]]
  for stop in day.fleet.stops(van) {
    points.append(day.roads.path(at, stop.junction).map(junction => town.junctions[junction]))
    at = stop.junction
  }

  shapes.line(points)
}

// In a preview, the route that would be given up is left as a dotted line.
pub view Route(van: Van) {
  live planned = course(desk.day, van)
  live shown = course(attention.shown, van)

  <g transform="translate({lane(van)} {lane(van)})" class.faded={attention.is_in_background(van)}>
    if @shown != @planned { <path class="given-up van-{van.name}" d={@planned}/> }
    <path
      class="route van-{van.name}"
      class.featured={attention.van == van or @shown != @planned}
      d={@shown}
    />
  </g>
}

// Vans that are at the same spot fan out.
fn spot(day: Day, van: Van) -> Point {
  point = day.driver(van).position(day.now)
  ahead =
    Van.all[..Int(van)].count(other => day.driver(other).position(day.now).distance_to(point) < 1.0)
  Point { x: point.x + 16.0 * F64(ahead), y: point.y + 12.0 * F64(ahead) }
}

// Each includes the crates on the van's roof, or its warning triangle.
pub live van_areas = Van.all.map(van => {
  roof = if desk.day.is_broken_down(van) { 41.0 } else { 27.0 }
  room.around(spot(desk.day, van), 22.0, roof, 15.0)
})

fn faces_west(day: Day, van: Van) -> Bool {
  driver = day.driver(van)
  next_stop = day.fleet.stops(van).first()?.junction else driver.junction
  next_corner = day.roads.path(driver.junction, next_stop).first() else driver.junction
  heading_for = if driver.activity is :driving(_) { driver.junction } else { next_corner }
  town.junctions[heading_for].x < driver.position(day.now).x
}

pub view VanMarker(van: Van) {
  live at = spot(desk.day, van)

  <g
    class="van van-{van.name}"
    role="presentation"
    class.broken={desk.day.is_broken_down(van)}
    data-tip="{van.driver}'s van"
    on.click={attention.look_at(:van(van))}
    style.transform="translate({@at.x}px, {@at.y}px)"
  >
    if attention.choice_for(van) is some(choice) {
      <circle
        class="halo"
        class.risky={not attention.choices[choice].is_safe()}
        cy="-2"
        r={if order_drag.target == van { aimed_halo_radius } else { halo_radius }}
      />
    }
    <Bodywork van={van}/>
    if desk.day.is_broken_down(van) { <path class="hazard" d="M0 -39l12 21h-24z"/> }
    if desk.day.driver(van).activity is :handling(stop) and stop.errand == :drop_off {
      <Stamp is_kept={tally.outcome(desk.day.fleet.parcels[stop.order.id], desk.day.now) == :kept}/>
    }
  </g>
}

// The crates that it carries are stacked on its roof.
view Bodywork(van: Van) {
  live facing = if faces_west(desk.day, van) { -1 } else { 1 }

  <g transform="scale({@facing} 1)">
    <path class="body" d="M-21 -10q0-4 4-4h24q3 0 5 3l4 7q5 1 5 5v6q0 3-3 3h-36q-3 0-3-3z"/>
    <path class="window" d="M6 -10h2.5l4 6.5h-6.5z"/>
    <circle class="wheel" cx="-12" cy="11" r="4.5"/>
    <circle class="wheel" cx="12" cy="11" r="4.5"/>
    for crate in 0..desk.day.fleet.load(van) {
      <rect class="crate" x={-19 + crate % 4 * 7} y={-21 - crate / 4 * 6} width="6.5" height="5.5"/>
    }
  </g>
  <text x={-6 * @facing} y="4">{van.initial()}</text>
}

// A tick or a cross, which shows while a parcel is handed over.
view Stamp(is_kept: Bool) {
  <g class="stamp" class.kept={is_kept} transform="translate(22 -22)">
    <circle r="11"/>
    <path d={if is_kept { "M-5 0l4 4l6-8" } else { "M-4 -4l8 8m0-8l-8 8" }}/>
  </g>
}
