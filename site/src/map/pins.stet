// A numbered pin for each parcel that's waiting, and for each stop that's planned.
import ../attention
import ../desk
import ../order_drag
import ../rules/orders { Errand, Stop }
import ../rules/survey { Point }
import ../rules/town { Junction }
import ../rules/vans { Van }
import ../words
import ./room { Area }
import ./traffic

data Pin { key stop: Stop, van: Van?, is_late: Bool, tip: Text }

live pins = Van.all.flat_map(planned_pins) + waiting_pins()

fn planned_pins(van: Van) -> List<Pin> {
  attention.shown.visits(van)
    .map(visit => Pin { stop: visit.stop, van, is_late: visit.is_late(), tip: words.visit(visit) })
}

fn waiting_pins() -> List<Pin> {
  pickups = attention.shown.waiting().filter_map(parcel => parcel.pickup())
  pickups.map(stop => Pin {
    stop,
    van: none,
    is_late: false,
    tip: "Waiting at {words.place(stop)}",
  })
}

// It's still waiting while a preview shows it with a van.
fn is_waiting(pin: Pin) -> Bool {
  pin.stop.errand == :pickup and desk.day.fleet.van_for(pin.stop.order.id) is none
}

live spots = lay_out(@pins)
pub live areas = @spots.map(area)

fn area(spot: Point) -> Area { room.around(spot, 12.0, 12.0, 12.0) }

// Pins that share a junction go side by side. Pickups go below it, to leave the shop in view. A
// waiting order goes further along its row if a van is in the way.
fn lay_out(all: [Pin]) -> List<Point> {
  var next_in_row = Map<(Junction, Errand), Point>(), found = List<Point>()
  for pin in all {
    Stop { junction, errand, .. } = pin.stop
    corner = town.junctions[junction]
    first = Point { ..corner, y: corner.y + if errand == :pickup { 27.0 } else { 0.0 } }
    edit next = next_in_row.get_or_insert((junction, errand), first)
    while is_waiting(pin) and area(next).covered_by(traffic.van_areas) > 0 { next.x += 12.5 }
    found.push(next)
    next.x += 25.0
  }

  found
}

fn grab(order: Int, event: PointerEvent) {
  if not desk.day.is_waiting(desk.day.fleet.parcels[order]) { return }

  // The plan would otherwise pan.
  event.stop_propagation()
  order_drag.press(order, event)
}

// The plan draws the waiting orders over the vans, and the planned stops under them.
pub view Pins(are_waiting: Bool) {
  for position, pin in @pins {
    if is_waiting(pin) == are_waiting { <Marker pin={pin} at={@spots[position]}/> }
  }
}

view Marker(pin: Pin, at: Point) {
  live id = pin.stop.order.id

  <g
    class="pin van-{pin.van?.name else "none"}"
    role="presentation"
    class.overdue={pin.is_late}
    class.featured={attention.subject == :order(@id)}
    class.faded={pin.van is some(van) and attention.is_in_background(van)}
    transform="translate({at.x} {at.y})"
    data-tip={pin.tip}
    on.pointerdown={grab(@id, event)}
    on.click={attention.look_at(:order(@id))}
  >
    <rect
      x="-12"
      y="-12"
      width="24"
      height="24"
      rx={if pin.stop.errand == :pickup { 4 } else { 12 }}
      class={pin.stop.errand.name}
    />
    <text y="5">"{@id + 1}"</text>
  </g>
}
