// A numbered pin for each parcel that's waiting, and for each stop that's planned.
import ../attention
import ../desk
import ../order_drag
import ../rules/orders { Stop }
import ../rules/survey { Point }
import ../rules/town
import ../rules/vans { Van }
import ../words

data Pin { key stop: Stop, van: Van?, is_late: Bool, tip: Text }

live pins = Van.all.flat_map(planned_pins) + waiting_pins()

fn planned_pins(van: Van) -> List<Pin> {
  attention.shown.visits(van)
    .map(visit => Pin { stop: visit.stop, van, is_late: visit.is_late(), tip: words.visit(visit) })
}

fn waiting_pins() -> List<Pin> {
  pickups = attention.shown.waiting().filter_map(parcel => parcel.pickup())
  pickups.map(stop => Pin {
    stop,
    van: none,
    is_late: false,
    tip: "Waiting at {words.place(stop)}",
  })
}

// Pins that share a junction go side by side. Pickups go below it, to leave the shop in view.
fn spot(position: Int) -> Point {
  stop = @pins[position].stop
  earlier = @pins[..position].count(
    it => it.stop.junction == stop.junction and it.stop.errand == stop.errand
  )
  point = town.junctions[stop.junction]
  Point {
    x: point.x + 25.0 * F64(earlier),
    y: point.y + if stop.errand == :pickup { 27.0 } else { 0.0 },
  }
}

fn grab(order: Int, event: PointerEvent) {
  if not desk.day.is_waiting(desk.day.fleet.parcels[order]) { return }

  // The plan would otherwise pan.
  event.stop_propagation()
  order_drag.press(order, event)
}

pub view Pins() {
  for position, pin in @pins { <Marker pin={pin} at={spot(position)}/> }
}

view Marker(pin: Pin, at: Point) {
  live id = pin.stop.order.id

  <g
    class="pin van-{pin.van?.name else "none"}"
    role="presentation"
    class.overdue={pin.is_late}
    class.featured={attention.subject == :order(@id)}
    class.faded={pin.van is some(van) and attention.is_in_background(van)}
    transform="translate({at.x} {at.y})"
    data-tip={pin.tip}
    on.pointerdown={grab(@id, event)}
    on.click={attention.look_at(:order(@id))}
  >
    <rect
      x="-12"
      y="-12"
      width="24"
      height="24"
      rx={if pin.stop.errand == :pickup { 4 } else { 12 }}
      class={pin.stop.errand.name}
    />
    <text y="5">"{@id + 1}"</text>
  </g>
}
