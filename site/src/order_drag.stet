// Dragging a waiting order onto a van, either on the plan or in the timeline.
import browser
import page { Rect }
import extra/sortable/dragging { Point }
import widgets/toasts
import ./attention
import ./desk
import ./panels/parts { VanBadge, Verdict }
import ./rules/vans { Van }
import ./words

// How near to a van's middle counts as beside it: this many pixels, or this share of the van's
// length if that's more. The plan takes the size of a van's halo from the share.
const reach = 34.0
pub const halo_share = 0.75

live drag =
  dragging.drag<Int>(on.lift: lift(value), on.follow: aim(), on.drop: drop(), on.cancel: finish())

pub live is_lifted = @drag.is_lifted
pub var target: Van? = none
var pressed_at = Point { x: 0.0, y: 0.0 }

pub fn press(order: Int, event: PointerEvent) {
  if @drag.begin(order, event.handle) {
    @pressed_at = Point { x: event.client_x, y: event.client_y }
  }
}

fn lift(order: Int) {
  attention.look_at(:order(order))
  aim()
}

fn aim() {
  @target = van_under(@drag.pointer)
  choice = if @target is some(van) { attention.choice_for(van) } else { none }
  attention.choose(choice else 0)
}

// The vans may still be gliding, or the page may scroll, under a pointer that's still.
task keep_aiming {
  run while @is_lifted

  loop {
    _ = await Window.next_frame()
    aim()
  }
}

fn drop() {
  if @target is some(van) and attention.is_assigning {
    if attention.offer is some(offer) and offer.van == van {
      desk.accept(offer)
    } else {
      toasts.show(why_not(van), kind: :error)
    }
  }

  finish()
}

pub fn cancel() {
  @drag.stop()
  @target = none
}

// Lifting the order opened its details, so the end of the drag closes them.
fn finish() {
  @target = none
  attention.look_away()
}

fn why_not(van: Van) -> Text {
  if desk.day.is_broken_down(van) { return "{van.driver}'s van has broken down." }
  "{van.driver}'s van holds only {words.crates(van.capacity)}."
}

fn van_under(pointer: Point) -> Van? {
  if van_seen_at(pointer) is some(van) { return van }

  // A lane may be wider than the timeline that shows it.
  if is_inside(pointer, ".timeline") {
    return Van.all.first_where(van => is_inside(pointer, ".lane.van-{van.name}"))
  }

  if is_inside(pointer, ".plan") { van_beside(pointer) } else { none }
}

// The browser knows what's drawn there, front to back. A waiting order's pin may hide a van.
fn van_seen_at(pointer: Point) -> Van? {
  drawn = document.elements_from_point(pointer.x, pointer.y)
  front = try drawn.filter_map(it => it.closest(".van, .pin")).first()
  Van.all.first_where(van => front.matches(".van.van-{van.name}"))
}

fn van_beside(pointer: Point) -> Van? {
  // A pin may begin within a van's reach, so she has to carry it over halfway there.
  var nearest: Van? = none, least = (pointer.x - @pressed_at.x).hypot(pointer.y - @pressed_at.y)
  for van in Van.all {
    box = page.rect(".van.van-{van.name} .body") else continue
    distance = (box.x + box.width / 2.0 - pointer.x).hypot(box.y + box.height / 2.0 - pointer.y)
    if distance < min(least, max(reach, halo_share * box.width)) {
      (nearest, least) = (van, distance)
    }
  }

  nearest
}

fn is_inside(pointer: Point, selector: Str) -> Bool {
  page.rect(selector) is some(box)
    and box.overlaps(Rect { x: pointer.x, y: pointer.y, width: 1.0, height: 1.0 })
}

// This follows the pointer, and says what a drop would do.
pub view DraggedOrder() {
  if not @is_lifted or not attention.is_assigning { return }

  parcel = attention.parcel else return

  <div class="dragged" style.--x="{@drag.pointer.x}px" style.--y="{@drag.pointer.y}px">
    <b class="order-tag">{words.number(parcel.order)}</b>
    match (@target, attention.appraisal) {
      (none, _) => <span>"Drop it on a van"</span>
      (some(van), some(it)) if it.offer.van == van => {
        <VanBadge van={van}/>
        <span>
          <b>{van.driver}</b>" {words.added_miles(it.offer.cost.distance)}"<Verdict of={it}/>
        </span>
      }
      (some(van), _) => <span class="late">{why_not(van)}</span>
    }
  </div>
}
