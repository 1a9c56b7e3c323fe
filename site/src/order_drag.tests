import test_tabs { BrowserTab, css, role, wait }
import ./rules/decisions { Decision }
import ./rules/samples { order }
import ./scenes { break_down, card, open_day, open_high_street, open_real_day }

with test_tabs

const first_card = ".order:first-child .summary"

fn hold_over(tab: BrowserTab, lane: Str) {
  tab.hover(css(first_card))
  tab.pointer_down()
  tab.point_at(css(lane), 300.0, 10.0)
}

test "holding an order over a van names the promise at risk, and dropping it there assigns it" {
  tab = open_high_street()
  hold_over(tab, ".lane.van-ada")
  expect tab.texts(css(".dragged")) == ["#2 Ada +0.0 mi Makes #1 late by 1 min"]
  expect tab.count(css(".halo.risky")) == 6
  tab.pointer_up()
  expect tab.texts(css(".lane.van-ada .stop")) == ["1", "2", "2", "1"]
  expect tab.count(css(".dragged")) == 0 and tab.count(css(".order")) == 1
}

// Only Ada can deliver either in time.
test "a held order and its van's halo warn of another order that would be left at risk" {
  tab = open_day([order(0, due: 550), order(1, due: 549)], [])
  hold_over(tab, ".lane.van-ada")
  expect tab.texts(css(".dragged")) == ["#1 Ada +1.5 mi Leaves #2 at risk, with no van"]
  expect tab.count(css(".van-ada .halo.risky")) == 1
}

test "a card or a pin can be dropped on a van on the plan" {
  tab = open_high_street()
  tab.drag(each(css(first_card), css(".pin", text: "2")), css(".van.van-finn"))
  expect tab.texts(css(".lane.van-finn .stop")) == ["2", "2"]
}

test "a van that's too small refuses the order" {
  tab = open_high_street()
  hold_over(tab, ".lane.van-bo")
  tab.pointer_up()
  expect tab.is_visible("Bo's van holds only 4 crates.") and tab.count(css(".order")) == 2
}

test "a broken van refuses the order" {
  tab = open_high_street()
  break_down(tab, :cleo)
  hold_over(tab, ".lane.van-cleo")
  expect tab.texts(css(".dragged")) == ["#2 Cleo's van has broken down."]
  tab.pointer_up()
  expect tab.count(css(".lane.van-cleo .stop")) == 0 and tab.count(css(".order")) == 2
}

test "a drag that's abandoned changes nothing" {
  tab = open_high_street()
  hold_over(tab, ".lane.van-ada")
  if each(true, false) { tab.press("escape") } else { tab.point_at(css(".top-bar"), 600.0, 10.0) }
  tab.pointer_up()
  expect tab.texts(css(".lane.van-ada .stop")) == ["1", "1"]
  expect tab.count(css(".dragged")) == 0 and tab.count(css(".order")) == 2
}

test "on a phone, a finger rests on an order to lift it, and an interruption puts it back" {
  tab = open_high_street()
  tab.resize(390, 800)
  expect not tab.overflows_horizontally(css("html"))
  tab.finger_down(css(first_card), 40.0, 20.0)
  wait(1s)
  (whole, van) = (tab.bounding_box(css(".desk")), tab.bounding_box(css(".van.van-cleo")))
  tab.finger_move(css(".desk"), van.x - whole.x + 5.0, van.y - whole.y + 5.0)
  expect tab.texts(css(".dragged")) == ["#2 Cleo +3.3 mi Arrives 1 min late"]
  is_interrupted = each(false, true)
  if is_interrupted { tab.cancel_touch() } else { tab.finger_up() }
  expect tab.count(css(".lane.van-cleo .stop")) == if is_interrupted { 0 } else { 2 }
}

// In a window this narrow the timeline scrolls, and its lanes run on unseen behind the details.
test "an order that's let go over the details goes to no van" {
  tab = open_high_street()
  tab.resize(1000, 700)
  hold_over(tab, ".lane.van-ada")
  tab.point_at(css(".lane.van-ada"), 750.0, 10.0)
  tab.pointer_up()
  expect tab.count(css(".order")) == 2
}

// #3 is waiting at the corner where Cleo stands.
test "a finger that rests on a pin and lifts doesn't give its order to the van beside it" {
  tab = open_high_street()
  tab.resize(390, 800)
  tab.finger_down(css(".pin", text: "3"), 3.0, 3.0)
  wait(1s)
  tab.finger_up()
  expect tab.count(css(".order")) == 2
}

fn aimed_at(tab: BrowserTab) -> Van? {
  expect tab.count(css(".dragged")) == 1
  Van.all.first_where(van => tab.count(css(".dragged .van-{van.name}")) == 1)
}

test "a lane takes an order on all of it that can be seen, and nowhere else" {
  tab = open_day([order(0, due: 600)], [])
  tab.resize(each(1000, 1280), 700)
  hold_over(tab, ".lane.van-ada")
  width = tab.bounding_box(css(".timeline")).width
  for van in Van.all {
    for x in [5.0, width - 5.0, width + 5.0] {
      tab.point_at(css(".lane.van-{van.name}"), x, 10.0)
      expect aimed_at(tab) == if x < width { van } else { none }
    }
  }
}

test "a pin beside a van is aimed at it only once she has carried it there" {
  tab = open_day([order(0, from: Van.cleo.stand, due: 600)], [])
  tab.resize(each(1000, 1280), 800)
  pin = tab.bounding_box(css(".pin"))
  (x, y) = (pin.x + pin.width / 2.0, pin.y + pin.height - 2.0)
  tab.point_at(css(".desk"), x, y)
  tab.pointer_down()
  for (across, down) in [(0.0, 8.0), (8.0, 0.0), (-8.0, 0.0), (0.0, -4.0), (0.0, 0.0)] {
    tab.point_at(css(".desk"), x + across, y + down)
    expect aimed_at(tab) is none
    tab.point_at(css(".desk"), x, y - 20.0)
    expect aimed_at(tab) == :cleo
  }
}

test "the side panel lists the stops of the van that an order is held over" {
  tab = open_real_day(1)
  hold_over(tab, ".lane.van-hana")
  expect tab.name_of(css(".proposal ol")) == "Hana's stops with this order"
  expect tab.texts(css(".proposal .to")).sorted() == ["Deliver #17", "Deliver #2", "Deliver #4"]
  expect tab.bounding_box(css(".choice.van-hana")).y < tab.bounding_box(css(".choice.van-dev")).y
  tab.point_at(css(".top-bar"), 600.0, 10.0)
  expect tab.name_of(css(".proposal ol")) == "Dev's stops with this order"
}

fn lift_19(tab: BrowserTab) {
  tab.point_at(card("#19"), 20.0, 10.0)
  tab.pointer_down()
}

// A point on the desk, by fractions of the width and height of a van's body.
fn spot(tab: BrowserTab, van: Van, across: F64, down: F64) -> (F64, F64) {
  (whole, body) = (tab.bounding_box(css(".desk")), tab.bounding_box(css(".van-{van.name} .body")))
  (body.x - whole.x + across * body.width, body.y - whole.y + down * body.height)
}

fn move_to(tab: BrowserTab, at: (F64, F64)) { tab.point_at(css(".desk"), at.0, at.1) }

test "where two vans overlap, an order goes to the one that's seen there" {
  tab = open_real_day(1, now: 550)
  tab.resize(1440, 900)
  (van, news) = each(
    (Van.finn, "Finn takes #19. Arrives 34 min late."),
    (Van.ada, "Ada takes #19. Arrives 20 min late."),
  )
  lift_19(tab)
  move_to(tab, spot(tab, van, 0.12, 0.3))
  expect aimed_at(tab) == van
  tab.pointer_up()
  expect tab.is_visible(news)
}

fn zoom_in(tab: BrowserTab, presses: Int) {
  for _ in 0..presses { tab.click("Zoom in") }
  wait(1s)
}

// Finn faces west. The last is just beyond his bumper.
test "on a zoomed plan, a van takes a drop on its front, middle, back or crates, or beside it" {
  tab = open_real_day(1)
  tab.resize(1440, 900)
  zoom_in(tab, 2)
  (across, down) = each((0.08, 0.7), (0.5, 0.5), (0.95, 0.5), (0.5, -0.42), (-0.1, 0.7))
  lift_19(tab)
  move_to(tab, spot(tab, :finn, across, down))
  tab.pointer_up()
  expect tab.is_visible("Finn takes #19. Arrives 34 min late.")
}

test "on a zoomed plan, a van's reach is three quarters of its length, which its halo shows" {
  tab = open_real_day(1)
  tab.resize(1440, 900)
  zoom_in(tab, 2)
  lift_19(tab)
  move_to(tab, spot(tab, :finn, 0.5 + 0.765, 0.5))
  expect aimed_at(tab) is none and tab.attribute(css(".van-finn .halo"), "r") == "31"
  move_to(tab, spot(tab, :finn, 0.5 + 0.742, 0.5))
  expect aimed_at(tab) == :finn and tab.attribute(css(".van-finn .halo"), "r") == "42"
}

// Finn is just under Gus at 9:00, and over Ada at 9:10. A broken van has a triangle on its roof.
test "an order is aimed at the van that a click there would open, at any zoom and size" {
  set_time_limit(120s)
  (width, height, presses, now, decided) = each(
    (1440, 900, 0, 550, List<Decision>()),
    (1440, 900, 2, 540, []),
    (2560, 1440, 1, 540, [:break_down(:finn), :break_down(:gus)]),
    (390, 900, 0, 550, []),
    (390, 900, 2, 540, []),
  )
  tab = open_real_day(1, decided: decided, now: now)
  tab.resize(width, height)
  zoom_in(tab, presses)
  var seen = List<((F64, F64), Van)>()
  for across in [-0.3, 0.05, 0.3, 0.5, 0.7, 0.95] {
    for down in [-0.8, -0.45, -0.15, 0.2, 0.7, 1.1] {
      at = spot(tab, :finn, across, down)
      move_to(tab, at)
      if tab.count(css(".van:hover")) == 0 { continue }
      tip = tab.attribute(css(".van:hover"), "data-tip")
      seen.push((at, Van.all.first_where(van => tip == "{van.driver}'s van") else panic("a van")))
    }
  }

  expect Set.of(seen.map(it => it.1)).size >= 2
  lift_19(tab)
  for (at, van) in seen {
    move_to(tab, at)
    expect tab.has_text(css(".dragged"), van.driver)
  }
}

test "a van that an order is held over shows no tooltip" {
  tab = open_real_day(1)
  is_dragging = each(true, false)
  if is_dragging { lift_19(tab) }
  move_to(tab, spot(tab, :finn, 0.5, 0.5))
  wait(2s)
  expect tab.is_visible(role(:tooltip)) == not is_dragging
}

// The pointer is on Gus, until the page scrolls and brings Finn under it.
test "an order goes to the van that has come under a pointer that's still" {
  tab = open_real_day(1)
  tab.resize(900, 800)
  lift_19(tab)
  (gus, finn) = (spot(tab, :gus, 0.5, 0.5), spot(tab, :finn, 0.5, 0.5))
  move_to(tab, gus)
  expect aimed_at(tab) == :gus
  tab.scroll_by(css(".van-gus .body"), 0.0, finn.1 - gus.1)
  wait(500ms)
  expect aimed_at(tab) == :finn
  tab.pointer_up()
  expect tab.is_visible("Finn takes #19. Arrives 34 min late.")
}

type Upset = scroll | zoom | resize | list_keys

test "whatever happens under a still pointer, an order goes to the van that a click then opens" {
  set_time_limit(120s)
  tab = open_real_day(1, now: 550)
  tab.resize(900, 800)
  lift_19(tab)
  at = spot(tab, :finn, 0.12, 0.3)
  move_to(tab, at)
  match Upset.all[each(0..Upset.all.size)] {
    :scroll => tab.scroll_by(css(".van-finn .body"), 0.0, 60.0)
    :zoom => tab.fire_event(role(:button, "Zoom in"), "click")
    :resize => tab.resize(920, 790)
    :list_keys => tab.press("?")
  }

  wait(1s)
  named = aimed_at(tab)
  tab.pointer_up()
  takers = Van.all.filter(van => tab.texts(css(".lane.van-{van.name} .stop")).has("19"))
  tab.pointer_down()
  tab.pointer_up()
  opened = Van.all.filter(van => tab.texts(css(".details h2")) == ["{van.driver}'s van"])
  expect takers == opened and named == opened.first()
}
