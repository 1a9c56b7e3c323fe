import test_tabs { BoundingBox, BrowserTab, css }
import ../rules/town
import ../scenes { open_high_street, open_real_day, play }
import ./shapes

with test_tabs

fn corner(number: Int) -> survey.Point { town.junctions[town.junction_at((number, 2))] }

// Whether the middle of the target is drawn near that corner of High Street.
fn is_at(tab: BrowserTab, target: Str, number: Int) -> Bool {
  (plan, box) = (tab.bounding_box(css(".layers")), tab.bounding_box(css(target)))
  scale = survey.width / plan.width
  (x, y) = (box.x + box.width / 2.0 - plan.x, box.y + box.height / 2.0 - plan.y)
  corner(number).distance_to(survey.Point { x: x * scale, y: y * scale }) < 5.0
}

test "a van is drawn where it has got to, and its drop-off at the door" {
  tab = open_high_street()
  tab.set_reduced_motion(true)
  expect is_at(tab, ".van-ada .body", 1) and is_at(tab, ".pin .drop_off", 6)
  play(tab, 9)
  expect is_at(tab, ".van-ada .body", 4) and tab.count(css(".stamp")) == 0
  play(tab, 5)
  expect tab.count(css(".van-ada .stamp.kept")) == 1
}

test "a choice draws the route that it would make, until she looks away" {
  tab = open_high_street()
  expect tab.texts(css(".pin.van-none")) == ["2", "3"]
  tab.click(css(".pin", text: "2"))
  expect tab.texts(css(".pin.overdue")) == ["1"]
  tab.hover(css(".choice.van-cleo"))
  expect tab.texts(css(".pin.overdue")) == ["2"]
  expect tab.attribute(css(".route.van-cleo"), "d")
    == shapes.line([7, 7, 6, 5, 4, 3, 4, 5].map(corner))
  tab.click("Close details")
  expect tab.attribute(css(".route.van-cleo"), "d") == ""
}

// Finn leaves #6, #12 and #15 just where Gus is. Ada and Cleo are at shops.
test "no van covers a waiting order or a shop's name" {
  set_time_limit(120s)
  tab = open_real_day(1, decided: [:break_down(:finn)], now: each(540, 543))
  vans = tab.bounding_boxes(css(".van"))
  readable = tab.bounding_boxes(css(".pin.van-none, .shop-name"))
  expect tab.count(css(".shop-name")) == 12 and tab.texts(css(".pin.van-none")).has("6")
  for box in readable {
    // A pixel at each edge is only outline.
    inside = BoundingBox {
      x: box.x + 1.0,
      y: box.y + 1.0,
      width: box.width - 2.0,
      height: box.height - 2.0,
    }

    expect not vans.any(van => van.overlaps(inside))
  }
}

test "a waiting order stays clear of the vans while she weighs its offers" {
  set_time_limit(120s)
  tab = open_real_day(1, decided: [:break_down(:finn)])
  tab.click(css(".pin", text: "6"))
  pickup = tab.bounding_box(css(".pin.featured .pickup"))
  expect not tab.bounding_boxes(css(".van .body")).any(van => van.overlaps(pickup))
}
