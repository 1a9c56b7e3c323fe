import test_tabs { BrowserTab, css, wait }
import ../scenes { open_high_street, open_real_day, play, skip }

with test_tabs

// How many minutes along the 90-minute axis each match begins.
fn minutes_along(tab: BrowserTab, target: Str) -> List<Int> {
  track = tab.bounding_box(css(".axis .track"))
  tab.bounding_boxes(target)
    .map(box => ((box.x - track.x) * 90.0 / track.width).round().to_int_clamped(0, 90))
}

test "each stop is drawn at its time, and a preview slides it" {
  tab = open_high_street()
  tab.set_reduced_motion(true)
  stops = css(".lane.van-ada .stop")
  expect minutes_along(tab, stops) == [2, 13] and tab.count(css(".stop.overdue")) == 0
  tab.click("Review #2")
  expect minutes_along(tab, stops) == [2, 7, 14, 19]
  expect minutes_along(tab, css(".ghost-stop")) == [13]
  expect minutes_along(tab, css(".featured + .promise")) == [0]
  expect tab.texts(css(".stop.overdue sup")) == ["+6"]
  tab.hover(css(".choice.van-cleo"))
  expect minutes_along(tab, stops) == [2, 13]
  expect minutes_along(tab, css(".lane.van-cleo .stop")) == [8, 15]
}

test "a van's hold fills at a pickup and empties at a drop-off" {
  tab = open_high_street()
  tab.click("Accept #3")
  play(tab, 1)
  expect tab.name_of(css(".van-cleo .hold")) == "5 of 8 crates"
  expect tab.count(css(".van-cleo .full")) == 5 and tab.count(css(".van-cleo .crate")) == 5
  play(tab, 20)
  expect tab.count(css(".van-cleo .full")) == 0
  expect tab.texts(css(".van-cleo .idle")) == ["Delivering #3"]
}

test "the axis, a leg's load, a wait and a window are drawn from the right figures" {
  tab = open_high_street()
  tab.set_reduced_motion(true)
  expect tab.texts(css(".mark"))[..2] == ["9:15", "9:30"]
  expect minutes_along(tab, css(".mark"))[..2] == [15, 30]
  tab.click("Accept #3")

  // A leg is 2 pixels thick, and 1.25 more for each crate.
  expect tab.bounding_box(css(".van-cleo .leg ~ .leg")).height == 8.25
  expect minutes_along(tab, css(".van-cleo .wait ~ .wait")) == [7]
  (promise, quarter_hour) =
    (tab.bounding_box(css(".van-cleo .promise")), tab.bounding_boxes(css(".mark"))[0])
  expect minutes_along(tab, css(".van-cleo .promise")) == [20]
  expect (promise.width * 15.0 / quarter_hour.width).round() == 40.0
  expect tab.attribute(css(".van-cleo .stop.drop_off"), "data-tip")
    == "9:20 Deliver #3 at 17 High Street, promised for 9:20–10:00"
}

test "no notice covers the timeline while it shows a preview" {
  set_time_limit(120s)
  tab = open_real_day(1)
  (width, height) = each((1000, 620), (1920, 1080), (390, 1000))
  tab.resize(width, height)
  for _ in 0..2 { skip(tab) }
  wait(500ms)
  (notices, timeline) = (tab.bounding_boxes(css(".toast")), tab.bounding_box(css(".timeline")))
  expect notices.size == 2 and notices.all(it => it.y >= 0.0 and not it.overlaps(timeline))
}
