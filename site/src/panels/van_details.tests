import test_tabs { BrowserTab, css, in_row }
import ../scenes { open_high_street, play }

with test_tabs

// Ada collects #1 and #2, and delivers #2 at 9:14 and #1 at 9:19.
fn open_busy_ada() -> BrowserTab {
  tab = open_high_street()
  tab.click("Review #2")
  tab.click("Give #2 to Ada")
  tab.click(css(".van-ada .label"))
  tab
}

fn lift_and_move_down(tab: BrowserTab, row: Int) {
  tab.press_in(css(".stops li:nth-child({row}) button"), "space")
  tab.press("down")
}

test "moving a stop shows the new times first, and names the promise that it breaks" {
  tab = open_busy_ada()
  lift_and_move_down(tab, 3)
  expect tab.texts(in_row("Deliver #1", css(".shift"))) == ["−3"]
  expect tab.texts(in_row("Deliver #2", css(".shift"))) == ["+7"]
  tab.press("space")
  expect tab.texts(css(".stops time")) == ["9:02", "9:07", "9:16", "9:21"]
  expect tab.is_visible("Ada has the new route. Makes #2 late by 7 min.")
}

test "a drop-off can't be moved ahead of its pickup" {
  tab = open_busy_ada()
  lift_and_move_down(tab, 2)
  expect tab.is_visible("The van can't make its stops in that order.")
  tab.press("space")
  expect tab.is_visible("A parcel has to be picked up before it's delivered.")
  expect tab.texts(css(".stops time")) == ["9:02", "9:07", "9:14", "9:19"]
}

test "after a breakdown, another van collects a parcel from the roadside" {
  tab = open_busy_ada()
  play(tab, 11)
  expect tab.texts(css(".facts dd"))
    == ["Driving along High Street", "6 of 6 crates", "#1, #2", "1.0 miles"]
  tab.click("Break down")
  expect tab.texts(css(".facts dd"))
    == ["Broken down until 10:41", "0 of 6 crates", "Nothing", "1.5 miles"]
  expect tab.count(css(".order .from", text: "Roadside, High Street")) == 2
  tab.press("escape")
  expect tab.texts(css(".stranded b")) == ["#1", "#2"] and tab.texts(css(".at-risk dd")) == ["2"]
  tab.click("Review #2")
  tab.click("Give #2 to Cleo")
  tab.click(css(".lane.van-cleo .stop.drop_off"))
  expect tab.texts(css(".facts dd")) == ["At the roadside", "Cleo"]
  play(tab, 7)
  expect tab.texts(css(".facts dd"))[0] == "In Cleo's van" and not tab.is_visible("Take it back")
  play(tab, 5)
  expect tab.texts(css(".facts dd")) == ["Delivered by Cleo at 9:22, 8 min late"]
}

test "an order that hasn't been collected can be taken back" {
  tab = open_busy_ada()
  if each(true, false) {
    tab.click(css(".stop.pickup", text: "2"))
  } else {
    tab.press_in(css(".stop.pickup", text: "2"), "enter")
  }

  tab.click("Take it back")
  expect tab.count(css(".order")) == 2 and tab.is_visible("Give #2 to Ada")
}

test "with every van broken down, orders wait for a repair" {
  tab = open_high_street()
  for van in Van.all {
    tab.click(css(".van-{van.name} .label"))
    tab.click("Break down")
  }

  expect tab.texts(css(".suggestion")) == ["No working van is large enough."; 3]
  expect tab.texts(css(".at-risk dd")) == ["3"]
  play(tab, 90)
  expect tab.is_visible("Review #1") and tab.texts(css(".figures dd")) == ["0.0", "0", "0", "3"]
}
