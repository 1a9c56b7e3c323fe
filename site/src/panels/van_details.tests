import test_tabs { BrowserTab, css, in_row, wait }
import ../rules/insertion { Slots }
import ../rules/samples { at_front, order }
import ../scenes { break_down, nine, open_day, open_high_street, open_tight_round, play }

with test_tabs

// Ada collects #1 and #2, and delivers #2 at 9:14 and #1 at 9:19.
fn open_busy_ada() -> BrowserTab {
  tab = open_high_street()
  tab.click("Review #2")
  tab.click("Give #2 to Ada")
  tab.click(css(".van-ada .label"))
  tab
}

fn lift_and_move_down(tab: BrowserTab, row: Int) {
  tab.press_in(css(".stops li:nth-child({row}) button"), "space")
  tab.press("down")
}

test "moving a stop shows the new times first, and names the promise that it breaks" {
  tab = open_busy_ada()
  lift_and_move_down(tab, 3)
  expect tab.texts(in_row("Deliver #1", css(".shift"))) == ["−3"]
  expect tab.texts(in_row("Deliver #2", css(".shift"))) == ["+7"]
  tab.press("space")
  expect tab.texts(css(".stops time")) == ["9:02", "9:07", "9:16", "9:21"]
  expect tab.is_visible("Ada has the new route. Makes #2 late by 7 min.")
}

test "a drop-off can't be moved ahead of its pickup" {
  tab = open_busy_ada()
  lift_and_move_down(tab, 2)
  expect tab.is_visible("The van can't make its stops in that order.")
  tab.press("space")
  expect tab.is_visible("A parcel has to be picked up before it's delivered.")
  expect tab.texts(css(".stops time")) == ["9:02", "9:07", "9:14", "9:19"]
}

test "a stop can move two places in Cleo's route" {
  tab = open_tight_round()
  tab.click(css(".summary"))
  tab.click(css(".choice > button", showing: "Shortest"))
  tab.click("Give #3 to Cleo")
  tab.click(css(".van-cleo .label"))
  lift_and_move_down(tab, 4)
  tab.press("down")
  tab.press("space")
  expect tab.texts(css(".stops time")) == ["9:00", "9:03", "9:08", "9:15", "9:20", "9:27"]
  expect tab.is_visible("Cleo has the new route. Makes #3 late by 14 min.")
}

test "a move that would overload the van is refused" {
  orders = [0, 1].map(id => order(id, crates: 4, due: nine + 60))
  tab = open_day(orders, [
    :assign(0, :ada, at_front),
    :assign(1, :ada, Slots { pickup: 2, drop_off: 2 }),
  ])

  tab.click(css(".van-ada .label"))
  lift_and_move_down(tab, 2)
  tab.press("space")
  expect tab.is_visible("That would overload the van.") and tab.is_disabled("Undo")
  expect tab.texts(css(".lane.van-ada .stop")) == ["1", "1", "2", "2"]
}

test "each parcel is listed aboard just its own van" {
  tab = open_high_street()
  tab.click("Accept #3")
  play(tab, 3)
  tab.click(css(".van-ada .label"))
  expect tab.texts(css(".facts dd"))[1..3] == ["1 of 6 crates", "#1"]
  tab.click(css(".van-cleo .label"))
  expect tab.texts(css(".facts dd"))[1..3] == ["5 of 8 crates", "#3"]
}

test "after a breakdown, another van collects a parcel from the roadside" {
  tab = open_busy_ada()
  play(tab, 11)
  expect tab.texts(css(".facts dd"))
    == ["Driving along High Street", "6 of 6 crates", "#1, #2", "1.0 miles"]
  tab.click("Break down")
  expect tab.texts(css(".facts dd"))
    == ["Broken down until 10:41", "0 of 6 crates", "Nothing", "1.5 miles"]
  expect tab.count(css(".order .from", text: "Roadside, High Street")) == 2
  tab.press("escape")
  expect tab.texts(css(".stranded b")) == ["#1", "#2"] and tab.texts(css(".at-risk dd")) == ["2"]
  tab.click("Review #2")
  tab.click("Give #2 to Cleo")
  tab.click(css(".lane.van-cleo .stop.drop_off"))
  expect tab.texts(css(".facts dd")) == ["At the roadside", "Cleo"]
  play(tab, 7)
  expect tab.texts(css(".facts dd"))[0] == "In Cleo's van" and not tab.is_visible("Take it back")
  play(tab, 5)
  expect tab.texts(css(".facts dd")) == ["Delivered by Cleo at 9:22, 8 min late"]
}

// Dev could still fetch #2 from the roadside in time, and #3 is at risk already.
test "a breakdown names the promises that it puts at risk, before and after" {
  tab = open_tight_round()
  play(tab, 7)
  tab.click(css(".van-cleo .label"))
  expect tab.is_visible("Leaves #1 at risk, with no van.")
  tab.click("Break down")
  expect tab.is_visible("Cleo's van has broken down. Leaves #1 at risk, with no van.")
}

test "an order that hasn't been collected can be taken back" {
  tab = open_busy_ada()
  if each(true, false) {
    tab.click(css(".stop.pickup", text: "2"))
  } else {
    tab.press_in(css(".stop.pickup", text: "2"), "enter")
  }

  expect tab.texts(css(".details .visit time")) == ["9:07", "9:14"]
  tab.click("Take it back")
  expect tab.count(css(".order")) == 2 and tab.is_visible("Give #2 to Ada")
}

test "with every van broken down, orders wait for a repair" {
  tab = open_high_street()
  for van in Van.all { break_down(tab, van) }
  expect tab.texts(css(".suggestion")) == ["No working van is large enough."; 3]
  expect tab.texts(css(".at-risk dd")) == ["3"]
  play(tab, 90)
  expect tab.is_visible("Review #1") and tab.texts(css(".figures dd")) == ["0.0", "0", "0", "3"]
}

// Ada collects #1 two minutes after she sets off, and delivers it after nine.
test "a van's stops are marked just if the day ends before they're made" {
  (minutes_left, marked, fate) = each(
    (10, 0, "Delivered by Ada at 16:59, 419 min late"),
    (9, 1, "Never delivered. In Ada's van"),
    (3, 1, "Never delivered. In Ada's van"),
    (2, 2, "Never delivered. At the shop"),
  )
  tab = open_day([order(0, due: 600)], [:assign(0, :ada, at_front)], now: 17 * 60 - minutes_left)
  tab.click(css(".van-ada .label"))
  expect tab.count(css(".stops b", text: ", won't be made today")) == marked
  expect tab.count(css(".stop[data-tip$='be made today']")) == marked
  tab.click("Play")
  wait(11s)
  expect tab.texts(css(".misses small")) == [fate]
}
