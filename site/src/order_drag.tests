import test_tabs { BrowserTab, css }
import ./scenes { open_high_street }

with test_tabs

const card = ".order:first-child .summary"

fn hold_over(tab: BrowserTab, lane: Str) {
  tab.hover(css(card))
  tab.pointer_down()
  tab.point_at(css(lane), 300.0, 10.0)
}

test "holding an order over a van names the promise at risk, and dropping it there assigns it" {
  tab = open_high_street()
  hold_over(tab, ".lane.van-ada")
  expect tab.texts(css(".dragged")) == ["#2 Ada +0.0 mi Makes #1 late by 1 min"]
  expect tab.count(css(".halo.risky")) == 6
  tab.pointer_up()
  expect tab.texts(css(".lane.van-ada .stop")) == ["1", "2", "2", "1"]
  expect tab.count(css(".dragged")) == 0 and tab.count(css(".order")) == 1
}

test "a card or a pin can be dropped on a van on the plan" {
  tab = open_high_street()
  tab.drag(each(css(card), css(".pin", text: "2")), css(".van.van-finn"))
  expect tab.texts(css(".lane.van-finn .stop")) == ["2", "2"]
}

test "a van that's too small refuses the order" {
  tab = open_high_street()
  hold_over(tab, ".lane.van-bo")
  tab.pointer_up()
  expect tab.is_visible("Bo's van holds only 4 crates.") and tab.count(css(".order")) == 2
}

test "a drag that's abandoned changes nothing" {
  tab = open_high_street()
  hold_over(tab, ".lane.van-ada")
  if each(true, false) { tab.press("escape") } else { tab.point_at(css(".top-bar"), 600.0, 10.0) }
  tab.pointer_up()
  expect tab.texts(css(".lane.van-ada .stop")) == ["1", "1"]
  expect tab.count(css(".dragged")) == 0 and tab.count(css(".order")) == 2
}
