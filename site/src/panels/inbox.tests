import test_tabs { css }
import ../scenes { open_high_street, play }

with test_tabs

test "each waiting order has its cheapest insertion, which names the stop that it makes late" {
  tab = open_high_street()
  expect tab.texts(css(".order .heading")) == ["#2 5 crates 9:00–9:14", "#3 5 crates 9:20–10:00"]
  expect tab.texts(css(".order .terms"))
    == ["Ada +0.0 mi Makes #1 late by 1 min", "Cleo +1.2 mi Breaks no promise"]
  expect tab.is_visible("Accept #3") and not tab.is_visible("Accept #2")
}

test "an accepted order leaves the list, and the figures follow the day" {
  tab = open_high_street()
  tab.click("Accept #3")
  expect tab.is_visible("Cleo takes #3.") and tab.texts(css(".order .heading b")) == ["#2"]
  play(tab, 14)
  expect tab.texts(css(".figures dd")) == ["3.9", "1", "0", "0"]
  play(tab, 7)
  expect tab.texts(css(".figures dd")) == ["3.9", "2", "0", "1"]
}
