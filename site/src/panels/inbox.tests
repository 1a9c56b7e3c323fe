import test_tabs { css, open_tab }
import ../rules/samples { order }
import ../scenes { nine, open_day, open_high_street, open_real_day, play, waiting }

with test_tabs

test "each waiting order has its cheapest insertion, which names the stop that it makes late" {
  tab = open_high_street()
  expect tab.texts(css(".order .heading")) == ["#2 5 crates 9:00–9:14", "#3 5 crates 9:20–10:00"]
  expect tab.texts(css(".order .terms"))
    == ["Ada +0.0 mi Makes #1 late by 1 min", "Cleo +1.2 mi Breaks no promise"]
  expect tab.is_visible("Accept #3") and not tab.is_visible("Accept #2")
}

test "an accepted order leaves the list, and the figures follow the day" {
  tab = open_high_street()
  tab.click("Accept #3")
  expect tab.is_visible("Cleo takes #3.") and waiting(tab) == ["#2"]
  play(tab, 14)
  expect tab.texts(css(".figures dd")) == ["3.9", "1", "1", "0"]
  play(tab, 7)
  expect tab.texts(css(".figures dd")) == ["3.9", "2", "0", "1"]
}

test "an order's card has its shop and its address" {
  tab = open_day([order(0, from: (6, 2), to: (8, 7), due: nine + 60)], [])
  expect tab.texts(css(".order .from")) == ["Corn Market"]
  expect tab.texts(css(".order .to"))[0].ends_with(" Marsh Road")
}

test "a card names the order that its suggestion would leave at risk, and has to be reviewed" {
  tab = open_real_day(4)
  expect tab.texts(css(".suggestion"))[..2] == [
    "Esme +10.4 mi Breaks no promise Accept",
    "Esme +6.5 mi Leaves #17 at risk, with no van Review",
  ]
  tab.click("Accept #17")
  expect tab.texts(css(".suggestion"))[0] == "Bo +6.9 mi Breaks no promise Accept"
}

// README.md walks a newcomer through these steps.
test "two safe suggestions are accepted, and the third has to be reviewed" {
  tab = open_tab("/")
  tab.click("Accept #17")
  expect tab.is_visible("Dev takes #17.")
  tab.click("Accept #18")
  expect tab.is_visible("Bo takes #18.")
  expect tab.texts(css(".suggestion")) == ["Hana +7.9 mi Makes #2 late by 1 min Review"]
  for target in ["Review #19", "Give #19 to Hana"] { tab.click(target) }
  expect tab.is_visible("Hana takes #19. Makes #2 late by 1 min.")
}
