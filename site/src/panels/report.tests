import test_tabs { css, open_tab, role, wait }
import ../rules/samples { order }
import ../scenes { card, nine, open_day, open_high_street, recount, skip }

with test_tabs

test "the report has the miles and the promises, for the day and for each van" {
  tab = open_high_street()
  skip(tab)
  tab.click("Give #2 to Ada")
  skip(tab)
  expect tab.is_visible("Day 1 ended at 9:21") and tab.texts(css(".totals dd")) == ["3.9", "2", "1"]
  expect tab.texts(css("tbody tr"))[..3] == ["Ada 2.6 1 1", "Bo 0.0 0 0", "Cleo 1.2 1 0"]
  expect tab.texts(css(".misses small")) == ["Delivered by Ada at 9:19, 1 min late"]
  tab.click("Back to the plan")
  tab.click("See the report")
  tab.click("Start day 2")
  expect tab.is_visible("Ottermouth, day 2") and tab.texts(role(:timer)) == ["9:00"]
}

// Each order goes one block of High Street from a van's stand, and so takes five minutes.
test "the report names every promise that was missed" {
  orders = [
    order(0, from: (1, 2), to: (2, 2), due: nine + 4),
    order(1, from: (7, 2), to: (6, 2), due: nine + 3),
    order(2, from: (10, 2), to: (11, 2), due: nine + 2),
  ]
  tab = open_day(orders, [])
  skip(tab)
  expect tab.texts(css(".misses b")) == ["#1", "#2", "#3"]
  expect tab.texts(css(".misses small"))[2] == "Delivered by Dev at 9:05, 3 min late"
}

test "orders that are ignored until closing time are missed, and can't then be assigned" {
  set_time_limit(120s)
  tab = open_high_street()
  tab.click("20×")
  tab.click("Play")
  wait(30s)
  expect tab.is_visible("Day 1 ended at 17:00")
    and tab.texts(css(".totals dd")) == ["2.6", "1", "2"]
  expect tab.texts(css(".misses small")) == ["Never delivered. At the shop"; 2]
  tab.click("Back to the plan")
  tab.press("n")
  expect tab.is_visible("Order #2") and tab.count(css(".choice, .order")) == 0
}

test "accepting every suggestion matches par, and starting again can be undone" {
  tab = open_tab("/")
  skip(tab)
  tab.click("Give #19 to Hana")
  skip(tab)
  expect tab.is_visible("You matched par.")
  totals = tab.texts(css(".totals dd"))
  expect tab.has_text(css(".par"), "misses {totals[2]} and drives {totals[0]} miles")
  tab.click("Try this day again")
  expect tab.texts(role(:timer)) == ["9:00"]
  tab.click("Undo")
  tab.reload()
  expect tab.texts(css(".totals dd")) == totals
}

test "a skip goes by the new count, but par and another try go by the first" {
  set_time_limit(120s)
  tab = open_tab("/")
  tab.click(card("#17"))
  recount(tab, "7")
  skip(tab)
  while tab.count(css(".proposal")) > 0 {
    tab.click(css(".proposal > button"))
    skip(tab)
  }

  expect tab.has_text(css(".misses li", showing: "#17"), "Delivered by Cleo")
  expect tab.has_text(css(".par"), "misses 4 and drives 397.6 miles")
  tab.click("Try this day again")
  expect tab.texts(css(".order .heading"))[0] == "#17 5 crates 9:30–9:45"
}

const usual = Tally { distance: 100, kept: 8, missed: 2 }

expect judgment(Tally { distance: 900, kept: 9, missed: 1 }, usual) == "You beat par."
expect judgment(Tally { ..usual, distance: 101 }, usual) == "Par is still to beat."

test "a list of misses that's too long to see at once says that it scrolls" {
  count = each(6, 7)
  tab = open_day(List.filled_by(count, id => order(id, due: nine)), [], now: 17 * 60 - 1)
  tab.click("Play")
  wait(1100ms)
  expect tab.count(css(".misses li")) == count
  expect tab.is_visible("Scroll the list to see all {count}") == (count == 7)
}
