import test_tabs { BrowserTab, css, role }
import ../rules/samples { at_front, block, order }
import ../scenes { nine, open_day, open_high_street, open_real_day, shows }

with test_tabs

fn find(tab: BrowserTab, street: Str) {
  tab.type("Find a street", street)
  tab.press("enter")
}

// The way round is by Bell Lane, College Street and Northgate, which take 3, 3 and 2 minutes.
test "closing a block first names the promise that it risks, and reopening it saves that" {
  tab = open_high_street()
  tab.click(css("[data-block='{block("High Street", along: 4)}']"))
  expect tab.texts(css(".effect"))
    == ["+1.1 mi. Makes #1 late by 1 min. Leaves #2 at risk, with no van."]
  expect tab.count(css(".barrier")) == 0
  tab.click("Close this block")
  expect tab.count(css(".barrier")) == 1 and tab.texts(css(".van-stop time")) == ["9:19"]
  expect tab.texts(css(".closure")) == ["High Street Bell Lane to Northgate"]
  tab.click(css(".closure"))
  expect tab.texts(css(".van-stop .shift")) == ["−6"]
  tab.click("Reopen this block")
  expect tab.count(css(".barrier")) == 0 and tab.count(css(".van-stop")) == 0
}

// Ada goes east through the same block, and Cleo west. They would deliver at 9:13 and 9:11.
test "a closure names the late stops of several vans, which are then all at risk" {
  orders = [
    order(0, to: (6, 2), due: nine + 14),
    order(1, from: (7, 2), to: (3, 2), due: nine + 13),
  ]
  tab = open_day(orders, [:assign(0, :ada, at_front), :assign(1, :cleo, at_front)])
  tab.click(css("[data-block='{block("High Street", along: 4)}']"))
  expect tab.texts(css(".effect .late")) == ["Makes #1 late by 5 min, #2 late by 4 min."]
  expect tab.texts(css(".van-stop .shift")) == ["+6", "+6"]
  tab.click("Close this block")
  expect tab.is_visible("High Street is closed. Makes #1 late by 5 min, #2 late by 4 min.")
  expect tab.texts(css(".van-stop time")) == ["9:19", "9:17"]
  expect tab.texts(css(".at-risk dd")) == ["2"]
}

test "the last bridge has to stay open" {
  tab = open_high_street()
  for bridge in ["abbey b", " Town"] {
    find(tab, bridge)
    expect tab.texts(css(".effect")) == ["+0.0 mi. Makes no on-time stop late."]
    tab.click("Close this block")
  }

  expect tab.count(css(".closure")) == 2 and tab.count(css(".barrier")) == 2
  find(tab, "swing")
  expect tab.is_visible("It has to stay open, or part of the town would be cut off.")
  expect not tab.is_visible("Close this block")
}

test "on any screen, a block's panel names the order at risk above its button, with no green" {
  (width, height) = each((390, 664), (375, 553), (844, 390), (1440, 900))
  (number, street, left) = each((1, "Town Bridge", "#17"), (2, "Swing Bridge", "#18"))
  tab = open_real_day(number)
  tab.resize(width, height)
  find(tab, street)
  warning = css(".details .late", text: "Leaves {left} at risk, with no van.")
  expect tab.count(warning) == 1 and tab.count(css(".details .safe")) == 0
  expect shows(tab, warning, height)
  box = tab.bounding_box(warning)
  below = tab.bounding_boxes(css(".details .van-stop, .details > button"))
  expect below.all(it => it.y >= box.y + box.height) and (below.size > 1) == (number == 2)
}

test "reopening a block can leave an order at risk, which its panel and its notice both say" {
  tab = open_real_day(2)
  tab.type("Find a street", "Tanners Wharf")
  tab.click(role(:option, "Tanners Wharf After Southgate"))
  tab.click("Close this block")
  expect tab.is_visible("Tanners Wharf is closed. Makes #7 late by 1 min.")
  tab.click(css(".closure"))
  expect tab.texts(css(".effect")) == ["−2.4 mi. Leaves #19 at risk, with no van."]
  tab.click("Reopen this block")
  expect tab.is_visible("Tanners Wharf is open again. Leaves #19 at risk, with no van.")
}
