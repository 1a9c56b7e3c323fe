// What the page tests share: days to open, and ways to work the page and read it.
//
// `open_real_day` opens one of the page's own days. The others are small ones whose answers can be
// worked out by hand, mostly on High Street, where a block takes two minutes. A stop takes three.
// Its corners are numbered from 0, and its blocks are 0.55, 0.52, 0.50, 0.52, 0.54, 0.56, 0.58,
// 0.60, 0.63, 0.63 and 0.62 miles long.
import json
import test_tabs { BrowserTab, css, open_blank_tab, wait }
import ./rules/decisions { Decision }
import ./rules/insertion { Slots }
import ./rules/orders { Order }
import ./rules/samples { at_front, order }
import ./rules/shift { Entry, Logbook, Shift }
import ./rules/vans { Van }

pub const nine = 540
pub const skip_item = "Skip ahead, accepting suggestions until one would make an on-time stop late"

fn open_saved(logbook: Logbook) -> BrowserTab {
  tab = open_blank_tab()
  tab.store(:local, "logbook", json.encode(logbook))
  tab.visit("/")
  tab
}

pub fn open_day(
  orders: [Order],
  decided: [Decision],
  now: Int = nine,
  day_number: Int = 1,
) -> BrowserTab {
  entries = decided.map(decision => Entry { at: now, decision })
  open_saved(Logbook { day_number, opened: now, now, orders, entries })
}

// One of the page's own days, with what was decided at 9:00.
pub fn open_real_day(number: Int, decided: [Decision] = [], now: Int = nine) -> BrowserTab {
  fresh = Shift(number).logbook
  entries = fresh.entries + decided.map(decision => Entry { at: nine, decision })
  open_saved(Logbook { ..fresh, now, entries })
}

// Ada starts at corner 1, and has #1 to take from corner 2 at 9:02 to corner 6 at 9:13. It's due by
// 9:18. #2 is waiting, and goes from corner 3 to corner 5, which is on her way. Cleo is idle at
// corner 7, where #3 is waiting to go to corner 9.
pub fn open_high_street() -> BrowserTab {
  orders = [
    order(0, from: (2, 2), to: (6, 2), crates: 1, opens: nine, due: nine + 18),
    order(1, from: (3, 2), to: (5, 2), crates: 5, opens: nine, due: nine + 14),
    order(2, from: (7, 2), to: (9, 2), crates: 5, opens: nine + 20, due: nine + 60),
  ]
  open_day(orders, [:assign(0, :ada, at_front)])
}

// The day that the page has saved.
pub fn stored(tab: BrowserTab) -> Logbook {
  json.decode<Logbook>(tab.stored(:local, "logbook") else panic("a day is saved"))
}

// The numbers of the waiting orders.
pub fn waiting(tab: BrowserTab) -> List<Text> { tab.texts(css(".order .heading b")) }

// The part of a waiting order's card that she clicks or drags.
pub fn card(number: Str) -> Text { css(".summary", showing: number) }

// One of the top bar's figures, such as "At risk".
pub fn figure(tab: BrowserTab, label: Str) -> Text {
  position = tab.texts(css(".figures dt")).find(label) else panic("no figure has that label")
  tab.texts(css(".figures dd"))[position]
}

pub fn break_down(tab: BrowserTab, van: Van) {
  tab.click(css(".van-{van.name} .label"))
  tab.click("Break down")
}

pub fn play(tab: BrowserTab, minutes: Int) {
  tab.click("Play")
  wait(1s * minutes + 100ms)
  tab.click("Pause")
}

// The order's panel has to be open.
pub fn recount(tab: BrowserTab, entry: Str) {
  tab.click("Recount")
  tab.type("Crates", entry)
  tab.click("Save")
}

// Whether all of the target is in the side panel's part of a window this tall, with no scrolling.
// The test fails if something covers it.
pub fn shows(tab: BrowserTab, target: Str, height: Int) -> Bool {
  (box, panel) = (tab.bounding_box(target), tab.bounding_box(css(".details")))
  tab.hover(target)
  max(panel.y, 0.0) <= box.y and box.y + box.height <= min(panel.y + panel.height, F64(height))
}

pub fn skip(tab: BrowserTab) {
  tab.click("Day")
  tab.click(skip_item)
}

// Cleo collects #1 and #2 where she stands, and delivers them at corners 10 and 11, at 9:12 and
// 9:17.
// #3 is waiting. It's on her way, but would take her six minutes.
pub fn open_tight_round() -> BrowserTab {
  orders = [
    order(0, from: (7, 2), to: (10, 2), due: nine + 12),
    order(1, from: (7, 2), to: (11, 2), due: nine + 21),
    order(2, from: (8, 2), to: (9, 2), due: nine + 13),
  ]
  open_day(orders, [
    :assign(0, :cleo, at_front),
    :assign(1, :cleo, Slots { pickup: 1, drop_off: 2 }),
  ])
}
