import test_tabs { BrowserTab, css, role, wait }
import ../rules/samples { at_front, order }
import ../scenes {
  card, figure, nine, open_day, open_high_street, open_real_day, open_tight_round, play, recount,
  waiting,
}

with test_tabs

test "a choice shows the later stops shifting, and accepting it puts the named promise at risk" {
  tab = open_high_street()
  tab.click("Review #2")
  expect tab.texts(css(".choice > button"))[..2] == [
    "Ada +0.0 mi, at 9:14 Makes #1 late by 1 min Best",
    "Cleo +3.3 mi, at 9:15 Arrives 1 min late",
  ]

  // Bo's and Gus's vans are too small.
  expect tab.count(css(".choice")) == 6
  expect tab.count(css(".choice .verdict.late")) == 6 and tab.count(css(".choice .safe")) == 0
  expect tab.texts(css(".proposal time")) == ["9:02", "9:07", "9:14", "9:19"]
  expect tab.texts(css(".proposal .shift")) == ["new", "new", "+6"]
  tab.click("Give #2 to Ada")
  expect tab.is_visible("Ada takes #2. Makes #1 late by 1 min.")
  expect tab.texts(css(".figures dd")) == ["0.0", "0", "1", "0"] and tab.count(css(".choice")) == 0
}

test "she can choose another van than the one that's suggested" {
  tab = open_high_street()
  tab.click("Review #2")
  tab.click(css(".choice.van-cleo > button"))
  expect tab.texts(css(".proposal time")) == ["9:08", "9:15"]
  tab.click("Give #2 to Cleo")
  expect tab.is_visible("Cleo takes #2. Arrives 1 min late.")
}

test "the clock waits while she weighs the choices" {
  tab = open_high_street()
  tab.click("Play")
  tab.click("Review #2")
  wait(5s)
  expect tab.texts(role(:timer)) == ["9:00"]
  tab.click("Close details")
  wait(2100ms)
  expect tab.texts(role(:timer)) == ["9:02"]
}

test "accepting another order meanwhile starts the comparison again, from the new best" {
  tab = open_high_street()
  tab.click("Review #2")
  tab.click(css(".choice.van-cleo > button"))
  tab.click("Accept #3")
  expect tab.texts(css(".proposal > button")) == ["Give #2 to Ada"]
}

// As in the usual scene, #2 is on Ada's way, but here she has time to come back with it.
test "the shortest insertion is offered beside the best, with the promise that it breaks" {
  orders = [
    order(0, to: (6, 2), due: nine + 18),
    order(1, from: (3, 2), to: (5, 2), due: nine + 60),
  ]
  tab = open_day(orders, [:assign(0, :ada, at_front)])
  tab.click(css(".summary"))
  expect tab.texts(css(".choice > button"))[..2] == [
    "Ada +0.6 mi, at 9:21 Breaks no promise Best",
    "Ada +0.0 mi, at 9:14 Makes #1 late by 1 min Shortest",
  ]
  expect tab.texts(css(".proposal .errand .muted")) == [", due by 9:18", ", due by 10:00"]

  // A drop on the van takes the best, and not the shortest.
  tab.drag(css(".summary"), css(".van.van-ada"))
  expect tab.texts(css(".lane.van-ada .stop")) == ["1", "2", "1", "2"]
}

test "a choice owns up to delaying a stop that's late already" {
  orders = [
    order(0, to: (6, 2), due: nine + 5),
    order(1, from: (3, 2), to: (5, 2), crates: 5, due: nine + 14),
  ]
  tab = open_day(orders, [:assign(0, :ada, at_front)])
  expect tab.texts(css(".suggestion")) == ["Ada +0.0 mi Makes #1 later still Review"]
}

test "a choice that breaks two promises names both, before and after it's accepted" {
  tab = open_tight_round()
  tab.click(css(".summary"))
  shortest = css(".choice > button", showing: "Shortest")
  expect tab.texts(shortest)
    == ["Cleo +0.0 mi, at 9:13 Makes #1 late by 6 min, #2 late by 2 min Shortest"]
  tab.click(shortest)
  expect tab.texts(css(".proposal time.late")) == ["9:18", "9:23"]
  expect tab.texts(css(".proposal b.late")) == [", 6 min late", ", 2 min late"]
  tab.click("Give #3 to Cleo")
  expect tab.is_visible("Cleo takes #3. Makes #1 late by 6 min, #2 late by 2 min.")
}

// Nothing is at risk as these days begin.
test "a choice looks safe just if nothing is then at risk, and names whatever is left with no van" {
  set_time_limit(120s)
  (number, weighed) = each((4, "#18"), (6, "#19"), (9, "#19"))
  tab = open_real_day(number)
  tab.click(card(weighed))
  for row, verdict in tab.texts(css(".choice .verdict")) {
    tab.click(css(".choice:nth-child({row + 1}) > button"))
    safe_marks = tab.count(css(".chosen .verdict.safe, .proposal > .primary"))
    tab.click(css(".proposal > button"))
    is_harmless = figure(tab, "At risk") == "0"
    expect (verdict == "Breaks no promise") == is_harmless
    expect safe_marks == if is_harmless { 2 } else { 0 }
    left = tab.texts(css(".stranded b"))
    expect verdict.contains("Leaves {left.join(", ")}") == not left.is_empty()
    tab.click("Undo")
    tab.click(card(weighed))
  }
}

test "an offer whose drop-off is after the day's end says so, and gives no time for it" {
  tab = open_real_day(1, now: 16 * 60 + 50)
  tab.click("Review #17")
  expect tab.texts(css(".order.selected .terms b")) == ["Hana"]
  expect tab.texts(css(".selected .verdict, .chosen .verdict"))
    == ["#17 won't be delivered today"; 2]
  expect not tab.has_text(css(".chosen > button"), "17:16")
  tab.click("Give #17 to Hana")
  expect tab.is_visible("Hana takes #17. #17 won't be delivered today.")
}

// Ada has #1, and collects it at 9:02.
fn open_with_a_lock() -> BrowserTab {
  tab = open_high_street()
  tab.click("Collect #1")
  expect tab.count(css(".lock-mark")) == 0
  tab.click("Lock #1 to Ada")
  tab
}

test "a lock shows in the timeline and the lists of stops, and is saved" {
  tab = open_with_a_lock()
  expect tab.is_visible("#1 is locked to Ada.") and tab.count(css(".details .lock-mark")) == 2
  tab.reload()
  expect tab.is_visible("Deliver #1, locked") and tab.count(css(".timeline .lock-mark")) == 2
  tab.click(css(".van-ada .label"))
  expect tab.count(css(".stops .lock-mark")) == 2
  tab.click("Review #2")
  expect tab.count(css(".proposal .visit")) == 4 and tab.count(css(".proposal .lock-mark")) == 2
}

test "locking and unlocking are each a step of Undo" {
  tab = open_with_a_lock()
  tab.click("Unlock #1")
  expect tab.is_visible("#1 is unlocked.") and tab.count(css(".lock-mark")) == 0
  for marks in [2, 0] {
    tab.click("Undo")
    expect tab.count(css(".lock-mark")) == marks
  }

  expect tab.is_disabled("Undo")
}

test "a parcel that has been collected has no lock, and can't be given one" {
  tab = open_with_a_lock()
  play(tab, 3)
  expect tab.is_visible("In Ada's van") and tab.count(css(".lock-mark")) == 0
  expect not tab.is_visible("Lock #1 to Ada") and not tab.is_visible("Unlock #1")
}

fn counts(tab: BrowserTab) -> List<Text> { tab.texts(css(".order .heading .muted")) }

fn suggestions(tab: BrowserTab) -> List<Text> { tab.texts(css(".suggestion .terms")) }

test "a recount changes the card and its suggestion, and is one step of Undo" {
  tab = open_real_day(1)
  tab.click(card("#17"))
  recount(tab, "2")
  expect tab.is_visible("#17 now has 2 crates.") and tab.has_text(css(".count"), "2 crates, ")
  expect counts(tab)[0] == "2 crates" and suggestions(tab)[0] == "Gus +6.9 mi Breaks no promise"
  expect tab.texts(css(".chosen > button")) == ["Gus +6.9 mi, at 9:45 Breaks no promise Best"]
  tab.click("Undo")
  expect counts(tab)[0] == "5 crates" and suggestions(tab)[0] == "Dev +7.3 mi Breaks no promise"
  expect tab.is_disabled("Undo")
}

test "a recount's notice names the order that it puts at risk, but not if it was already" {
  tab = open_real_day(1)
  expect figure(tab, "At risk") == "0"
  tab.click(card("#17"))
  recount(tab, "7")
  expect suggestions(tab)[0] == "Cleo +5.7 mi Arrives 29 min late"
  expect figure(tab, "At risk") == "1"
  expect tab.is_visible("#17 now has 7 crates. Leaves #17 at risk, with no van.")
  recount(tab, "8")
  expect tab.is_visible("#17 now has 8 crates.") and figure(tab, "At risk") == "1"
}

test "a recount leaves the van's stops as they are, frees its room for others, and is saved" {
  tab = open_real_day(1)
  expect suggestions(tab)[1].starts_with("Bo +6.3 mi")
  tab.click("Collect #3")
  recount(tab, "1")
  expect tab.is_visible("#3 now has 1 crate.")
  if each(false, true) { tab.reload() }
  expect suggestions(tab)[1].starts_with("Esme +1.0 mi")
  tab.click("Collect #3")
  expect tab.has_text(css(".count"), "1 crate, ")
  tab.click(css(".van-esme .label"))
  expect tab.texts(css(".stops time")) == ["9:09", "9:25", "9:42"]
}

test "a recounted order keeps its lock, is loaded with its new count, and then can't be recounted" {
  tab = open_real_day(1)
  for target in ["Collect #7", "Lock #7 to Cleo"] { tab.click(target) }
  recount(tab, "3")
  expect tab.is_visible("Unlock #7") and tab.texts(css(".details time")) == ["9:01", "9:17"]
  play(tab, 5)
  expect tab.texts(role(:timer)) == ["9:05"] and tab.texts(css(".details h2")) == ["Order #7"]
  expect tab.name_of(css(".lane.van-cleo .hold")) == "6 of 8 crates"
  expect not tab.is_visible("Recount")
}

// Ada's van holds six, and only she can deliver #1 in time.
test "a count that would overload the van takes the order back, and the notice says so" {
  tab = open_day([order(0, due: nine + 9)], [:assign(0, :ada, at_front)])
  tab.click("Collect #1")
  (locks, fate) = each((0, "waiting"), (2, "unlocked and waiting"))
  if locks > 0 { tab.click("Lock #1 to Ada") }
  recount(tab, "7")
  taken_back = "That would overload Ada's van, so it's {fate} for a van again."
  expect tab.is_visible("#1 now has 7 crates. {taken_back} Leaves #1 at risk, with no van.")
  expect counts(tab) == ["7 crates"] and tab.texts(css(".choice .terms b")) == ["Cleo", "Finn"]
  tab.click("Undo")
  expect tab.count(css(".lane.van-ada .stop")) == 2 and tab.count(css(".lock-mark")) == locks
}

test "anything but a whole number from 1 to 8 is refused, and the same count does nothing" {
  tab = open_real_day(1)
  saved = tab.stored(:local, "logbook")
  for target in [card("#19"), "Recount"] { tab.click(target) }
  for entry in ["0", "9", "2.5", "", "-1", "two", "3 4", "99999999999999999999"] {
    tab.type("Crates", "3")
    expect tab.count(css(".recount .late")) == 0
    tab.type("Crates", entry)
    tab.click("Save")
    expect tab.texts(css(".recount .late")) == ["A count has to be a whole number from 1 to 8."]
  }

  tab.type("Crates", " 2 ")
  tab.press_in("Crates", "enter")
  expect counts(tab)[2] == "2 crates" and tab.count(css(".recount, .toast")) == 0
  expect tab.is_disabled("Undo") and tab.stored(:local, "logbook") == saved
}

test "a parcel that's aboard, at the roadside or delivered has no recount" {
  tab = open_real_day(1)
  tab.click("Deliver #5")
  expect tab.is_visible("In Ada's van") and not tab.is_visible("Recount")
  if each(true, false) {
    for target in [css(".van-ada .label"), "Break down", card("#5")] { tab.click(target) }
    expect tab.has_text(css(".details .from"), "Roadside")
  } else {
    play(tab, 40)
    expect tab.has_text(css(".facts"), "Delivered by Ada")
  }

  expect tab.texts(css(".details h2")) == ["Order #5"] and not tab.is_visible("Recount")
}

test "there's no recount once the day is over" {
  tab = open_real_day(1, now: 17 * 60)
  tab.click("Back to the plan")
  tab.click(css(".pin", showing: "17"))
  expect tab.is_visible("At the shop") and not tab.is_visible("Recount")
}

// #3 has a van, so its panel alone doesn't stop the clock.
test "the clock waits while she enters a count, and goes on however she leaves off" {
  tab = open_real_day(1)
  for target in ["Play", "Collect #3", "Recount"] { tab.click(target) }
  expect tab.is_focused("Crates")

  // Outside the field, this key would choose the fastest speed.
  tab.press_in("Crates", "3")
  wait(5s)
  expect tab.texts(role(:timer)) == ["9:00"] and tab.value("Crates") == "3"
  match each(0..4) {
    0 => tab.click("Save")
    1 => tab.click("Cancel")
    2 => tab.press_in("Crates", "escape")
    else => tab.click("Collect #7")
  }

  wait(2100ms)
  expect tab.texts(role(:timer)) == ["9:02"] and tab.count(css(".recount")) == 0
}

test "a recount starts the comparison again, from the new best" {
  tab = open_real_day(1)
  for target in [card("#17"), css(".choice:last-child > button")] { tab.click(target) }
  recount(tab, "7")
  expect tab.texts(css(".proposal > button")) == ["Give #17 to Cleo"]
}

test "an order that's taken back is waiting again, and the notice says so" {
  tab = open_real_day(1)
  for target in ["Collect #3", "Take it back"] { tab.click(target) }
  expect tab.is_visible("#3 is waiting for a van again.")
  expect waiting(tab) == ["#3", "#17", "#18", "#19"]
}
