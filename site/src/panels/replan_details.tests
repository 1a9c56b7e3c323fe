import test_tabs { BrowserTab, css, role, wait }
import ../rules/decisions { Decision }
import ../rules/samples
import ../scenes { break_down, card, open_real_day, recount, waiting }

with test_tabs

fn open_replan(day: Int, decided: [Decision] = []) -> BrowserTab {
  tab = open_real_day(day, decided: decided)
  tab.click(role(:button, "Replan"))
  tab
}

fn effects(tab: BrowserTab) -> List<Text> { tab.texts(css(".effects p")) }

fn lines(tab: BrowserTab) -> List<Text> { tab.texts(css(".details .line")) }

test "a replan is only a preview, for which the clock waits, and she can dismiss it" {
  tab = open_real_day(6)
  tab.click("Play")
  tab.press("r")
  expect lines(tab) == ["#17 to Bo", "#18 to Esme", "#19 to Gus"]
  expect effects(tab) == ["+18.9 mi", "Makes nothing late."]
  expect tab.texts(css(".lane.featured .label b")) == ["Bo", "Esme", "Gus"]
  expect tab.count(css(".route.featured")) == 3 and tab.count(css(".pin.van-none")) == 0
  wait(3s)
  expect tab.texts(role(:timer)) == ["9:00"]
  tab.click("Dismiss the replan")
  expect waiting(tab) == ["#17", "#18", "#19"] and tab.count(css(".pin.van-none")) == 3
  expect tab.is_disabled("Undo")
  wait(1100ms)
  expect tab.texts(role(:timer)) == ["9:01"]
}

test "accepting a replan gives the times that it showed, and is saved as one step of Undo" {
  tab = open_replan(1, decided: [:break_down(:hana)])
  expect lines(tab)
    == ["#2 to Dev", "#4 to Esme", "#7 from Cleo to Gus", "#17 to Cleo", "#18 to Bo", "#19 to Dev"]
  expect effects(tab) == ["+33.6 mi", "Delivers #17 late by 14 min."]
  times: List<Text> = ["9:15", "9:29", "9:45", "10:06"]
  gus = "[aria-label=\"Gus's stops after the replan\"]"
  expect tab.texts(css("{gus} time")) == times
  expect tab.texts(css("{gus} .shift")) == ["+28", "+28", "+36"]
  expect tab.texts(css(".lane.van-gus sup")) == ["+28", "+28", "+36"]
  tab.click("Accept the replan")
  expect tab.is_visible("The vans have their new routes. Delivers #17 late by 14 min.")
  if each(true, false) {
    tab.reload()
    tab.click(css(".van-gus .label"))
    expect tab.texts(css(".stops time")) == times and waiting(tab).is_empty()
    expect tab.texts(css(".stops .from, .stops .to"))
      == ["Deliver #9", "Collect #7", "Deliver #7", "Deliver #13"]
  } else {
    tab.click("Undo")
    expect waiting(tab).size == 5 and tab.texts(css(".lane.van-cleo .stop")).has("7")
    expect tab.is_disabled("Undo")
  }
}

test "locking an order from its line replans at once, and the lock lasts until it's taken back" {
  tab = open_replan(1, decided: [:break_down(:hana)])
  tab.click("Lock #7 to Cleo")
  expect lines(tab)
    == ["#2 to Dev", "#4 to Esme", "#17 to Cleo", "#18 to Bo", "#19 to Dev", "#7 stays with Cleo"]
  expect effects(tab) == ["+26.6 mi", "Delivers #17 late by 29 min."]
  tab.click("Unlock #7")
  expect effects(tab)[0] == "+33.6 mi"
  for target in ["Lock #7 to Cleo", "Dismiss the replan"] { tab.click(target) }
  tab.reload()
  for target in ["Collect #7, locked", "Take it back"] { tab.click(target) }
  for target in [css(".choice.van-cleo > button"), "Give #7 to Cleo", "Collect #7"] {
    tab.click(target)
  }

  expect tab.is_visible("Lock #7 to Cleo") and tab.count(css(".lock-mark")) == 0
}

test "with nothing waiting, a replan moves a late order, unless she locks it" {
  tab = open_replan(2, decided: samples.with_19_late())
  expect lines(tab) == ["#19 from Gus to Ada"]
  expect effects(tab)
    == ["−4.7 mi", "Makes nothing late.", "#19 is 38 min earlier, and is now 19 min late."]
  tab.click("Lock #19 to Gus")
  expect lines(tab).last() == "#19 stays with Gus" and tab.is_visible("Unlock #19")
}

const nothing_better = "Found nothing better than the routes that the vans have."

test "a replan that finds nothing better offers nothing, and isn't a step of Undo" {
  tab = open_replan(4, decided: samples.giving(4, [(17, none), (18, none), (19, none)]))
  expect tab.is_visible(nothing_better) and not tab.is_visible("Accept the replan")
  expect tab.is_disabled("Undo") and tab.count(css(".lane.featured")) == 0
}

test "a replan and then its notice name the on-time stop that it makes late" {
  tab = open_replan(1)
  expect effects(tab) == ["+21.5 mi", "Makes #2 late by 1 min."]
  tab.click("Accept the replan")
  expect tab.is_visible("The vans have their new routes. Makes #2 late by 1 min.")
}

test "a replan goes by the new count, and names both kinds of lateness" {
  tab = open_real_day(1)
  tab.click(card("#18"))
  recount(tab, "7")
  tab.click(role(:button, "Replan"))
  expect lines(tab) == ["#17 to Dev", "#18 to Finn", "#19 to Hana"]
  harms: List<Text> = ["Makes #2 late by 1 min.", "Delivers #18 late by 16 min."]
  expect effects(tab) == ["+21.9 mi"] + harms
  tab.click("Accept the replan")
  expect tab.is_visible("The vans have their new routes. {harms.join(" ")}")
}

test "orders that no working van can hold are named, and stay waiting" {
  tab = open_replan(1, decided: samples.breaking_all_but([:bo, :gus]))
  too_large = "#5, #17 stay waiting. No working van is large enough."
  expect effects(tab).last() == too_large and lines(tab).size == 14
  tab.click("Accept the replan")
  expect waiting(tab) == ["#5", "#17"] and tab.has_text(css(".toast"), too_large)
  tab.press("r")
  expect tab.is_visible(nothing_better) and tab.is_visible(too_large)
}

test "a decision that she makes while a replan is open is part of the one that she then sees" {
  tab = open_replan(1)
  tab.click("Accept #18")
  expect lines(tab) == ["#17 to Dev", "#19 to Hana"]
  tab.click("Accept the replan")
  expect waiting(tab).is_empty()
}

test "ten minutes before closing, every order has a van and is named as one that won't be delivered" {
  set_time_limit(120s)
  tab = open_real_day(1, now: 16 * 60 + 50)
  all_waiting = waiting(tab)
  tab.press("r")
  expect all_waiting.size == 64 and lines(tab).size == 64
  expect effects(tab)[1..] == ["{all_waiting.join(", ")} won't be delivered today."]
}

test "there's no replan once the day is over" {
  tab = open_real_day(1, now: 17 * 60)
  tab.click("Back to the plan")
  tab.press("r")
  expect tab.texts(css(".details h2")) == ["Promises at risk"]
    and not tab.is_visible(role(:button, "Replan"))
}

test "a second replan and its notice name the late stops that it makes later still" {
  tab = open_real_day(1)
  break_down(tab, :ada)
  for target in [role(:button, "Replan"), "Accept the replan"] { tab.click(target) }
  break_down(tab, :hana)
  tab.click(role(:button, "Replan"))
  harms: List<Text> = [
    "Makes #17 late by 29 min.",
    "#10 is 1 min later, and is now 22 min late.",
    "#5 is 15 min later, and is now 45 min late.",
  ]
  expect effects(tab) == ["+17.1 mi"] + harms
  tab.click("Accept the replan")
  expect tab.is_visible("The vans have their new routes. {harms.join(" ")}")
}

test "a replan's last harm is the one order that a recount has made too large for any working van" {
  tab = open_real_day(1)
  tab.click(card("#17"))
  recount(tab, "7")
  for van in [Van.cleo, :finn] { break_down(tab, van) }
  tab.click(role(:button, "Replan"))
  expect tab.texts(css(".effects .late")).last()
    == "#17 stays waiting. No working van is large enough."
}
