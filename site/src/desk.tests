import json
import test_tabs { BrowserTab, css, open_tab, role, wait }
import ./rules/samples { at_front, block, order }
import ./scenes {
  card, open_day, open_high_street, open_real_day, play, recount, skip_item, stored, waiting,
}

with test_tabs

test "a tab that was left open doesn't save over what she has since done in another" {
  tab = open_high_street()
  forgotten = open_tab("/")
  tab.click("Accept #3")
  play(tab, 5)
  forgotten.press("p")
  wait(1100ms)
  tab.reload()
  expect tab.texts(role(:timer)) == ["9:05"] and tab.texts(css(".lane.van-cleo .stop")) == ["3"]
}

// Every way in which the page comes to save the day.
type Save = minute | accept | decide | recount | replan | assist | undo | skip | start_again

fn cause(tab: BrowserTab, it: Save) {
  targets: List<Text> = match it {
    :minute => ["Play"]
    :accept => [css(".order:last-child .suggestion .primary")]
    :decide => [css(".van-ada .label"), "Break down"]
    :recount => {
      tab.click("Collect #1")
      return recount(tab, "2")
    }
    :replan => [role(:button, "Replan"), "Accept the replan"]
    :assist => ["Accept the safe ones for me"]
    :undo => ["Undo"]
    :skip => ["Day", skip_item]
    :start_again => ["Day", "Start this day again"]
  }

  for target in targets { tab.click(target) }
  wait(2100ms)
}

// She has given #2 to Ada, so there's something to undo, and nothing for a skip to stop at.
fn open_after_a_decision() -> BrowserTab {
  tab = open_high_street()
  for target in ["Review #2", "Give #2 to Ada"] { tab.click(target) }
  tab
}

test "a tab saves just when it has the latest day, even if it missed the news of another's" {
  tab = open_after_a_decision()
  is_behind = each(true, false)
  if is_behind {
    tab.store(:local, "logbook", json.encode(Logbook { ..stored(tab), now: 550 }), is_heard: false)
  }

  latest = stored(tab)
  cause(tab, Save.all[each(0..Save.all.size)])
  expect (stored(tab) == latest) == is_behind
  expect tab.is_visible("Carry on from there") == is_behind
  if is_behind {
    tab.click("Carry on from there")
    expect tab.texts(role(:timer)) == ["9:10"]
  }
}

test "when two tabs play at once, the saved day never goes back" {
  (fast, slow) = (open_high_street(), open_tab("/"))
  fast.click("4×")
  for tab in [slow, fast] { tab.click("Play") }
  for _ in 0..30 {
    earlier = stored(fast).now
    wait(100ms)
    expect stored(fast).now >= earlier
  }

  expect stored(fast).now >= 550
}

test "the day goes on while storage is full, and is saved once there's room" {
  tab = open_high_street()
  tab.set_storage_full(true)
  tab.click("Accept #3")
  play(tab, 2)
  expect tab.is_visible("Your changes couldn't be saved on this device.")
  tab.set_storage_full(false)
  play(tab, 1)
  tab.reload()
  expect tab.texts(role(:timer)) == ["9:03"] and tab.texts(css(".lane.van-cleo .stop")) == ["3"]
}

test "an overtaken tab carries on from the other's day, which Undo then can't erase" {
  first = open_after_a_decision()
  second = open_tab("/")
  second.click("Accept #3")
  first.click("Carry on from there")
  expect first.texts(css(".lane.van-cleo .stop")) == ["3", "3"] and first.is_disabled("Undo")
  expect not second.is_visible("Carry on from there")
  play(first, 2)
  second.click("Carry on from there")
  expect second.texts(role(:timer)) == ["9:02"]
}

test "a day that an older version's assistant worked on resumes as it was left" {
  tab = open_real_day(6, decided: [:dispatch_morning])
  expect waiting(tab) == ["#18"]
  expect tab.texts(css(".suggestion")) == ["Ada +8.2 mi Arrives 6 min late Review"]
}

const bad_news = "The saved day couldn't be read, so this is a fresh one."

// Bo's van holds four crates, but may have held five in the version that saved this.
test "a saved day that can't be played back is kept, and she's told" {
  overload: Decision = :assign(0, :bo, at_front)
  tab = open_day([order(0, crates: 5, due: 600)], [overload])
  original = tab.stored(:local, "logbook")
  play(tab, 1)
  expect tab.stored(:local, "logbook.unread") == original and tab.is_visible(bad_news)
}

const numbers_saved: List<Text> = [
  "day_number", "opened", "now", "id", "from", "to", "crates", "placed", "opens", "due", "at",
  "pickup", "drop_off",
]

// Some of these can be played back, some only decoded, and a negative count of crates not even
// that.
test "a damaged save is either resumed, or kept and owned up to" {
  tab = open_high_street()
  field = "\"{numbers_saved[each(0..numbers_saved.size)]}\":"
  damaged = json.encode(stored(tab)).replace(field, field + each("1", "-"))
  expect tab.stored(:local, "logbook") != damaged
  tab.store(:local, "logbook", damaged)
  tab.reload()
  if json.try_decode<Logbook>(damaged) is some(logbook) and Shift.replay(logbook) is not none {
    expect tab.texts(role(:timer)) == [words.time(logbook.now)] and not tab.is_visible(bad_news)
  } else {
    play(tab, 1)
    expect tab.stored(:local, "logbook.unread") == damaged and tab.is_visible(bad_news)
  }
}

test "the highest day that a save can have is followed by day 1" {
  tab = open_high_street()
  tab.store(:local, "logbook", json.encode(Logbook { ..stored(tab), day_number: Int.max_value() }))
  tab.reload()
  way: List<Text> = each(
    ["Day", "Go on to the next day"],
    ["Review #2", "Give #2 to Ada", "Day", skip_item, "Start day 1"],
  )
  for target in way { tab.click(target) }
  expect tab.is_visible("Ottermouth, day 1")
}

// #1 and #2 can each be on time only with Ada, who can't take both. #3 needs Cleo, and High Street.
// #4 is at risk from the start.
test "whatever she decides, she's told of just the orders that it leaves at risk with no van" {
  orders = [
    order(0, due: 550),
    order(1, due: 549),
    order(2, from: (6, 2), to: (8, 2), due: 549),
    order(3, due: 541),
  ]
  way: (Text, Text, List<Text>) = each(
    (css(".van-ada .label"), "Break down", ["#1", "#2"]),
    (css(".van-hana .label"), "Break down", []),
    (css("[data-block='{block("High Street", along: 5)}']"), "Close this block", []),
    (css("[data-block='{block("High Street", along: 6)}']"), "Close this block", ["#3"]),
    (css(".order:nth-child(2) .summary"), "Give #2 to Ada", ["#1"]),
    (css(".order:nth-child(3) .summary"), "Give #3 to Cleo", []),
  )
  (subject, button, stranded_by_it) = way
  tab = open_day(orders, [])
  tab.click(subject)
  foretold = tab.texts(css(".stranding"))

  // A block's warning is both on the plan and in its panel.
  places = if button == "Close this block" { 2 } else { 1 }
  tab.click(button)
  if stranded_by_it.is_empty() {
    expect foretold.is_empty() and not tab.has_text(css(".toast"), "at risk")
  } else {
    warning = "Leaves {stranded_by_it.join(", ")} at risk, with no van."
    expect foretold == List.filled(places, warning) and tab.has_text(css(".toast"), warning)
  }

  tab.press("escape")
  expect tab.texts(css(".stranded b")) == stranded_by_it + ["#4"]
}

test "the notice of an order that's late itself also names those that it leaves at risk" {
  tab = open_real_day(9)
  tab.click(card("#19"))
  tab.click(css(".choice.van-ada > button", showing: "Arrives 10 min late"))
  tab.click("Give #19 to Ada")
  expect tab.is_visible("Ada takes #19. Arrives 10 min late. Leaves #17, #18 at risk, with no van.")
}

// Cleo has #1, and Dev could take #2. Both go by the block that closes, and may have no time to
// spare.
test "a notice has each kind of harm that was done, whether or not there's the other" {
  (first_due, lateness) = each((600, ""), (549, " Makes #1 late by 10 min."))
  (second_due, stranding) = each((600, ""), (551, " Leaves #2 at risk, with no van."))
  orders = [
    order(0, from: (6, 2), to: (8, 2), due: first_due),
    order(1, from: (10, 2), to: (6, 2), due: second_due),
  ]
  tab = open_day(orders, [:assign(0, :cleo, at_front)])
  tab.click(css("[data-block='{block("High Street", along: 6)}']"))
  harm = lateness + stranding
  foretold = if harm.is_empty() { " Makes no on-time stop late." } else { harm }
  expect tab.texts(css(".effect"))[0].ends_with("mi.{foretold}")
  tab.click("Close this block")
  expect tab.is_visible("High Street is closed.{lateness}{stranding}")
}
