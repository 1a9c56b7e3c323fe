import random
import test_tabs { BrowserTab, css, role, wait }
import ./rules/decisions { Decision }
import ./rules/samples { at_front, block, order }
import ./rules/vans { Van }
import ./scenes {
  break_down, card, figure, nine, open_day, open_high_street, open_real_day, play, recount, waiting,
}

with test_tabs

// Only Cleo can keep this promise, and only if she sets off at 9:00.
const urgent = order(0, from: (6, 2), to: (8, 2), due: nine + 9)
const ada_has_it: Decision = :assign(0, :ada, at_front)

fn cannot_take(numbers: Str) -> Text { "Paused. No van can take {numbers} without a late stop." }

// The newest comes first.
fn pauses_shown(tab: BrowserTab) -> List<Text> {
  tab.texts(css(".toast")).filter(it => it.starts_with("Paused.")).map(it => it.replace(" ×", ""))
}

// Lets the notices go, presses Play, and gives the time and the pauses after that many beats.
fn carry_on(tab: BrowserTab, beats: Int) -> (Text, List<Text>) {
  wait(6s)
  tab.click("Play")
  wait(1s * beats + 100ms)
  (tab.texts(role(:timer))[0], pauses_shown(tab))
}

test "the assistant accepts safe suggestions, and pauses for a waiting order that has none" {
  easy = Order { ..order(0, due: nine + 60), placed: nine + 2 }
  hard = Order { ..order(1, due: nine + 6), placed: nine + 4 }
  tab = open_day([easy, hard], [])
  tab.click("Accept the safe ones for me")
  tab.click("Play")
  wait(6s)
  expect tab.texts(role(:timer)) == ["9:04"]
  expect tab.is_visible("Paused. No van can take #2 without a late stop.")
  expect tab.texts(css(".lane.van-ada .stop")) == ["1", "1"] and tab.is_visible("Review #2")
}

test "the assistant leaves an order that would break a promise, and doesn't pause for it again" {
  tab = open_high_street()
  tab.click("Accept the safe ones for me")
  expect waiting(tab) == ["#2"]
  if each(true, false) {
    tab.reload()
  } else {
    play(tab, 1)
    expect tab.texts(role(:timer)) == ["9:01"]
  }

  expect waiting(tab) == ["#2"]
  expect tab.texts(css(".lane.van-ada .stop")) == ["1", "1"]
}

test "the assistant takes a broken van's order while that's still safe" {
  tab = open_day([urgent], [ada_has_it])
  tab.click("Accept the safe ones for me")
  break_down(tab, :ada)
  play(tab, 1)
  expect tab.texts(css(".lane.van-cleo .stop")) == ["1", "1"]
    and tab.count(css(".overdue.stop")) == 0
}

test "however a suggestion comes to be safe, the assistant takes it before the clock moves" {
  in_the_way: Decision = :close(block("High Street", along: 6))
  way: (List<Decision>, List<Text>, List<Text>) = each(
    ([], [], []),
    ([ada_has_it], [], [css(".van-ada .label"), "Break down"]),
    ([ada_has_it], [], [css(".stop.pickup"), "Take it back", "Close details"]),
    ([in_the_way], [], [css(".closure"), "Reopen this block"]),
    ([], ["Accept #1"], ["Undo"]),
  )
  (decided, before_switch, after_switch) = way
  tab = open_day([urgent], decided)
  for target in before_switch + ["Accept the safe ones for me"] + after_switch { tab.click(target) }
  play(tab, 9)
  expect tab.name_of(css(".lane.van-cleo .stop:not(.overdue)")) == "Deliver #1"
}

test "the assistant passes over a suggestion that would leave an order at risk, and comes back" {
  tab = open_real_day(6)
  tab.click("Accept the safe ones for me")
  if each(false, true) { tab.reload() }
  for (van, number) in [("esme", "18"), ("bo", "17"), ("gus", "19")] {
    expect tab.texts(css(".lane.van-{van} .stop")).has(number)
  }

  expect figure(tab, "At risk") == "0"
}

test "the assistant adds nothing to the promises at risk, and leaves nothing that's safe" {
  tab = open_real_day(each(1..=12))
  at_risk = css(".details .stranded, .details .van-stop .to")
  before = tab.texts(at_risk)
  tab.click("Accept the safe ones for me")
  expect tab.texts(at_risk).all(it => before.has(it))
  expect not tab.texts(css(".verdict")).has("Breaks no promise")
}

const rivals_named =
  "Paused. Giving #17 to Ada would leave #18 at risk. Giving #18 to Ada would leave #17 at risk."

test "the assistant pauses once for two orders that need the same van, and names both" {
  tab = open_real_day(9)
  cards = tab.texts(css(".suggestion"))
  expect cards[0].starts_with("Ada")
    and cards[0].ends_with("mi Leaves #18 at risk, with no van Review")
  expect cards[1].starts_with("Ada")
    and cards[1].ends_with("mi Leaves #17 at risk, with no van Review")
  tab.click("Play")
  tab.click("Accept the safe ones for me")
  wait(3s)
  expect tab.texts(role(:timer)) == ["9:00"] and tab.is_visible(rivals_named)
  expect tab.texts(css(".suggestion")) == cards

  // By 9:03 it's too late for #17, which is another reason to pause.
  expect carry_on(tab, 3) == ("9:03", [cannot_take("#17")])

  // It's a new day, so she's told again, and before a minute has gone.
  for target in ["Day", "Start this day again", "Play"] { tab.click(target) }
  wait(3s)
  expect tab.texts(role(:timer)) == ["9:00"] and tab.is_visible(rivals_named)
}

// Only Ada can deliver #1 or #2 in time, and nobody can deliver #3.
test "each order is paused for by the right reason, and again only if Undo goes back before that" {
  dues = [nine + 12, nine + 11, nine + 3]
  tab = open_day(
    List.filled_by(3, id => Order { ..order(id, due: dues[id]), placed: nine + 2 }),
    [],
  )
  for target in [css(".van-hana .label"), "Break down", "Accept the safe ones for me"] {
    tab.click(target)
  }

  rivals =
    "Paused. Giving #1 to Ada would leave #2 at risk. Giving #2 to Ada would leave #1 at risk."
  for is_second_time in [false, true] {
    if is_second_time { tab.click("Undo") }
    tab.click("Play")
    wait(4s)
    expect tab.texts(role(:timer)) == ["9:02"] and tab.is_visible(rivals)
    expect tab.is_visible("Paused. No van can take #3 without a late stop.")
    wait(10s)
    expect not tab.is_visible(rivals)
  }

  for target in ["Review #1", "Give #1 to Ada", "Undo"] { tab.click(target) }
  expect carry_on(tab, 1) == ("9:03", [cannot_take("#2")])
}

// Only Ada can be in time for either, and she can't be for both.
test "the assistant doesn't pause again for an order because it has been recounted" {
  tab = open_day([order(0, due: nine + 10), order(1, due: nine + 10)], [])
  tab.click("Accept the safe ones for me")
  expect tab.has_text(css(".toast"), "Giving #1 to Ada would leave #2 at risk.")
  tab.click("Review #1")
  recount(tab, "5")
  tab.click("Close details")
  expect tab.is_visible("Leaves #2 at risk, with no van")
  tab.click("Play")
  wait(1100ms)
  expect tab.texts(role(:timer)) == ["9:01"]
}

test "the assistant goes by the new count" {
  tab = open_real_day(1)
  tab.click(card("#17"))
  recount(tab, "2")
  tab.click("Accept the safe ones for me")
  expect tab.texts(css(".lane.van-gus .stop")).has("17")
}

// Day 9's rivals are #17 and #18 too.
test "a pause on one day doesn't stand for the same order number on another" {
  earlier = List.filled_by(16, id => order(id, due: nine - 1))
  rivals = [order(16, due: nine + 10), order(17, due: nine + 10)]
  tab = open_day(earlier + rivals, [], day_number: 8)
  for target in ["Day", "Go on to the next day", "Accept the safe ones for me"] {
    tab.click(target)
  }

  expect tab.is_visible(rivals_named)
  tab.click("Undo")
  lapsed = cannot_take(words.numbers(earlier))
  expect carry_on(tab, 1) == ("9:00", [lapsed, rivals_named])
    and tab.is_visible("Ottermouth, day 8")
}

test "the assistant pauses once for an order that was waiting when the day began" {
  tab = open_real_day(1)
  for target in ["Play", "Accept the safe ones for me"] { tab.click(target) }
  expect tab.texts(css(".lane.van-dev .stop")).has("17")
  expect tab.texts(css(".lane.van-bo .stop")).has("18")
  wait(2s)
  expect tab.texts(role(:timer)) == ["9:00"] and pauses_shown(tab) == [cannot_take("#19")]
  expect carry_on(tab, 10) == ("9:10", [])
  expect waiting(tab).has("#19")
}

test "the assistant's next pause names only the order that it hasn't named yet" {
  tab = open_real_day(2)
  tab.click("Accept the safe ones for me")
  expect pauses_shown(tab) == [cannot_take("#19")]
  expect carry_on(tab, 7) == ("9:05", [cannot_take("#20")])
}

test "the assistant pauses for the orders that a breakdown leaves waiting" {
  tab = open_real_day(1)
  for target in ["Accept the safe ones for me", "Review #19", "Give #19 to Hana"] {
    tab.click(target)
  }

  break_down(tab, :ada)
  expect carry_on(tab, 3) == ("9:00", [cannot_take("#1, #5, #10")])
  expect carry_on(tab, 1) == ("9:01", [])
}

type Step =
  | beat
  | switch
  | give(Bool)
  | take_back
  | overload
  | break_down(Bool)
  | close_or_reopen
  | replan
  | undo

// Only Cleo can be in time for #1, and only Ada for #2, which she has. Nobody can be for #3 or #4.
// #5 is like #2, so the assistant may pass over both.
fn open_hard_morning() -> BrowserTab {
  orders = [
    urgent,
    order(1, crates: 2, due: nine + 12),
    order(2, from: (9, 5), due: nine + 3),
    Order { ..order(3, from: (5, 7), due: nine + 4), placed: nine + 1 },
    Order { ..order(4, from: (3, 2), to: (0, 2), due: nine + 16), placed: nine + 2 },
  ]
  open_day(orders, [:assign(1, :ada, at_front)])
}

fn click_if_there(tab: BrowserTab, selector: Str) {
  if tab.count(css(selector)) > 0 { tab.click(css(selector)) }
}

// Opens the last order that a van has yet to collect, if there's one.
fn open_uncollected(tab: BrowserTab) -> Bool {
  number = tab.texts(css(".stop.pickup")).last() else return false
  tab.click("Collect #{number}")
  true
}

fn take_step(tab: BrowserTab, step: Step) {
  match step {
    :beat => {
      tab.click("Play")
      wait(1100ms)
      if tab.is_visible("Pause") { tab.click("Pause") }
    }
    :switch => tab.click("Accept the safe ones for me")
    :give(is_second) => {
      for _ in 0..if is_second { 2 } else { 1 } { tab.press("n") }
      click_if_there(tab, ".proposal > button")
    }
    :take_back => if open_uncollected(tab) { tab.click("Take it back") }
    :overload => if open_uncollected(tab) and tab.is_visible("Recount") { recount(tab, "8") }
    :break_down(is_ada) => {
      tab.click(css(".van-{if is_ada { "ada" } else { "cleo" }} .label"))
      if tab.is_visible("Break down") { tab.click("Break down") }
    }
    :close_or_reopen => {
      tab.fire_event(css("[data-block='{block("High Street", along: 6)}']"), "click")
      tab.click(css(".details > button"))
    }
    :replan => {
      tab.press("r")
      click_if_there(tab, ".details footer > :first-child")
    }
    :undo => tab.press("ctrl+z")
  }

  tab.press("escape")
}

// The waiting orders whose cards say that they'd be late, would delay a stop, or fit no van.
fn hard_orders(tab: BrowserTab) -> List<Text> {
  verdicts = tab.texts(css(".order .verdict, .suggestion > .late"))
  var found = List<Text>()
  for i, number in waiting(tab) {
    if verdicts[i] != "Breaks no promise" and not verdicts[i].starts_with("Leaves") {
      found.push(number)
    }
  }

  found
}

// A model of the rule, from what she sees. A spell is known by its order and the step that began
// it.
fn expect_a_pause_for_each_spell(steps: [Step]) {
  tab = open_hard_morning()
  var began = Map.of(waiting(tab), number => (number, -1))
  var undoable = List<Map<Text, Int>>(), named_at = Map<(Text, Int), Text>()
  for turn, step in steps {
    (time_before, saved_before) = (tab.texts(role(:timer))[0], tab.stored(:local, "logbook"))
    owed_before = hard_orders(tab).filter(number => not named_at.has((number, began[number])))
    take_step(tab, step)
    time = tab.texts(role(:timer))[0]
    if step == :undo {
      began = undoable.pop() else began
      named_at.retain((_, at) => at <= time)
    } else {
      if step is not :beat | :switch and tab.stored(:local, "logbook") != saved_before {
        undoable.push(began)
      }

      began = Map.of(waiting(tab), number => (number, began.get(number) else turn))
    }

    is_working = step is :beat | :switch and tab.is_checked("Accept the safe ones for me")
    if is_working and time != time_before { expect owed_before.is_empty() }
    owed =
      hard_orders(tab).filter(number => is_working and not named_at.has((number, began[number])))
    expect pauses_shown(tab).filter(it => it.contains("No van can take"))
      == if owed.is_empty() { [] } else { [cannot_take(owed.join(", "))] }
    for number in owed { named_at[(number, began[number])] = time }
    wait(11s)
  }
}

const step_kinds: List<Step> = [
  :switch, :give(false), :give(true), :take_back, :overload, :break_down(false), :break_down(true),
  :close_or_reopen, :replan, :undo, :undo,
]

// A run takes seconds, so it's drawn from a few seeds.
test "whatever she does, the clock passes no hard order unnamed, and none is named twice a spell" {
  set_time_limit(120s)
  var rng = random.new(each(1..=8))
  var steps: List<Step> = [:switch]
  for _ in 0..12 {
    steps.push(step_kinds[rng.below(step_kinds.size)])
    if rng.below(2) == 0 { steps.push(:beat) }
  }

  expect_a_pause_for_each_spell(steps + [:beat, :beat])
}

test "an order that waits again is named again, but not one that Undo brings back" {
  way: List<Step> = each(
    [:give(true), :take_back],
    [:give(true), :undo],
    [:give(true), :beat, :take_back, :beat, :undo, :undo],
    [:break_down(true), :beat, :undo, :break_down(true)],
    [:switch, :replan, :break_down(true), :switch],
    [:overload],
  )
  expect_a_pause_for_each_spell([Step.switch] + way + [:beat, :beat, :beat])
}

test "a reload or a new start makes the assistant name an order again" {
  tab = open_real_day(2)
  tab.click("Accept the safe ones for me")
  if each(true, false) {
    tab.reload()
    tab.click("Accept the safe ones for me")
    expect pauses_shown(tab) == [cannot_take("#19")]
  } else {
    for target in ["Day", "Start this day again"] { tab.click(target) }
    expect carry_on(tab, 2) == ("9:00", [cannot_take("#19")])
  }
}

test "an order that was passed over isn't paused for again in its next spell, until it can't fit" {
  tab = open_real_day(9)
  tab.click("Accept the safe ones for me")
  expect pauses_shown(tab) == [cannot_take("#19"), rivals_named]
  for target in ["Review #17", "Give #17 to Ada", "Collect #17", "Take it back", "Close details"] {
    tab.click(target)
  }

  expect carry_on(tab, 5) == ("9:03", [cannot_take("#17")])
}

test "the assistant pauses for an order that no working van is large enough for" {
  tab = open_real_day(1)
  tab.click(card("#17"))
  recount(tab, "7")
  for van in [Van.cleo, :finn] { break_down(tab, van) }
  for target in [role(:button, "Replan"), "Accept the replan", "Accept the safe ones for me"] {
    tab.click(target)
  }

  expect pauses_shown(tab) == [cannot_take("#17")] and waiting(tab) == ["#17"]
}
