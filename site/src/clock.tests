import test_tabs { css }
import ./rules/decisions { Decision }
import ./rules/insertion { Slots }
import ./rules/samples { block, order }
import ./scenes { nine, open_day, open_real_day, play }

with test_tabs

// Only Cleo can keep this promise, and only if she sets off at 9:00.
const urgent = order(0, from: (6, 2), to: (8, 2), due: nine + 9)
const ada_has_it: Decision = :assign(0, :ada, Slots { pickup: 0, drop_off: 0 })

test "the assistant takes a broken van's order while that's still safe" {
  tab = open_day([urgent], [ada_has_it])
  tab.click("Accept the safe ones for me")
  tab.click(css(".van-ada .label"))
  tab.click("Break down")
  play(tab, 1)
  expect tab.texts(css(".lane.van-cleo .stop")) == ["1", "1"]
    and tab.count(css(".overdue.stop")) == 0
}

test "however a suggestion comes to be safe, the assistant takes it before the clock moves" {
  in_the_way: Decision = :close(block("High Street", along: 6))
  way: (List<Decision>, List<Text>, List<Text>) = each(
    ([], [], []),
    ([ada_has_it], [], [css(".van-ada .label"), "Break down"]),
    ([ada_has_it], [], [css(".stop.pickup"), "Take it back", "Close details"]),
    ([in_the_way], [], [css(".closure"), "Reopen this block"]),
    ([], ["Accept #1"], ["Undo"]),
  )
  (decided, before_switch, after_switch) = way
  tab = open_day([urgent], decided)
  for target in before_switch + ["Accept the safe ones for me"] + after_switch { tab.click(target) }
  play(tab, 9)
  expect tab.name_of(css(".lane.van-cleo .stop:not(.overdue)")) == "Deliver #1"
}

test "the assistant passes over a suggestion that would leave an order at risk, and comes back" {
  tab = open_real_day(6)
  tab.click("Accept the safe ones for me")
  if each(false, true) { tab.reload() }
  for (van, number) in [("esme", "18"), ("bo", "17"), ("gus", "19")] {
    expect tab.texts(css(".lane.van-{van} .stop")).has(number)
  }

  expect tab.texts(css(".figures dd"))[2] == "0"
}

test "the assistant adds nothing to the promises at risk, and leaves nothing that's safe" {
  tab = open_real_day(each(1..=12))
  at_risk = css(".details .stranded, .details .van-stop .to")
  before = tab.texts(at_risk)
  tab.click("Accept the safe ones for me")
  expect tab.texts(at_risk).all(it => before.has(it))
  expect not tab.texts(css(".verdict")).has("Breaks no promise")
}
