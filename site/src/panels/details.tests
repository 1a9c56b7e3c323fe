import test_tabs { BrowserTab, css }
import ../rules/insertion { Slots }
import ../rules/orders { Order }
import ../rules/samples { at_front, block, breaking_all_but, order }
import ../scenes { nine, open_day, open_real_day, play, shows }

with test_tabs

// Only Ada is working, and her van is full until she delivers #1, which is her next stop. She could
// then just be in time for #7. #3 to #6 make her list longer than a phone's panel.
fn open_full_van() -> BrowserTab {
  var orders: List<Order> = [
    order(0, from: (1, 2), to: (2, 2), crates: 3, due: 900),
    order(1, from: (1, 2), to: (6, 2), crates: 3, due: 900),
  ]
  var decided = breaking_all_but([:ada])
  decided.push(:assign(0, :ada, at_front))
  decided.push(:assign(1, :ada, Slots { pickup: 1, drop_off: 2 }))
  for id in 2..6 {
    orders.push(order(id, from: (6, 2), to: (7, 2), due: 900))
    decided.push(:assign(id, :ada, Slots { pickup: 2 * id, drop_off: 2 * id }))
  }

  orders.push(order(6, from: (2, 2), to: (1, 2), due: nine + 18))
  tab = open_day(orders, decided)
  play(tab, 4)
  tab
}

// Each decision that she can preview, but for a replan, which leaves no order that a van can hold.
type Weighing = close | reopen | offer | move_stop

fn weigh(it: Weighing, width: Int, height: Int) -> BrowserTab {
  tab = match it {
    :close => open_real_day(1)
    :reopen => open_real_day(2, decided: [:close(44)])
    :offer => open_real_day(9)
    :move_stop => open_full_van()
  }

  tab.resize(width, height)
  match it {
    :close => tab.fire_event(css("[data-block='{block("Town Bridge")}']"), "click")
    :reopen => tab.click(css(".closure"))
    :offer => tab.click("Review #17")
    :move_stop => {
      tab.click(css(".van-ada .label"))
      tab.press_in(css(".stops li:first-child button"), "space")
      for _ in 0..8 { tab.press("down") }
    }
  }

  tab
}

test "whatever the plan warns of, the panel where she decides shows too, on any screen" {
  set_time_limit(120s)
  (width, height) = each((390, 664), (844, 390), (1440, 900))
  weighing = Weighing.all[each(0..Weighing.all.size)]
  tab = weigh(weighing, width, height)
  on_the_plan = tab.texts(css(".plan .stranding"))
  expect on_the_plan.size == 1

  // This leaves out the warning above "Break down", which is about another decision.
  warning =
    css(".details :is(.effect, .chosen, .hint) .late", showing: on_the_plan[0].replace(".", ""))
  expect tab.count(warning) == 1 and shows(tab, warning, height)
  expect tab.count(css(".details :is(.effect, .chosen) .safe, .details > .primary")) == 0
}
