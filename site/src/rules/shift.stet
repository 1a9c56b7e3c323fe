// The dispatcher's shift, which begins with the morning's routes already under way.
import ./advice
import ./day { Day }
import ./demand
import ./orders { Minute }
import ./tally { Tally }

pub const start_time: Minute = 9 * 60

pub fn morning(day_number: Int) -> Day {
  var day = Day(demand.first_orders, demand.orders_for(day_number))
  advice.accept_safe(edit day)
  while day.now < start_time { day.tick() }
  day
}

// How the day goes if every suggestion is accepted at once, and nothing goes wrong.
pub fn par(day_number: Int) -> Tally {
  var day = morning(day_number)
  while not day.is_over() {
    advice.accept_all(edit day)
    day.tick()
  }

  Tally(day)
}
