import ./samples { drop_off, order, pickup }
import ./town

// Each block of High Street takes two minutes.
fn from_high_street(stops: [Stop], minute: Minute = 100) -> List<Visit> {
  forecast(Roads(), Start { junction: town.junction_at((1, 2)), minute }, stops)
}

test "a visit comes after the driving and the earlier stops" {
  visits = from_high_street([pickup(order(0)), drop_off(order(0))])
  expect visits.map(visit => visit.at) == [102, 109]
}

test "a van that's early waits for the window, which delays the next stop" {
  early = order(0, opens: 120)
  visits = from_high_street([pickup(early), drop_off(early), pickup(order(1))])
  expect visits.map(visit => (visit.arrives, visit.at)) == [(102, 102), (109, 120), (127, 127)]
}

test "the last minute of a window is on time, and a pickup is never late" {
  expect from_high_street([drop_off(order(0, due: 106))])[0].minutes_late() == 0
  expect from_high_street([drop_off(order(0, due: 105))])[0].minutes_late() == 1
  expect not from_high_street([pickup(order(0, due: 50))])[0].is_late()
}

test "only a stop that was on time is newly late" {
  stops = [order(0, due: 50), order(1, due: 109), order(2, due: 113)].map(drop_off)
  (before, after) = (from_high_street(stops), from_high_street(stops, minute: 101))
  expect newly_late(before, after).map(visit => visit.stop.order.id) == [1]
  expect shift(before, after[2]) == 1 and shift([], after[2]) is none
}
