// What an insertion would cost, without building its timetable. A replan asks this of very many
// slots.
import ./insertion { Cost, Slots }
import ./orders { Stop }
import ./roads { Roads }
import ./timetable { Start, Visit, handling_minutes, next_visit }

// For one route and one parcel. Where nothing from a visit onward waits or is on time, `backlog`
// has how many drop-offs that is, and a delay there makes each of them just that much later.
pub type Pricer {
  start: Start,
  before: List<Visit>,
  backlog: List<Int?>,
  pickup: Stop,
  drop_off: Stop,
}

pub fn Pricer.new(start: Start, take before: List<Visit>, pickup: Stop, drop_off: Stop) -> Pricer {
  var backlog: List<Int?> = List.filled(before.size, none), late = 0
  for i, visit in reverse before {
    if visit.stop.errand == :drop_off {
      if not visit.is_late() or visit.at != visit.arrives { break }
      late += 1
    }

    backlog[i] = late
  }

  Pricer { start, before, backlog, pickup, drop_off }
}

pub fn Pricer.cost(self, roads: Roads, slots: Slots) -> Cost {
  var junction = @start.junction, minute = @start.minute
  if slots.pickup > 0 {
    last = @before[slots.pickup - 1]
    (junction, minute) = (last.stop.junction, last.at + handling_minutes)
  }

  var cost = Cost { late_stops: 0, minutes_late: 0, distance: 0, delivered: 0 }
  for i in slots.pickup..@before.size + 2 {
    is_new = i == slots.pickup or i == slots.drop_off + 1
    former = if i <= slots.drop_off { i - 1 } else { i - 2 }
    stop = if i == slots.pickup {
      @pickup
    } else if is_new {
      @drop_off
    } else {
      @before[former].stop
    }

    visit = next_visit(roads, junction, minute, stop)
    (junction, minute) = (stop.junction, visit.at + handling_minutes)
    count(edit cost, visit, 1)
    if is_new { cost.delivered = visit.at } else { count(edit cost, @before[former], -1) }

    // Beyond both new stops the legs are as they were, so only the delay matters.
    if i <= slots.drop_off + 1 { continue }
    delay = visit.at - @before[former].at
    if delay == 0 { break }
    if former + 1 < @before.size and @backlog[former + 1] is some(late) {
      cost.minutes_late += delay * late
      break
    }
  }

  cost
}

fn count(edit cost: Cost, visit: Visit, times: Int) {
  cost.distance += times * visit.distance
  if visit.is_late() {
    cost.late_stops += times
    cost.minutes_late += times * visit.minutes_late()
  }
}
