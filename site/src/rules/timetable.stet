// When a van will make each of its stops, and which promises a change to that would break.
import ./day { closing_time }
import ./orders { Minute, Stop }
import ./roads { Roads }
import ./town { Distance, Junction }

// How long a van stands at each stop.
pub const handling_minutes = 3

// Where and when a van is next free to set off.
pub data Start { junction: Junction, minute: Minute }

// A van that `arrives` before the window opens waits, and hands over the parcel `at` that time.
// `distance` is that of the leg which leads here.
pub data Visit { stop: Stop, arrives: Minute, at: Minute, distance: Distance }

// Only a drop-off has a promise to break.
pub fn Visit.is_late(self) -> Bool { @stop.errand == :drop_off and @at > @stop.order.due }

pub fn Visit.minutes_late(self) -> Int {
  if @is_late() { @at - @stop.order.due } else { 0 }
}

// Such a stop is never made, since the day ends first.
pub fn Visit.is_after_hours(self) -> Bool { @at >= closing_time }

pub fn forecast(roads: Roads, start: Start, stops: [Stop]) -> List<Visit> {
  claim result.map(visit => visit.stop) == stops
  claim is_timed(roads, start, result)
  claim every visit in result {
    visit.stop.errand == :pickup or visit.at >= visit.stop.order.opens
  }

  var visits = List<Visit>(), junction = start.junction, minute = start.minute
  for stop in stops {
    invariant if visits.last() is some(last) {
      junction == last.stop.junction and minute == last.at + handling_minutes
    } else {
      junction == start.junction and minute == start.minute
    }

    visit = next_visit(roads, junction, minute, stop)
    visits.push(visit)
    (junction, minute) = (stop.junction, visit.at + handling_minutes)
  }

  visits
}

pub fn next_visit(roads: Roads, from: Junction, sets_off: Minute, stop: Stop) -> Visit {
  way = roads.way(from, stop.junction)
  arrives = sets_off + way.minutes
  at = if stop.errand == :drop_off { max(arrives, stop.order.opens) } else { arrives }
  Visit { stop, arrives, at, distance: way.distance }
}

// Whether each visit follows from the one before it, by the quickest way.
pub spec fn is_timed(roads: Roads, start: Start, visits: [Visit]) -> Bool {
  every i, visit in visits {
    if i == 0 {
      follows(roads, start.junction, start.minute, visit)
    } else {
      follows(roads, visits[i - 1].stop.junction, visits[i - 1].at + handling_minutes, visit)
    }
  }
}

spec fn follows(roads: Roads, from: Junction, sets_off: Minute, visit: Visit) -> Bool {
  Visit { stop, arrives, at, distance } = visit
  town.is_junction(from)
    and town.is_junction(stop.junction)
    and distance == roads.way(from, stop.junction).distance
    and arrives == sets_off + roads.way(from, stop.junction).minutes
    and at == if stop.errand == :drop_off { max(arrives, stop.order.opens) } else { arrives }
}

// When the van will make the stop, if that's its next. It's none if either isn't in the town.
pub spec fn time_of(roads: Roads, start: Start, stop: Stop) -> Int? {
  if not (town.is_junction(start.junction) and town.is_junction(stop.junction)) { return none }
  arrives = start.minute + roads.way(start.junction, stop.junction).minutes
  if stop.errand == :drop_off { max(arrives, stop.order.opens) } else { arrives }
}

pub proof fn has_one_timetable(roads: Roads, start: Start, one: [Visit], other: [Visit]) {
  require is_timed(roads, start, one) and is_timed(roads, start, other)
  require one.map(visit => visit.stop) == other.map(visit => visit.stop)
  claim one == other
}

// The visits in `after` that are late, though `before` had them on time.
pub fn newly_late(before: [Visit], after: [Visit]) -> List<Visit> {
  claim every visit in after { result.has(visit) == breaks_promise(before, visit) }
  claim every visit in result { after.has(visit) }

  after.filter(
    visit => visit.is_late() and before.any(it => it.stop == visit.stop and not it.is_late())
  )
}

pub spec fn breaks_promise(before: [Visit], visit: Visit) -> Bool {
  visit.stop.errand == :drop_off and any earlier in before {
    earlier.stop == visit.stop and earlier.at <= visit.stop.order.due < visit.at
  }
}

pub spec fn is_later_still(before: [Visit], visit: Visit) -> Bool {
  visit.stop.errand == :drop_off and any earlier in before {
    earlier.stop == visit.stop and visit.stop.order.due < earlier.at < visit.at
  }
}

pub spec fn is_pushed_out(before: [Visit], visit: Visit) -> Bool {
  visit.stop.errand == :drop_off and any earlier in before {
    earlier.stop == visit.stop and earlier.at < closing_time <= visit.at
  }
}

// How many minutes later the visit is than it was `before`, or none if its stop is new.
pub fn shift(before: [Visit], visit: Visit) -> Int? {
  visit.at - (try before.first_where(it => it.stop == visit.stop)).at
}
