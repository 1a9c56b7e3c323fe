// Searches for better routes for all the vans together. It only proposes them, and the fleet
// decides whether they're allowed.
import ./advice
import ./day { Day }
import ./fleet { Routes }
import ./insertion { Run }
import ./orders { Parcel }
import ./roads { Roads }
import ./timetable { forecast }
import ./town { Distance }
import ./vans { Van }

const one_mile: Distance = 100

// It tries every order of placing this many.
const few = 4

// What each working van would do.
type Draft = List<Run>

// Less is better, and each figure outranks those after it.
data Score is Ordered { late_stops: Int, minutes_late: Int, distance: Distance }

// Returns none if there's no order to place, and no gain that's worth a change.
pub fn better_routes(day: Day) -> Routes? {
  present: Draft = Van.all.filter(van => not day.is_broken_down(van)).map(van => day.run(van))
  to_place = advice.earliest_due_first(day)
    .filter(it => present.any(run => it.order.crates <= run.van.capacity))
  movable = day.fleet.parcels.filter(it => {
    to_place.has(it)
      or (it.pickup() is some(stop) and not day.is_waiting(it) and not day.fleet.is_fixed(stop))
  })

  best = improved(day.roads, first_draft(day.roads, present, to_place), movable)
  if to_place.is_empty() and best == present { return none }
  var routes = fleet.empty_routes()
  for run in best { routes[Int(run.van)] = run.stops }
  routes
}

// What accepting the suggestions would give. They're taken in the queue's order until only a few
// are left, and those in whichever order turns out best.
fn first_draft(roads: Roads, present: Draft, queue: [Parcel]) -> Draft {
  candidates = if queue.size <= few { queue } else { queue[..1] }
  drafts = candidates.map(next => {
    var draft = copy present
    place(roads, edit draft, next)
    first_draft(roads, draft, queue.filter(it => it != next))
  })

  drafts.min_by(it => score(roads, it)) else present
}

// Puts the parcel where the page would suggest.
fn place(roads: Roads, edit draft: Draft, parcel: Parcel) {
  offers = draft.filter_map(run => insertion.cheapest(roads, run, parcel, :promises))
  best = offers.min_by(it => it.cost.rank(:promises)) else panic("some working van can hold it")
  for edit run in draft {
    if run.van == best.van { run.stops = best.after.map(visit => visit.stop) }
  }
}

// Moves one order at a time to its best place, until no such move is worth making.
fn improved(roads: Roads, take first: Draft, movable: [Parcel]) -> Draft {
  var draft = first, to_beat = score(roads, draft)
  loop {
    as_round_began = to_beat
    for parcel in movable {
      var trial = copy draft
      for edit run in trial { run.stops.retain(stop => stop.order.id != parcel.order.id) }
      place(roads, edit trial, parcel)
      scored = score(roads, trial)
      if scored <= Score { ..to_beat, distance: to_beat.distance - one_mile } {
        (draft, to_beat) = (trial, scored)
      }
    }

    if to_beat == as_round_began { return draft }
  }
}

fn score(roads: Roads, draft: Draft) -> Score {
  visits = draft.flat_map(run => forecast(roads, run.start, run.stops))
  Score {
    late_stops: visits.count(visit => visit.is_late()),
    minutes_late: visits.sum(visit => visit.minutes_late()),
    distance: visits.sum(visit => visit.distance),
  }
}
