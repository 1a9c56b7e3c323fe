// How a day may change, by a decision or as a minute goes by. Day claims the first three laws of
// all its methods, except that `recount` has its own rule in place of the first. It claims
// `keeps_time` of `tick`. None of this is built.
import ./day { Day }
import ./orders { Parcel, Place }
import ./timetable { Visit, handling_minutes, is_timed, time_of }
import ./town { Junction }
import ./vans { Van }
import ./fleet

// No parcel is lost, and one changes hands only where its van is standing.
pub spec fn hands_over_on_the_spot(before: Day, after: Day) -> Bool {
  before.fleet.parcels.size <= after.fleet.parcels.size
    and every id, parcel in after.fleet.parcels {
      if before.fleet.parcels.get(id) is some(was) {
        was.order == parcel.order
          and (was.place == parcel.place or is_handover(before, after, was, parcel.place))
      } else {
        parcel.place == :shop
      }
    }
}

spec fn is_handover(before: Day, after: Day, parcel: Parcel, to: Place) -> Bool {
  match (parcel.place, to) {
    (:shop, :aboard(van)) => stops_at(before, after, van, parcel.order.from)
    (:roadside(corner), :aboard(van)) => stops_at(before, after, van, corner)
    (:aboard(van), :delivered(carrier, at)) => carrier == van
      and stops_at(before, after, van, parcel.order.to)
      and at == before.now
      and at >= parcel.order.opens
    (:aboard(van), :roadside(corner)) =>
      after.is_broken_down(van) and after.driver(van).junction == corner
    else => false
  }
}

// The van was standing there, and hasn't left.
spec fn stops_at(before: Day, after: Day, van: Van, junction: Junction) -> Bool {
  before.driver(van).activity == :standing
    and before.driver(van).junction == junction
    and after.driver(van).junction == junction
}

// A van only makes for another corner by an open block, from the corner where it was standing.
pub spec fn keeps_to_open_streets(before: Day, after: Day, van: Van) -> Bool {
  (was, now) = (before.driver(van), after.driver(van))
  now.junction == was.junction
    or (was.activity == :standing and any id, block in town.blocks {
      not before.roads.closed.has(id)
        and block.touches(was.junction)
        and block.touches(now.junction)
    })
}

// A broken van stays broken until the minute of its repair, and no longer.
pub spec fn waits_for_repair(before: Day, after: Day, van: Van) -> Bool {
  if not before.is_broken_down(van) { return true }
  if after.now < before.driver(van).free_at {
    after.driver(van) == before.driver(van)
  } else {
    not after.is_broken_down(van)
  }
}

// The van's next stop is due at the same minute as it was, or else that minute has come, and the
// van has made the stop.
pub spec fn keeps_time(before: Day, after: Day, van: Van) -> Bool {
  stops = before.fleet.stops(van)
  next = stops.first() else return after.fleet.stops(van).is_empty()
  expected = time_of(before.roads, before.start(van), next)
  if after.fleet.stops(van) == stops {
    return time_of(after.roads, after.start(van), next) == expected
  }

  expected == before.now
    and after.fleet.stops(van) == stops[1..]
    and after.start(van).junction == next.junction
    and after.start(van).minute == before.now + handling_minutes
    and after.fleet.parcels.get(next.order.id) is some(parcel)
    and parcel.place
      == if next.errand == :pickup { :aboard(van) } else { :delivered(van, before.now) }
}

// So as time goes by, no stop's forecast changes, and each stop is made at its very minute.
pub proof fn forecast_comes_true(before: Day, after: Day, van: Van) {
  require keeps_time(before, after, van) and identical(after.roads, before.roads)
  claim if before.visits(van) returns was and after.visits(van) returns left {
    made = was.size - left.size
    (made == 0 or (made == 1 and was[0].at == before.now)) and every i, visit in left {
      visit.stop == was[i + made].stop and after.now <= visit.at and visit.at == was[i + made].at
    }
  }

  if before.visits(van) returns was and after.visits(van) returns left {
    made = was.size - left.size
    prove every i in 0..left.size { left[i].stop == was[i + made].stop }
    prove every i in 0..left.size { left[i].at == was[i + made].at }
    prove every i in 0..left.size { left[i].at >= after.now }
  }
}

// All that a replan may do. Nothing but the routes changes. A locked order or a collected parcel
// stays with its van, their stops keep their order, and no order that had a van is left without
// one.
pub spec fn is_fair_replan(before: Day, after: Day) -> Bool {
  (was, now) = (before.fleet, after.fleet)
  after.now == before.now
    and identical(after.roads, before.roads)
    and now.parcels == was.parcels
    and now.locked == was.locked
    and every van: Van {
      after.driver(van) == before.driver(van)
        and fleet.keeps_faith(was, now.routes, van)
        and (every stop in was.stops(van) {
          if was.locked.has(stop.order.id) { now.stops(van).has(stop) }
        })
        and every parcel in was.parcels {
          if parcel.place == :aboard(van) { now.stops(van).has(parcel.drop_off()) }
        }
    }
}

pub spec fn is_untouched(before: Day, after: Day, van: Van) -> Bool {
  after.driver(van) == before.driver(van) and after.fleet.stops(van) == before.fleet.stops(van)
}

// Nothing has happened but the driving and the stops of the vans whose numbers are in `from..to`.
pub spec fn is_work_of(before: Day, after: Day, from: Int, to: Int) -> Bool {
  after.now == before.now
    and identical(after.roads, before.roads)
    and (every van: Van { from <= Int(van) < to or is_untouched(before, after, van) })
    and after.fleet.parcels.size == before.fleet.parcels.size
    and every id, parcel in after.fleet.parcels {
      parcel == before.fleet.parcels[id]
        or (parcel.place is :aboard(van) | :delivered(van, _) and from <= Int(van) < to)
    }
}

// The van is under way, or has nothing to do this minute but wait at a door.
pub spec fn is_occupied(day: Day, van: Van) -> Bool {
  next = day.fleet.stops(van).first() else return true
  day.driver(van).activity != :standing
    or (day.driver(van).junction == next.junction
      and next.errand == :drop_off
      and day.now < next.order.opens)
}
