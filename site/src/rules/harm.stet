// The harm that a decision does, which its preview and its notice both tell of. An offer's is in
// its Appraisal and a replan's in its Replan, since those have more to tell.
import ./day { Day }
import ./decisions
import ./orders { Order }
import ./tally
import ./timetable { Visit }
import ./vans { Van }

// A recounted order no longer fits in this van, and so has been taken back.
pub data Overload { van: Van, was_locked: Bool }

pub data Harm {
  overload: Overload? = none,
  newly_late: List<Visit> = [],
  newly_stranded: List<Order> = [],
}

pub fn Harm.new(before: Day, after: Day) -> Harm {
  Harm {
    overload: overload(before, after),
    newly_late: decisions.newly_late(before, after),
    newly_stranded: tally.newly_stranded(before, after),
  }
}

pub fn Harm.is_empty(self) -> Bool { self == Harm {} }

fn overload(before: Day, after: Day) -> Overload? {
  (was, now) = (before.fleet, after.fleet)
  recounted = try was.parcels.find_where(it => it.order != now.parcels[it.order.id].order)
  if now.van_for(recounted) is not none { return none }
  Overload { van: try was.van_for(recounted), was_locked: was.locked.has(recounted) }
}
