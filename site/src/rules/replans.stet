// New routes for all the vans together, and what they would change.
import ./day { Day }
import ./laws
import ./orders { Order, Stop }
import ./planner
import ./timetable { Visit, breaks_promise }
import ./vans { Van }

// The day that it was worked out for, and that day as it would be.
pub type Replan { pub readonly before: Day, pub readonly after: Day }
  claim laws.is_fair_replan(@before, @after)

// Returns none if it finds nothing better.
pub fn propose(day: Day) -> Replan? {
  claim if result is some(replan) { replan.before == day }

  var after = copy day
  after.replan(try planner.better_routes(day)) catch _ { panic("the planner keeps to the rules") }
  Replan { before: day, after }
}

// `from` is none for an order that was waiting, and is `to` for one that only changes its place.
pub data Move { key order: Order, from: Van?, to: Van }

pub fn Replan.moves(self) -> List<Move> {
  @before.fleet.parcels.filter_map(parcel => {
    if @before.fleet.is_fixed(parcel.drop_off()) { return none }
    order = parcel.order
    (from, to) = (@before.fleet.van_for(order.id), try @after.fleet.van_for(order.id))
    if from == to and keeps_its_place(order, @before.fleet.stops(to), @after.fleet.stops(to)) {
      return none
    }

    Move { order, from, to }
  })
}

// Only the stops that are in both routes count, since it isn't moved by one that comes or goes.
fn keeps_its_place(order: Order, before: [Stop], after: [Stop]) -> Bool {
  (was, now) = (before.filter(it => after.has(it)), after.filter(it => before.has(it)))
  every i in 0..was.size { was[i].order != order or now[i] == was[i] }
}

pub fn Replan.changes(self, van: Van) -> Bool {
  @after.fleet.stops(van) != @before.fleet.stops(van)
}

// The drop-offs that were on time and would be late, whether or not they change vans.
pub fn Replan.newly_late(self) -> List<Visit> {
  claim every van: Van {
    every visit in @after.visits(van) {
      result.has(visit) == any former: Van { breaks_promise(@before.visits(former), visit) }
    }
  }

  timetable.newly_late(@before.all_visits(), @after.all_visits())
}

// The waiting orders that would arrive late, but today.
pub fn Replan.late_arrivals(self) -> List<Visit> {
  before = @before.all_visits()
  @after.all_visits()
    .filter(it => it.is_late() and not it.is_after_hours() and timetable.shift(before, it) is none)
}

// The drop-offs that were late already and would be at another time, each with its shift.
pub fn Replan.retimed(self) -> List<(Visit, Int)> {
  were_late = @before.all_visits().filter(visit => visit.is_late())
  shifts = @after.all_visits().filter_map(visit => (visit, try timetable.shift(were_late, visit)))
  shifts.filter(((_, minutes)) => minutes != 0)
}

// The drop-offs that are newly planned for after the day's end.
pub fn Replan.after_hours(self) -> List<Visit> {
  were_already = @before.all_visits().filter(visit => visit.is_after_hours())
  @after.all_visits().filter(visit => {
    visit.stop.errand == :drop_off
      and visit.is_after_hours()
      and not were_already.any(it => it.stop == visit.stop)
  })
}
