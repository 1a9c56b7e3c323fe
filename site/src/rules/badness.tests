// The slow model that suggestions and replans are judged by. It counts up what a dispatcher would
// from the timeline, and must stay apart from the costs and scores in the code that it checks.
import ./day { Day }
import ./insertion { Goal }
import ./timetable { Visit }
import ./vans { Van }

// Late stops, minutes late and miles, in the order that the goal weighs them. Less is better.
pub type Badness = (Int, Int, Int)

pub fn of_visits(visits: [Visit], goal: Goal) -> Badness {
  late = visits.filter(it => it.stop.errand == :drop_off and it.at > it.stop.order.due)
  (minutes, miles) = (late.sum(it => it.at - it.stop.order.due), visits.sum(it => it.distance))
  if goal == :miles { (miles, late.size, minutes) } else { (late.size, minutes, miles) }
}

pub fn of_day(day: Day, goal: Goal = :promises) -> Badness {
  of_visits(Van.all.flat_map(van => day.visits(van)), goal)
}
