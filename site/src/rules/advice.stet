// What the page suggests for a waiting order.
import ./day { Day }
import ./insertion { Goal, Offer }
import ./orders { Parcel }
import ./vans { Van }

// The cheapest insertion in each van that can take the parcel, with the cheapest of all first.
pub fn offers(day: Day, parcel: Parcel, goal: Goal = :promises) -> List<Offer> {
  working = Van.all.filter(van => not day.is_broken_down(van))
  found = working.filter_map(van => insertion.cheapest(day.roads, day.run(van), parcel, goal))
  found.sorted_by(offer => offer.cost.rank(goal))
}
