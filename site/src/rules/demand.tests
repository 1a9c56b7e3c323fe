import ./day { closing_time }
import ./timetable { handling_minutes }
import ./vans { Van }

test "each promise could be kept, before closing time, by a van that was at the shop" {
  roads = Roads()
  placed = orders_for(each(1..=6))
  expect placed.size == 80 and placed == placed.sorted_by(order => order.placed)
  for id, order in placed {
    expect order.id == id and town.shops.has(order.from) and order.from != order.to
    soonest = order.placed + handling_minutes + roads.way(order.from, order.to).minutes
    expect soonest <= order.opens < order.due < closing_time
    expect Van.all.any(van => van.capacity >= order.crates)
  }
}

expect orders_for(1) == orders_for(1) and orders_for(1) != orders_for(2)
