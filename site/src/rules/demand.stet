// Invents a day's orders. The same day number always gives the same ones.
import random { Rng }
import ./orders { Minute, Order }
import ./roads { Roads }
import ./town

pub const first_orders: Minute = 8 * 60 + 40

// Each span has its start, its length in minutes, and how many orders are placed in it.
const spans: List<(Minute, Int, Int)> = [
  (first_orders, 1, 16),
  (8 * 60 + 58, 3, 3),
  (9 * 60 + 4, 86, 17),
  (10 * 60 + 30, 60, 12),
  (11 * 60 + 30, 60, 24),
  (12 * 60 + 30, 60, 8),
]

const crate_counts: List<orders.Crates> = [1, 1, 1, 1, 2, 2, 2, 3, 3, 4, 5]
const window_lengths: List<Int> = [15, 20, 20, 30, 30, 45]
const shortest_trip_minutes = 8

pub fn orders_for(day_number: Int) -> List<Order> {
  var rng = random.new(day_number), times = List<Minute>()
  for (start, length, count) in spans {
    for _ in 0..count { times.push(start + rng.below(length)) }
  }

  times.sort()
  roads = Roads()
  List.filled_by(times.size, id => invent(edit rng, roads, id, times[id]))
}

// The window opens no sooner than a van at the shop's door could get there.
fn invent(edit rng: Rng, roads: Roads, id: Int, placed: Minute) -> Order {
  from = pick(edit rng, town.shops.keys())
  doors = List
    .filled_by(town.junctions.size, junction => Int(junction))
    .filter(to => not town.shops.has(to) and roads.way(from, to).minutes >= shortest_trip_minutes)
  to = pick(edit rng, doors)
  opens = (placed + roads.way(from, to).minutes + rng.between(5, 25)).ceil_div(5) * 5
  due = opens + pick(edit rng, window_lengths)
  Order { id, from, to, crates: pick(edit rng, crate_counts), placed, opens, due }
}

fn pick<T: Copy>(edit rng: Rng, choices: [T]) -> T { choices[rng.below(choices.size)] }
