// Orders and days for tests.
import ./day { Day }
import ./decisions
import ./insertion { Slots }
import ./orders { Crates, Minute, Order, Stop }
import ./roads { Roads }
import ./survey { Cell }
import ./town
import ./vans { Van }

// By default it goes east along High Street, and has all day.
pub fn order(
  id: Int,
  from: Cell = (2, 2),
  to: Cell = (4, 2),
  crates: Crates = 1,
  opens: Minute = 0,
  due: Minute = 1440,
) -> Order {
  Order {
    id,
    from: town.junction_at(from),
    to: town.junction_at(to),
    crates,
    placed: 0,
    opens,
    due,
  }
}

pub fn pickup(order: Order) -> Stop { Stop { order, errand: :pickup, junction: order.from } }

pub fn drop_off(order: Order) -> Stop { Stop { order, errand: :drop_off, junction: order.to } }

// The id of a street's block, counting from its west or north end.
pub fn block(street: Str, along: Int = 0) -> Int {
  town.blocks.filter(it => it.street == street)[along].id
}

// Each van takes an order from its stand to the far end of Town Bridge. The order's id is the van's
// number, and it's due `spare` minutes after the van would get there.
pub fn all_crossing_the_river(spare: Int) -> Day {
  roads = Roads()
  orders = Van.all.map(van => {
    it = order(Int(van), from: van.stand, to: if van.stand.1 <= 3 { (5, 4) } else { (5, 3) })
    Order { ..it, due: 103 + roads.way(it.from, it.to).minutes + spare }
  })

  var day = Day(100, orders)
  for van in Van.all {
    decisions.apply(edit day, :assign(Int(van), van, Slots { pickup: 0, drop_off: 0 }))
  }

  day
}
