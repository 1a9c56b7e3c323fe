// Orders for tests.
import ./orders { Crates, Minute, Order, Stop }
import ./survey { Cell }
import ./town

// By default it goes east along High Street, and has all day.
pub fn order(
  id: Int,
  from: Cell = (2, 2),
  to: Cell = (4, 2),
  crates: Crates = 1,
  opens: Minute = 0,
  due: Minute = 1440,
) -> Order {
  Order {
    id,
    from: town.junction_at(from),
    to: town.junction_at(to),
    crates,
    placed: 0,
    opens,
    due,
  }
}

pub fn pickup(order: Order) -> Stop { Stop { order, errand: :pickup, junction: order.from } }

pub fn drop_off(order: Order) -> Stop { Stop { order, errand: :drop_off, junction: order.to } }

// The id of a street's block, counting from its west or north end.
pub fn block(street: Str, along: Int = 0) -> Int {
  town.blocks.filter(it => it.street == street)[along].id
}
