// Orders, their parcels, and the stops that a van makes for them.
import json { Json }
import ./town { Junction }
import ./vans { Van }

// Minutes since midnight.
pub type Minute = Int
pub type Crates = Int where it >= 1

// What she may recount an order to. `Crates` can't have this limit, since it was saved without one.
pub type RecountedCrates = Int where 1 <= it <= 8

// The promise is to drop the parcel off from `opens` to `due`, including both.
pub data Order is Json {
  key id: Int,
  from: Junction,
  to: Junction,
  crates: Crates,
  placed: Minute,
  opens: Minute,
  due: Minute,
}

pub type Errand = pickup | drop_off
pub Errand is Json
pub data Stop { order: Order, errand: Errand, junction: Junction }

pub type Place = shop | aboard(Van) | roadside(Junction) | delivered(van: Van, at: Minute)
pub data Parcel { order: Order, place: Place }

// How many crates the stop adds to the van, which is negative for a drop-off.
pub fn Stop.load_change(self) -> Int {
  if @errand == :pickup { @order.crates } else { -@order.crates }
}

// The stop as it is once the order with this id has a new count.
pub fn Stop.recounted(self, id: Int, crates: RecountedCrates) -> Stop {
  claim result.order.crates == if @order.id == id { crates } else { @order.crates }
  claim Stop { ..result, order: Order { ..result.order, crates: @order.crates } } == self

  if @order.id == id { Stop { ..self, order: Order { ..@order, crates } } } else { self }
}

// The stop that would collect the parcel, or none if it isn't waiting to be collected.
pub fn Parcel.pickup(self) -> Stop? {
  match @place {
    :shop => Stop { order: @order, errand: :pickup, junction: @order.from }
    :roadside(junction) => Stop { order: @order, errand: :pickup, junction }
    :aboard(_) | :delivered(_, _) => none
  }
}

pub fn Parcel.drop_off(self) -> Stop {
  Stop { order: @order, errand: :drop_off, junction: @order.to }
}

// The only ways in which a parcel changes hands. It's delivered by the van that picked it up.
pub fn may_move(from: Place, to: Place) -> Bool {
  match (from, to) {
    (:shop | :roadside(_), :aboard(_)) => true
    (:aboard(_), :roadside(_)) => true
    (:aboard(carrier), :delivered(van, _)) => van == carrier
    else => from == to
  }
}
