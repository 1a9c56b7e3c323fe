import ./samples { drop_off, pickup }

const small = samples.order(0, crates: 1)
const middling = samples.order(1, crates: 2)
const large = samples.order(2, crates: 3)

fn with_orders() -> Fleet {
  var fleet = Fleet()
  for order in [small, middling, large] { fleet.receive(order) }
  fleet
}

test "a parcel goes from its shop to a van to its door" {
  var fleet = with_orders()
  fleet.reroute(:bo, [pickup(large), drop_off(large)])
  expect fleet.parcels[2].place == :shop and fleet.van_for(2) == :bo and fleet.load(:bo) == 0
  fleet.serve(:bo, 10)
  expect fleet.parcels[2].place == :aboard(:bo) and fleet.load(:bo) == 3
  fleet.serve(:bo, 20)
  expect fleet.parcels[2].place == :delivered(:bo, 20) and fleet.van_for(2) is none
  expect fleet.reroute(:bo, [pickup(large), drop_off(large)]) fails Unworkable.out_of_order
}

test "a route needs one pickup and then one drop-off" {
  var fleet = with_orders()
  (up, down) = (pickup(small), drop_off(small))
  expect fleet.reroute(:bo, [down, up]) fails Unworkable.out_of_order
  expect fleet.reroute(:bo, [up]) fails Unworkable.out_of_order
  expect fleet.reroute(:bo, [down]) fails Unworkable.out_of_order
  expect fleet.reroute(:bo, [up, down, up, down]) fails Unworkable.out_of_order
}

test "Bo's van holds four crates, but not five" {
  var fleet = with_orders()
  fleet.reroute(:bo, [pickup(large), pickup(small), drop_off(large), drop_off(small)])
  fleet.reroute(:bo, [pickup(large), drop_off(large), pickup(middling), drop_off(middling)])
  fleet.serve(:bo, 10)
  too_full = [pickup(middling), drop_off(large), drop_off(middling)]
  expect fleet.reroute(:bo, too_full) fails Unworkable.overloaded
}

test "a parcel belongs to one van, which can't forget it once it's aboard" {
  var fleet = with_orders()
  fleet.reroute(:bo, [pickup(small), drop_off(small)])
  expect fleet.reroute(:ada, [pickup(small), drop_off(small)]) fails Unworkable.taken
  fleet.serve(:bo, 10)
  expect fleet.reroute(:ada, [drop_off(small)]) fails Unworkable.out_of_order
  expect fleet.reroute(:bo, []) fails Unworkable.out_of_order
}

test "an unloaded parcel has to be collected from the roadside, and not from its shop" {
  var fleet = with_orders()
  fleet.reroute(:bo, [pickup(small), pickup(large), drop_off(small), drop_off(large)])
  fleet.serve(:bo, 10)
  fleet.unload(:bo, 77)
  expect fleet.parcels.map(parcel => parcel.place) == [:roadside(77), :shop, :shop]
  expect fleet.reroute(:ada, [pickup(small), drop_off(small)]) fails Unworkable.out_of_order
  fleet.reroute(:ada, [Stop { ..pickup(small), junction: 77 }, drop_off(small)])
}

fn both(order: Order) -> List<Stop> { [pickup(order), drop_off(order)] }

fn only(ada: [Stop] = [], bo: [Stop] = []) -> Routes {
  var routes = empty_routes()
  (routes[Int(Van.ada)], routes[Int(Van.bo)]) = (ada, bo)
  routes
}

test "a replan can swap two vans' orders, and place a third" {
  var fleet = with_orders()
  fleet.replan(only(ada: both(small), bo: both(large)))
  fleet.replan(only(ada: both(large), bo: both(middling) + both(small)))
  expect [0, 1, 2].map(id => fleet.van_for(id)) == [:bo, :bo, :ada]
}

// Bo has the small parcel aboard, the middling one locked, and then the large one to collect.
test "a replan that breaks a rule is refused whole" {
  var fleet = with_orders()
  fleet.reroute(:bo, both(small) + both(middling) + both(large))
  fleet.serve(:bo, 10)
  fleet.lock(1, :bo)
  (aboard, locked) = ([drop_off(small)][..], both(middling))
  (routes, reason): (Routes, Unworkable) = each(
    (only(ada: aboard, bo: locked + both(large)), :out_of_order),
    (only(ada: locked, bo: aboard + both(large)), :fixed),
    (only(bo: locked + aboard + both(large)), :fixed),
    (only(bo: aboard + locked), :abandoned),
    (only(ada: both(large), bo: aboard + locked + both(large)), :taken),
    (only(bo: aboard + [pickup(large)] + locked + [drop_off(large)]), :overloaded),
  )
  before = copy fleet
  expect fleet.replan(routes) fails Unworkable(why) and why == reason
  expect fleet == before
  fleet.replan(only(bo: both(large) + aboard + locked))
  expect fleet.locked == [1]
}

// Bo's van holds four. It has the small parcel aboard, until it has delivered the middling one.
fn with_bo_loading() -> Fleet {
  var fleet = with_orders()
  fleet.reroute(:bo, [
    pickup(small),
    pickup(middling),
    drop_off(middling),
    drop_off(small),
    pickup(large),
    drop_off(large),
  ])
  fleet.serve(:bo, 10)
  for id in [1, 2] { fleet.lock(id, :bo) }
  fleet
}

test "a recount that just fits keeps the order's van, stops and lock, and is what gets loaded" {
  var fleet = with_bo_loading()
  fleet.recount(1, 3)
  recounted = Order { ..middling, crates: 3 }
  expect fleet.parcels.map(parcel => parcel.order) == [small, recounted, large]
  expect fleet.stops(:bo) == both(recounted) + [drop_off(small)] + both(large)
  expect fleet.locked == [1, 2]
  fleet.serve(:bo, 20)
  expect fleet.load(:bo) == 4
}

// Four crates would fit in the van, but not beside the one that's aboard.
test "a recount that would overload the van takes back that order, and no other" {
  var fleet = with_bo_loading()
  crates: RecountedCrates = each(4, 8)
  fleet.recount(1, crates)
  expect fleet.parcels[1] == Parcel { order: Order { ..middling, crates }, place: :shop }
  expect fleet.stops(:bo) == [drop_off(small)] + both(large) and fleet.locked == [2]
}

test "a parcel that's aboard, at the roadside, delivered or unknown can't be recounted" {
  var fleet = with_bo_loading()
  match each(0..3) {
    0 => {}
    1 => fleet.unload(:bo, 77)
    else => for minute in 11..14 { fleet.serve(:bo, minute) }
  }

  before = copy fleet
  expect fleet.recount(each(0, -1, 3), 2) fails Unworkable.collected
  expect fleet == before
}
