import ./samples { drop_off, pickup }

const small = samples.order(0, crates: 1)
const middling = samples.order(1, crates: 2)
const large = samples.order(2, crates: 3)

fn with_orders() -> Fleet {
  var fleet = Fleet()
  for order in [small, middling, large] { fleet.receive(order) }
  fleet
}

test "a parcel goes from its shop to a van to its door" {
  var fleet = with_orders()
  fleet.reroute(:bo, [pickup(large), drop_off(large)])
  expect fleet.parcels[2].place == :shop and fleet.van_for(2) == :bo and fleet.load(:bo) == 0
  fleet.serve(:bo, 10)
  expect fleet.parcels[2].place == :aboard(:bo) and fleet.load(:bo) == 3
  fleet.serve(:bo, 20)
  expect fleet.parcels[2].place == :delivered(:bo, 20) and fleet.van_for(2) is none
  expect fleet.reroute(:bo, [pickup(large), drop_off(large)]) fails Unworkable.out_of_order
}

test "a route needs one pickup and then one drop-off" {
  var fleet = with_orders()
  (up, down) = (pickup(small), drop_off(small))
  expect fleet.reroute(:bo, [down, up]) fails Unworkable.out_of_order
  expect fleet.reroute(:bo, [up]) fails Unworkable.out_of_order
  expect fleet.reroute(:bo, [down]) fails Unworkable.out_of_order
  expect fleet.reroute(:bo, [up, down, up, down]) fails Unworkable.out_of_order
}

test "Bo's van holds four crates, but not five" {
  var fleet = with_orders()
  fleet.reroute(:bo, [pickup(large), pickup(small), drop_off(large), drop_off(small)])
  fleet.reroute(:bo, [pickup(large), drop_off(large), pickup(middling), drop_off(middling)])
  fleet.serve(:bo, 10)
  too_full = [pickup(middling), drop_off(large), drop_off(middling)]
  expect fleet.reroute(:bo, too_full) fails Unworkable.overloaded
}

test "a parcel belongs to one van, which can't forget it once it's aboard" {
  var fleet = with_orders()
  fleet.reroute(:bo, [pickup(small), drop_off(small)])
  expect fleet.reroute(:ada, [pickup(small), drop_off(small)]) fails Unworkable.taken
  fleet.serve(:bo, 10)
  expect fleet.reroute(:ada, [drop_off(small)]) fails Unworkable.out_of_order
  expect fleet.reroute(:bo, []) fails Unworkable.out_of_order
}

test "an unloaded parcel has to be collected from the roadside, and not from its shop" {
  var fleet = with_orders()
  fleet.reroute(:bo, [pickup(small), pickup(large), drop_off(small), drop_off(large)])
  fleet.serve(:bo, 10)
  fleet.unload(:bo, 77)
  expect fleet.parcels.map(parcel => parcel.place) == [:roadside(77), :shop, :shop]
  expect fleet.reroute(:ada, [pickup(small), drop_off(small)]) fails Unworkable.out_of_order
  fleet.reroute(:ada, [Stop { ..pickup(small), junction: 77 }, drop_off(small)])
}
