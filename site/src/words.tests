import ./rules/insertion { Run, Slots }
import ./rules/roads { Roads }
import ./rules/samples { drop_off, order }
import ./rules/timetable { Start }

const open_roads = Roads()

// Finn would deliver #1 to #4 at 110, 113, 116 and 119. Taking #5 first, by 109, delays each of
// them by six minutes.
fn verdict_when_due(dues: [Minute; 5]) -> Text {
  stops = List.filled_by(4, id => drop_off(order(id, to: (6, 2), due: dues[id])))
  start = Start { junction: town.junction_at((1, 2)), minute: 100 }
  run = Run { van: :finn, start, load: 4, stops }
  parcel = Parcel { order: order(4, due: dues[4]), place: :shop }
  offer = insertion.offer_at(open_roads, run, parcel, Slots { pickup: 0, drop_off: 0 })
  verdict(offer else panic("the parcel is waiting"))
}

test verdict_when_due {
  [116, 119, 122, 125, 109] => "Breaks no promise"
  [116, 119, 122, 125, 108] => "Arrives 1 min late"
  [110, 119, 121, 121, 109] => "Makes #1 late by 6 min, #3 late by 1 min, #4 late by 4 min"
  [109, 119, 100, 125, 109] => "Makes #1, #3 later still"
  [116, 112, 122, 123, 104] => "Makes #4 late by 2 min. Arrives 5 min late. Makes #2 later still"
}

expect whereabouts(Parcel { order: order(0, due: 600), place: :delivered(:bo, 600) })
  == "Delivered by Bo at 10:00, on time"
