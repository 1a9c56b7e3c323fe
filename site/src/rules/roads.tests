import ./town

fn blocks_of(streets: [Str]) -> List<Int> {
  town.blocks.filter(block => streets.has(block.street)).map(block => block.id)
}

test "the last bridge can't be closed" {
  expect Roads.without(blocks_of(["Abbey Bridge", "Town Bridge"])) is not none
  expect Roads.without(blocks_of(["Abbey Bridge", "Town Bridge", "Swing Bridge"])) is none
}

test "with Town Bridge closed, the way across is by Abbey Bridge" {
  (north, south) = (town.junction_at((5, 3)), town.junction_at((5, 4)))
  expect Roads().path(north, south) == [south]
  roads = Roads.without(blocks_of(["Town Bridge"])) else panic("two bridges are left")
  expect roads.path(north, south).has(town.junction_at((1, 4)))
}

test "each way follows open blocks, adds up, and can't be bettered" {
  closed = blocks_of(each(["Eel Alley", "Town Bridge"], ["Swing Bridge", "Castle Way"]))
  roads = Roads.without(closed) else panic("the town is still in one piece")
  open = town.blocks.filter(block => not closed.has(block.id))
  for from in 0..town.junctions.size by 5 {
    for to in 0..town.junctions.size {
      var at = from, minutes = 0, distance = 0
      for next in roads.path(from, to) {
        block = open.first_where(it => it.touches(at) and it.touches(next)) else panic("no road")
        (at, minutes, distance) = (next, minutes + block.minutes, distance + block.length)
      }

      way = roads.way(from, to)
      expect (at, minutes, distance) == (to, way.minutes, way.distance)
      for block in open.filter(it => it.touches(to)) {
        expect minutes <= roads.way(from, block.other_end(to)).minutes + block.minutes
      }
    }
  }
}
