// The quickest way between every two junctions, given which blocks are closed.
import ./town { Block, Distance, Junction }

pub data Way { minutes: Int, distance: Distance, first_block: Int? }

// `ways` has a row for each junction. It's large and seldom changes, so copies share it.
pub type Roads { pub readonly closed: List<Int>, ways: Frozen<List<List<Way>>> }
  claim @ways.value.size == town.junctions.size
  claim every from, row in @ways.value {
    row.size == town.junctions.size
      and every to, way in row { sets_off_well(way, from, to, @closed) }
  }

// Only a way that's there already has no first block. Any other begins by an open block from here.
pub spec fn sets_off_well(way: Way, from: Junction, to: Junction, closed: [Int]) -> Bool {
  id = way.first_block else return from == to
  from != to and not closed.has(id) and town.blocks.get(id) is some(block) and block.touches(from)
}

pub fn Roads.new() -> Roads { Roads.without([]) else panic("the town is in one piece") }

// Returns none if closing those blocks would cut some part of the town off.
pub fn Roads.without(take closed: List<Int>) -> Roads? {
  claim if result is some(roads) { roads.closed == closed }

  open = town.blocks.filter(block => not closed.has(block.id))
  exits = List.filled_by(town.junctions.size, at => open.filter(block => block.touches(at)))
  var ways = List<List<Way>>()
  proof town.blocks_are_sound()
  prove every at, blocks in exits {
    every block in blocks {
      block.touches(at) and not closed.has(block.id) and town.blocks.get(block.id) == block
    }
  }

  for start in 0..town.junctions.size { ways.push(try ways_from(start, exits)) }

  Roads { closed, ways: Frozen.of(ways) }
}

pub fn Roads.way(self, from: Junction, to: Junction) -> Way { @ways.value[from][to] }

// The junctions on the quickest way, without the one that it starts from.
pub fn Roads.path(self, from: Junction, to: Junction) -> List<Junction> {
  var path = List<Junction>(), at = from
  while @way(at, to).first_block is some(block) {
    at = town.blocks[block].other_end(at)
    path.push(at)
  }

  path
}

// Dijkstra's algorithm. It returns none unless it reaches every junction.
fn ways_from(start: Junction, exits: [List<Block>]) -> List<Way>? {
  proved require 0 <= start < exits.size
  claim if result is some(ways) {
    ways.size == exits.size and every to, way in ways { leaves_by(way, start, to, exits[start]) }
  }

  var found: List<Way?> = List.filled(exits.size, none)
  var frontier = Heap<(Junction, Way)>()
  frontier.push((start, Way { minutes: 0, distance: 0, first_block: none }), is_quicker)
  while frontier.pop(is_quicker) is some((at, way)) {
    invariant every to, it in found {
      if it is some(known) { leaves_by(known, start, to, exits[start]) }
    }

    invariant every it in frontier.items() { is_candidate(it, start, found[start], exits[start]) }

    if found[at] is not none { continue }
    found[at] = way
    for block in exits[at] {
      frontier.push((block.other_end(at), way.along(block)), is_quicker)
    }
  }

  reached = found.filter_map(way => way)
  if reached.size == exits.size { reached } else { none }
}

spec fn leaves_by(way: Way, start: Junction, to: Junction, exits: [Block]) -> Bool {
  id = way.first_block else return start == to
  start != to and any block in exits { block.id == id }
}

// The frontier may also hold a way back to the start, but only once that has been found.
spec fn is_candidate(entry: (Junction, Way), start: Junction, found: Way?, exits: [Block]) -> Bool {
  id = entry.1.first_block else return entry.0 == start
  found is not none and any block in exits { block.id == id }
}

// Ties go to the shorter way. A van asks again at each corner, and this makes sure that it still
// drives the distance that was forecast.
fn is_quicker(a: (Junction, Way), b: (Junction, Way)) -> Bool {
  (a.1.minutes, a.1.distance) < (b.1.minutes, b.1.distance)
}

fn Way.along(self, block: Block) -> Way {
  Way {
    minutes: @minutes + block.minutes,
    distance: @distance + block.length,
    first_block: @first_block else block.id,
  }
}
