// The quickest way between every two junctions, given which blocks are closed.
import ./town { Block, Distance, Junction }

pub data Way { minutes: Int, distance: Distance, first_block: Int? }

// `ways` has a row for each junction. It's large and seldom changes, so copies share it.
pub type Roads { pub readonly closed: List<Int>, ways: Frozen<List<List<Way>>> }

pub fn Roads.new() -> Roads { Roads.without([]) else panic("the town is in one piece") }

// Returns none if closing those blocks would cut some part of the town off.
pub fn Roads.without(take closed: List<Int>) -> Roads? {
  open = town.blocks.filter(block => not closed.has(block.id))
  exits = List.filled_by(town.junctions.size, at => open.filter(block => block.touches(at)))
  var ways = List<List<Way>>()
  for start in 0..town.junctions.size { ways.push(try ways_from(start, exits)) }
  Roads { closed, ways: Frozen.of(ways) }
}

pub fn Roads.way(self, from: Junction, to: Junction) -> Way { @ways.value[from][to] }

// The junctions on the quickest way, without the one that it starts from.
pub fn Roads.path(self, from: Junction, to: Junction) -> List<Junction> {
  var path = List<Junction>(), at = from
  while @way(at, to).first_block is some(block) {
    at = town.blocks[block].other_end(at)
    path.push(at)
  }

  path
}

// Dijkstra's algorithm. It returns none unless it reaches every junction.
fn ways_from(start: Junction, exits: [List<Block>]) -> List<Way>? {
  var found: List<Way?> = List.filled(exits.size, none)
  var frontier = Heap<(Junction, Way)>()
  frontier.push((start, Way { minutes: 0, distance: 0, first_block: none }), is_quicker)
  while frontier.pop(is_quicker) is some((at, way)) {
    if found[at] is not none { continue }
    found[at] = way
    for block in exits[at] {
      frontier.push((block.other_end(at), way.along(block)), is_quicker)
    }
  }

  reached = found.filter_map(way => way)
  if reached.size == exits.size { reached } else { none }
}

// Ties go to the shorter way. A van asks again at each corner, and this makes sure that it still
// drives the distance that was forecast.
fn is_quicker(a: (Junction, Way), b: (Junction, Way)) -> Bool {
  (a.1.minutes, a.1.distance) < (b.1.minutes, b.1.distance)
}

fn Way.along(self, block: Block) -> Way {
  Way {
    minutes: @minutes + block.minutes,
    distance: @distance + block.length,
    first_block: @first_block else block.id,
  }
}
