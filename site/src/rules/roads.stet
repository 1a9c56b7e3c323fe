// The quickest way between every two junctions, given which blocks are closed.
import ./quickest { has_tried, is_sound_search }
import ./town { Block, Distance, Junction }

pub data Way { minutes: Int, distance: Distance, first_block: Int? }

// `ways` has a row for each junction. It's large and seldom changes, so copies share it.
pub type Roads { pub readonly closed: List<Int>, ways: Frozen<List<List<Way>>> }
  claim @ways.value.size == town.junctions.size
  claim every from, row in @ways.value { quickest.is_row_from(from, row, @closed) }

// A van that follows a way for one block is on an open street, and the rest of the way from the
// next corner takes just the time that's left.
pub proof fn Roads.lead_on(self, from: Junction, to: Junction) {
  require town.is_junction(from) and town.is_junction(to)
  claim @way(from, to).minutes >= 0
  claim match @way(from, to).first_block {
    none => from == to and @way(from, to).minutes == 0
    some(id) => quickest.is_exit(id, from, @closed)
      and @way(from, to).minutes
        == town.blocks[id].minutes + @way(town.blocks[id].other_end(from), to).minutes
  }

  quickest.first_block_leads_on(@ways.value, @closed, from, to)
  if @way(from, to).first_block is some(id) {
    quickest.no_detour_is_quicker(@ways.value, @closed, from, town.blocks[id].other_end(from), to)
  }
}

pub fn Roads.new() -> Roads { Roads.without([]) else panic("the town is in one piece") }

// Returns none if closing those blocks would cut some part of the town off.
pub fn Roads.without(take closed: List<Int>) -> Roads? {
  claim if result is some(roads) { roads.closed == closed }

  open = town.blocks.filter(block => not closed.has(block.id))
  exits = List.filled_by(town.junctions.size, at => open.filter(block => block.touches(at)))
  var ways = List<List<Way>>()
  proof town.blocks_are_sound()
  prove quickest.are_exits(exits, closed)
  for start in 0..town.junctions.size { ways.push(try ways_from(start, exits, proof_only(closed))) }
  Roads { closed, ways: Frozen.of(ways) }
}

pub fn Roads.way(self, from: Junction, to: Junction) -> Way { @ways.value[from][to] }

// The junctions on the quickest way, without the one that it starts from.
pub fn Roads.path(self, from: Junction, to: Junction) -> List<Junction> {
  var path = List<Junction>(), at = from
  while @way(at, to).first_block is some(block) {
    at = town.blocks[block].other_end(at)
    path.push(at)
  }

  path
}

// Dijkstra's algorithm. It returns none unless it reaches every junction.
fn ways_from(start: Junction, exits: [List<Block>], closed: ProofOnly<List<Int>>) -> List<Way>? {
  proved require town.is_junction(start) and quickest.are_exits(exits, closed)
  claim if result is some(ways) { quickest.is_row_from(start, ways, closed) }

  proof town.blocks_are_sound()
  var found: List<Way?> = List.filled(exits.size, none)
  var frontier = Heap<(Junction, Way)>()
  frontier.push((start, Way { minutes: 0, distance: 0, first_block: none }), is_quicker)
  while frontier.pop(is_quicker) is some((at, way)) {
    invariant is_heap(frontier.items(), is_quicker)
    invariant is_sound_search(start, found, frontier.items(), exits)
    invariant every from in 0..exits.size { has_tried(exits[from], from, found, frontier.items()) }

    if found[at] is not none { continue }
    found[at] = way
    spec earlier = frontier.items()
    for done, block in exits[at] {
      invariant is_heap(frontier.items(), is_quicker)
      invariant every it in earlier { frontier.items().has(it) }
      invariant is_sound_search(start, found, frontier.items(), exits)
      invariant has_tried(exits[at][..done], at, found, frontier.items())

      frontier.push((block.other_end(at), way.along(block)), is_quicker)
    }
  }

  reached = found.filter_map(way => way)
  if reached.size != exits.size { return none }
  proof quickest.search_gives_row(start, found, reached, exits, closed)
  reached
}

// Ties go to the shorter way. A van asks again at each corner, and this makes sure that it still
// drives the distance that was forecast.
fn is_quicker(a: (Junction, Way), b: (Junction, Way)) -> Bool {
  (a.1.minutes, a.1.distance) < (b.1.minutes, b.1.distance)
}

fn Way.along(self, block: Block) -> Way {
  Way {
    minutes: @minutes + block.minutes,
    distance: @distance + block.length,
    first_block: @first_block else block.id,
  }
}
