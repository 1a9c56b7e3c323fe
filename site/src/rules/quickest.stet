// What it means for a table to hold the quickest ways, and what follows. None of this is built.
import ./roads { Way }
import ./town { Block, Junction, blocks, is_junction }

// Whether the block is open, and leads from that junction to another.
pub spec fn is_exit(id: Int, from: Junction, closed: [Int]) -> Bool {
  0 <= id < blocks.size
    and not closed.has(id)
    and blocks[id].touches(from)
    and is_junction(blocks[id].other_end(from))
}

pub spec fn are_exits(exits: [List<Block>], closed: [Int]) -> Bool {
  exits.size == town.junctions.size and every from, listed in exits {
    (every block in listed {
      is_exit(block.id, from, closed) and blocks[block.id] == block
    })
      and every id, block in blocks {
        if is_exit(id, from, closed) { listed.has(block) }
      }
  }
}

pub spec fn stays(way: Way, from: Junction, to: Junction) -> Bool {
  from == to and way.minutes == 0 and way.first_block is none
}

pub spec fn extends(way: Way, shorter: Way, block: Block) -> Bool {
  way.minutes == shorter.minutes + block.minutes
    and way.first_block == (shorter.first_block else block.id)
}

// Each way can be driven, and no open block gives a quicker one.
pub spec fn is_row_from(start: Junction, row: [Way], closed: [Int]) -> Bool {
  is_junction(start)
    and row.size == town.junctions.size
    and row[start].minutes == 0
    and (every to, way in row {
      way.minutes >= 0
        and (stays(way, start, to) or any last in 0..row.size { comes_by(last, to, row, closed) })
    })
    and every from, way in row {
      every id, block in blocks {
        if is_exit(id, from, closed) {
          row[block.other_end(from)].minutes <= way.minutes + block.minutes
        }
      }
    }
}

// Whether the way to `to` is the way to `last`, and then one more open block.
pub spec fn comes_by(last: Junction, to: Junction, row: [Way], closed: [Int]) -> Bool {
  0 <= last < row.size and 0 <= to < row.size and any id, block in blocks {
    is_exit(id, last, closed) and block.other_end(last) == to and extends(row[to], row[last], block)
  }
}

// Partway through Dijkstra's search, each way extends one that's been found, and none that's been
// found is slower than any on the frontier.
pub spec fn is_sound_search(
  start: Junction,
  found: [Way?],
  frontier: [(Junction, Way)],
  exits: [List<Block>],
) -> Bool {
  found.size == exits.size
    and has_way(start, 0, found, frontier)
    and (every to, it in found {
      if it is some(known) { is_reached(start, to, known, found, exits) }
    })
    and (every it in frontier { is_reached(start, it.0, it.1, found, exits) })
    and every it in found {
      every next in frontier {
        if it is some(known) { known.minutes <= next.1.minutes }
      }
    }
}

spec fn is_reached(
  start: Junction,
  to: Junction,
  way: Way,
  found: [Way?],
  exits: [List<Block>],
) -> Bool {
  found.size == exits.size
    and way.minutes >= 0
    and (stays(way, start, to) or any from, it in found {
      it is some(shorter) and any block in exits[from] {
        block.other_end(from) == to and extends(way, shorter, block)
      }
    })
}

// If the junction has been found, the search has gone on along each of these blocks.
pub spec fn has_tried(
  exits: [Block],
  from: Junction,
  found: [Way?],
  frontier: [(Junction, Way)],
) -> Bool {
  0 <= from < found.size
    and if found[from] is some(known) {
      every block in exits {
        has_way(block.other_end(from), known.minutes + block.minutes, found, frontier)
      }
    }
}

// Whether the search knows a way there that takes at most so many minutes.
spec fn has_way(to: Junction, minutes: Int, found: [Way?], frontier: [(Junction, Way)]) -> Bool {
  (0 <= to < found.size and found[to] is some(known) and known.minutes <= minutes)
    or any it in frontier { it.0 == to and it.1.minutes <= minutes }
}

pub proof fn search_gives_row(
  start: Junction,
  found: [Way?],
  row: [Way],
  exits: [List<Block>],
  closed: [Int],
) {
  require is_junction(start)
    and are_exits(exits, closed)
    and is_sound_search(start, found, [], exits)
  require every from in 0..exits.size { has_tried(exits[from], from, found, []) }
  require row.size == found.size and every to, way in row { found[to] == way }
  claim is_row_from(start, row, closed)

  prove every to, way in row {
    stays(way, start, to) or any last in 0..row.size { comes_by(last, to, row, closed) }
  }
}

spec fn is_table(ways: [List<Way>], closed: [Int]) -> Bool {
  ways.size == town.junctions.size and every from, row in ways { is_row_from(from, row, closed) }
}

pub proof fn no_detour_is_quicker(
  ways: [List<Way>],
  closed: [Int],
  from: Junction,
  by_way_of: Junction,
  to: Junction,
) {
  require is_table(ways, closed)
    and is_junction(from)
    and is_junction(by_way_of)
    and is_junction(to)
  decreases ways[by_way_of][to].minutes
  claim ways[from][to].minutes <= ways[from][by_way_of].minutes + ways[by_way_of][to].minutes

  town.blocks_are_sound()
  prove every last in 0..ways.size {
    if comes_by(last, to, ways[by_way_of], closed) {
      ways[from][last].minutes <= ways[from][by_way_of].minutes + ways[by_way_of][last].minutes
    }
  } by {
    no_detour_is_quicker(ways, closed, from, by_way_of, last)
  }
}

spec fn goes_on(ways: [List<Way>], closed: [Int], from: Junction, to: Junction) -> Bool {
  require is_table(ways, closed) and is_junction(from) and is_junction(to)

  id = ways[from][to].first_block else return stays(ways[from][to], from, to)
  is_exit(id, from, closed)
    and blocks[id].minutes + ways[blocks[id].other_end(from)][to].minutes <= ways[from][to].minutes
}

pub proof fn first_block_leads_on(ways: [List<Way>], closed: [Int], from: Junction, to: Junction) {
  require is_table(ways, closed) and is_junction(from) and is_junction(to)
  decreases ways[from][to].minutes
  claim goes_on(ways, closed, from, to)

  town.blocks_are_sound()
  prove every last in 0..ways.size {
    if comes_by(last, to, ways[from], closed) { goes_on(ways, closed, from, last) }
  } by {
    first_block_leads_on(ways, closed, from, last)
  }
}
