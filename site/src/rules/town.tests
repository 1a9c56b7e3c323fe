import ./survey

test "every junction is on the plan, with room around it" {
  for i, point in junctions {
    expect 25.0 < point.x < survey.width - 25.0 and 25.0 < point.y < survey.height - 25.0
    expect junctions[..i].all(other => other.distance_to(point) > 55.0)
  }
}

test "every block takes time, and no two join the same junctions" {
  for i, block in blocks {
    expect block.id == i and block.minutes >= 1 and block.length > 0
    expect not blocks[..i].any(other => other.touches(block.from) and other.touches(block.to))
  }
}

test "only the three bridges cross the river" {
  crossings = blocks.filter(block => is_north(block.from) != is_north(block.to))
  expect crossings.map(block => block.street) == ["Abbey Bridge", "Town Bridge", "Swing Bridge"]
}

fn is_north(junction: Junction) -> Bool { cells[junction].1 <= survey.north_bank }

expect shops.size == survey.shops.size
expect street_at(junction_at((3, 2))) == "High Street"
