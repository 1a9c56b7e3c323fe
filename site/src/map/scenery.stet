// The part of the plan that never changes.
import ../rules/survey { Grade, Point, Street }
import ../rules/town { Block }
import ./landscape
import ./shapes

fn course(street: Street) -> Text {
  shapes.line(town.junctions_along(street).map(junction => town.junctions[junction]))
}

// A street's name goes on a block that's well away from the shops' names.
fn clearest_block(street: Street) -> Block {
  blocks = town.blocks.filter(block => block.street == street.name)
  blocks.max_by(block => distance_to_a_shop(block.middle())) else panic("a street has blocks")
}

fn distance_to_a_shop(point: Point) -> Int {
  distances = town.shops.map((junction, _) => town.junctions[junction].distance_to(point))
  distances.map(distance => distance.to_int_clamped(0, 120)).min() else panic("there are shops")
}

pub view Scenery() {
  live plots = landscape.fill_plots()

  <svg class="scenery" viewBox="0 0 {survey.width} {survey.height}" aria-hidden="true">
    <path class="bank" d={landscape.river}/>
    <path class="river" id="river" d={landscape.river}/>
    for park in landscape.parks { <path class="park" d={park.outline()}/> }
    <path class="houses" d={@plots.houses}/>
    <path class="trees" d={@plots.trees}/>
    <Streets/>
    <text class="river-name" dy="5">
      <textPath href="#river" startOffset="60%">"River Otter"</textPath>
    </text>
    for park in landscape.parks {
      <text class="park-name" x={park.middle().x} y={park.middle().y}>{park.name}</text>
    }
    for junction in town.shops.keys() {
      at = town.junctions[junction]
      <g class="shop" transform="translate({at.x} {at.y})">
        <path d="M-7 7V-2L0 -9L7 -2V7Z"/>
      </g>
    }
  </svg>
}

view Streets() {
  for i, street in survey.streets key i {
    <path class="kerb grade-{street.grade.name}" d={course(street)}/>
  }
  for grade in Grade.all.reversed() {
    <path
      class="tarmac grade-{grade.name}"
      d={survey.streets.filter(street => street.grade == grade).map(course).join("")}
    />
  }
  for i, street in survey.streets key i {
    block = clearest_block(street)
    <path id="street-{i}" d={shapes.line([town.junctions[block.from], town.junctions[block.to]])}/>
    <text class="street-name" dy="3.5">
      <textPath href="#street-{i}" startOffset="50%">{street.name}</textPath>
    </text>
  }
}
