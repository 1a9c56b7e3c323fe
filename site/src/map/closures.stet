// Each block can be clicked, and one that's closed has a barrier.
import ../attention
import ../desk
import ../rules/town { Block }
import ./shapes

pub view Closures() {
  for block in town.blocks { <Stretch block={block}/> }
}

view Stretch(block: Block) {
  live is_closed = desk.day.roads.closed.has(block.id)

  <g
    class="block"
    role="presentation"
    data-block="{block.id}"
    class.closed={@is_closed}
    class.selected={attention.subject == :block(block.id)}
    on.click={attention.look_at(:block(block.id))}
  >
    <path d={shapes.line([town.junctions[block.from], town.junctions[block.to]])}/>
    if @is_closed {
      <g class="barrier" transform="translate({block.middle().x} {block.middle().y})">
        <circle r="12"/>
        <rect x="-7" y="-2" width="14" height="4"/>
      </g>
    }
  </g>
}
