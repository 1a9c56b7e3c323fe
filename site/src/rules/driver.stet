// Where one van is, and what it's in the middle of.
import ./orders { Minute, Stop }
import ./survey { Point }
import ./town { Block, Distance, Junction }

pub type Activity = standing | driving(block: Int) | handling(Stop) | broken_down

// A van can't turn round in a block, so while it's driving, `junction` is the one ahead of it.
pub data Driver {
  junction: Junction,
  activity: Activity = :standing,
  free_at: Minute = 0,
  driven: Distance = 0,
}

pub fn Driver.begin(edit self, activity: Activity, until: Minute) {
  (@activity, @free_at) = (activity, until)
}

pub fn Driver.enter(edit self, block: Block, now: Minute) {
  @junction = block.other_end(@junction)
  @begin(:driving(block.id), now + block.minutes)
}

pub fn Driver.finish(edit self) {
  if @activity is :driving(block) { @driven += town.blocks[block].length }
  @activity = :standing
}

pub fn Driver.position(self, now: Minute) -> Point {
  ahead = town.junctions[@junction]
  :driving(id) = @activity else return ahead
  block = town.blocks[id]
  ahead.toward(town.junctions[block.other_end(@junction)], F64(@free_at - now) / F64(block.minutes))
}
