// The room that things take up on the plan, so that pins and names can keep clear of the vans.
import ../rules/survey { Point }

pub data Area { left: F64, top: F64, right: F64, bottom: F64 }

pub fn around(at: Point, sides: F64, above: F64, below: F64) -> Area {
  Area { left: at.x - sides, top: at.y - above, right: at.x + sides, bottom: at.y + below }
}

// How much of the area the others cover, in whole square units.
pub fn Area.covered_by(self, others: [Area]) -> Int {
  others.sum(other => {
    width = min(@right, other.right) - max(@left, other.left)
    height = min(@bottom, other.bottom) - max(@top, other.top)
    if width > 0.0 and height > 0.0 {
      (width * height).to_int() else panic("the plan is finite")
    } else {
      0
    }
  })
}
