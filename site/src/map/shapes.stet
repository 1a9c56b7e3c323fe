// SVG paths.
import ../rules/survey { Point }

pub fn line(points: [Point]) -> Text {
  if points.is_empty() { return "" }
  "M" + points.map(point => "{point.x.to_fixed(1)} {point.y.to_fixed(1)}").join("L")
}

pub fn polygon(points: [Point]) -> Text { "{line(points)}Z" }

expect line([Point { x: 1.0, y: 2.0 }, Point { x: 3.26, y: 4.0 }]) == "M1.0 2.0L3.3 4.0"
