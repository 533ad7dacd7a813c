// Covers a segment with a chain of small boxes.
//
// The segment is cut into bands across its shorter extent, which makes the fewest boxes, and each
// piece is replaced by its bounds, rounded outward. With bands 1 thick, nothing is lost: a
// rectangle on the grid that meets one of the boxes also meets the segment.

import ./geometry { Point, Rect, max_coordinate }

// How thick each box of a chain may be.
pub type Thickness = Int where 1 <= it <= 2 * max_coordinate

// The default thickness gives no segment more boxes than this, however large the frame is.
const default_max_boxes = 4096

pub fn default_thickness(frame: Rect) -> Thickness {
  max(max(frame.width(), frame.height()).ceil_div(default_max_boxes), 1)
}

// Boxes that cover the part of the segment that's in the frame. They're the same from either end.
pub fn cover(a: Point, b: Point, frame: Rect, thickness: Thickness) -> List<Rect> {
  if (b.y - a.y).abs() <= (b.x - a.x).abs() { return rows(a, b, frame, thickness) }
  rows(a.transposed(), b.transposed(), frame.transposed(), thickness).map(box => box.transposed())
}

// Cuts the segment into horizontal bands, and leaves out those above or below the frame.
fn rows(a: Point, b: Point, frame: Rect, thickness: Thickness) -> List<Rect> {
  if a.y == b.y { return [Rect.between(a, b)] }
  (upper, lower) = if a.y < b.y { (a, b) } else { (b, a) }
  end = min(lower.y, frame.bottom)

  var boxes = List<Rect>(), top = max(upper.y, frame.top)
  while top < end {
    bottom = min(top + thickness, end)
    (entering, leaving) = (crossing(upper, lower, top), crossing(upper, lower, bottom))
    left = min(entering.left, leaving.left)
    boxes.push(Rect { left, top, right: max(entering.right, leaving.right), bottom })
    top = bottom
  }

  boxes
}

// The grid points on either side of where a segment crosses `y`, which may be the same point.
fn crossing(upper: Point, lower: Point, y: Int) -> Rect {
  require upper.y < lower.y, upper.y <= y <= lower.y

  rise = lower.y - upper.y
  run = (lower.x - upper.x) * (y - upper.y)
  Rect(upper.x + run.floor_div(rise), y, upper.x + run.ceil_div(rise), y)
}
