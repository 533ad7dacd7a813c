// Covers a segment with a chain of small boxes.
//
// The segment is cut into bands across its shorter extent, which makes the fewest boxes, and each
// piece is replaced by its bounds, rounded outward. With bands 1 thick, nothing is lost: a
// rectangle on the grid that meets one of the boxes also meets the segment.

import ./geometry { Point, Rect, Spot, lies_on, max_coordinate }

part proofs/chain

// How thick each box of a chain may be.
pub type Thickness = Int where 1 <= it <= 2 * max_coordinate

// The default thickness gives no segment more boxes than this, however large the frame is.
const default_max_boxes = 4096

pub fn default_thickness(frame: Rect) -> Thickness {
  // It's the thinnest that 4096 boxes can span the frame with.
  spec longer = max(frame.width(), frame.height())
  claim longer <= 4096 * result and (result == 1 or longer > 4096 * (result - 1))

  max(max(frame.width(), frame.height()).ceil_div(default_max_boxes), 1)
}

// Whether all of the segment that's strictly inside the frame is in one box or another.
pub spec fn covers(boxes: [Rect], a: Point, b: Point, frame: Rect) -> Bool {
  every spot: Spot {
    if lies_on(spot, a, b) and frame.surrounds(spot) {
      any box in boxes { box.has(spot) }
    }
  }
}

// Whether a box only intrudes on rectangles that the segment enters, or would enter if each of
// their sides moved out by `margin`.
pub spec fn hugs(box: Rect, a: Point, b: Point, margin: Int) -> Bool {
  every rect: Rect {
    if rect.has_area() and box.intrudes_on(rect) {
      any spot: Spot { lies_on(spot, a, b) and rect.nearly_surrounds(spot, margin) }
    }
  }
}

// Whether a chain has just one box, or no more than it takes to span `extent`.
pub spec fn is_short(boxes: [Rect], extent: Int, thickness: Int) -> Bool {
  boxes.size <= 1 or (boxes.size - 1) * thickness < extent
}

// Boxes that cover the part of the segment that's in the frame. They're the same from either end.
pub fn cover(a: Point, b: Point, frame: Rect, thickness: Thickness) -> List<Rect> {
  claim covers(result, a, b, frame)
  claim every box in result { hugs(box, a, b, thickness - 1) }
  claim every box in result { min(box.width(), box.height()) <= thickness }
  claim is_short(result, max(frame.width(), frame.height()), thickness)

  if (b.y - a.y).abs() <= (b.x - a.x).abs() { return rows(a, b, frame, thickness) }
  columns = rows(a.transposed(), b.transposed(), frame.transposed(), thickness)
  boxes = columns.map(box => box.transposed())
  proof covers_transposed(columns, boxes, a, b, frame)
  prove every box in columns { hugs(box.transposed(), a, b, thickness - 1) } by {
    hugs_transposed(box, a, b, thickness - 1)
  }

  boxes
}

pub proof fn cover_ignores_direction(a: Point, b: Point, frame: Rect, thickness: Thickness) {
  claim if cover(a, b, frame, thickness) returns x and cover(b, a, frame, thickness) returns y {
    x == y
  }
}

// Cuts the segment into horizontal bands, and leaves out those above or below the frame.
fn rows(a: Point, b: Point, frame: Rect, thickness: Thickness) -> List<Rect> {
  proved require (b.y - a.y).abs() <= (b.x - a.x).abs()

  claim covers(result, a, b, frame)
  claim every box in result { hugs(box, a, b, thickness - 1) }
  claim every box in result { box.height() <= thickness }
  claim is_short(result, frame.height(), thickness)

  if a.y == b.y {
    proof level_bounds_hug(a, b, thickness - 1)
    return [Rect.between(a, b)]
  }

  if a.y < b.y { bands(a, b, frame, thickness) } else { bands(b, a, frame, thickness) }
}

// The same for a slanted segment, from its upper end.
fn bands(upper: Point, lower: Point, frame: Rect, thickness: Thickness) -> List<Rect> {
  proved require upper.y < lower.y and upper.x != lower.x

  claim covers(result, upper, lower, frame)
  claim every box in result {
    hugs(box, upper, lower, thickness - 1) and box.height() <= thickness
  }

  claim is_short(result, frame.height(), thickness)

  (start, end) = (max(upper.y, frame.top), min(lower.y, frame.bottom))
  var boxes = List<Rect>(), top = start
  while top < end {
    invariant every spot: Spot {
      if top > start
          and lies_on(spot, upper, lower)
          and start * spot.scale <= spot.y <= top * spot.scale {
        any box in boxes { box.has(spot) }
      }
    }

    invariant top >= end or top == start + boxes.size * thickness

    bottom = min(top + thickness, end)
    box = band(upper, lower, top, bottom)
    proof tight_box_hugs(box, upper, lower, thickness - 1)
    boxes.push(box)
    top = bottom
  }

  boxes
}

// The bounds of the part of a segment that's between `top` and `bottom`, rounded outward.
fn band(upper: Point, lower: Point, top: Int, bottom: Int) -> Rect {
  require upper.y <= top < bottom <= lower.y

  claim every spot: Spot {
    if lies_on(spot, upper, lower) and top * spot.scale <= spot.y <= bottom * spot.scale {
      result.has(spot)
    }
  }

  claim result.top == top and result.bottom == bottom and is_tight(result, upper, lower)

  (entering, leaving) = (crossing(upper, lower, top), crossing(upper, lower, bottom))
  box = Rect(min(entering.left, leaving.left), top, max(entering.right, leaving.right), bottom)
  prove every spot: Spot {
    if lies_on(spot, upper, lower) and top * spot.scale <= spot.y <= bottom * spot.scale {
      box.has(spot)
    }
  } by {
    stays_between(spot, upper, lower, box)
  }

  box
}

// The grid points on either side of where a segment crosses `y`, which may be the same point.
fn crossing(upper: Point, lower: Point, y: Int) -> Rect {
  require upper.y < lower.y, upper.y <= y <= lower.y

  claim offset(result.left, y, upper, lower) <= 0 <= offset(result.right, y, upper, lower)
  claim offset(result.right - 1, y, upper, lower) < 0 < offset(result.left + 1, y, upper, lower)

  rise = lower.y - upper.y
  run = (lower.x - upper.x) * (y - upper.y)
  Rect(upper.x + run.floor_div(rise), y, upper.x + run.ceil_div(rise), y)
}
