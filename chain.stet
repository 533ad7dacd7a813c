// Covers a segment with a chain of small boxes.
//
// The segment is cut into rows or into columns, whichever makes fewer boxes, and each
// piece is replaced by its bounds, rounded outward. With bands 1 thick, nothing is lost: a
// rectangle on the grid that meets one of the boxes also meets the segment.

import ./geometry { Point, Rect, Spot, lies_on, max_coordinate }

part proofs/chain

// How thick each box of a chain may be.
pub type Thickness = Int where 1 <= it <= 2 * max_coordinate

// How wide the columns are that a segment may be cut into, and how tall the rows are.
pub data Grain { across: Thickness, down: Thickness }

// The default thickness gives no segment more boxes than this, however large the frame is.
const default_max_boxes = 4096

// Each direction has its own, since a small part of a frame's width may be all of its height.
pub fn default_grain(frame: Rect) -> Grain {
  Grain { across: default_thickness(frame.width()), down: default_thickness(frame.height()) }
}

fn default_thickness(extent: Int) -> Thickness {
  require 0 <= extent <= 2 * max_coordinate

  // It's the thinnest that 4096 boxes can span the extent with.
  claim extent <= 4096 * result and (result == 1 or extent > 4096 * (result - 1))

  max(extent.ceil_div(default_max_boxes), 1)
}

// Whether all of the segment that's strictly inside the frame is in one box or another.
pub spec fn covers(boxes: [Rect], a: Point, b: Point, frame: Rect) -> Bool {
  every spot: Spot {
    if lies_on(spot, a, b) and frame.surrounds(spot) {
      any box in boxes { box.has(spot) }
    }
  }
}

// Whether a box only intrudes on rectangles that the segment enters, or would enter if their
// sides moved out by `across` and by `down`.
pub spec fn hugs(box: Rect, a: Point, b: Point, across: Int, down: Int) -> Bool {
  every rect: Rect {
    if rect.has_area() and box.intrudes_on(rect) {
      any spot: Spot {
        lies_on(spot, a, b) and rect.nearly_surrounds(spot, across, down)
      }
    }
  }
}

// Whether a chain has just one box, or no more than it takes to span `extent`.
pub spec fn is_short(boxes: [Rect], extent: Int, thickness: Int) -> Bool {
  boxes.size <= 1 or (boxes.size - 1) * thickness < extent
}

// Boxes that cover the part of the segment that's in the frame. They're the same from either end.
pub fn cover(a: Point, b: Point, frame: Rect, grain: Grain) -> List<Rect> {
  claim covers(result, a, b, frame)
  claim every box in result {
    hugs(box, a, b, 0, grain.down - 1) or hugs(box, a, b, grain.across - 1, 0)
  }

  claim every box in result { box.width() <= grain.across or box.height() <= grain.down }
  claim is_short(result, frame.width(), grain.across)
    or is_short(result, frame.height(), grain.down)

  claim result.size <= 1 or every box in result { box.intrudes_on(frame) }

  bounds = Rect.between(a, b)
  has_fewer_rows = bounds.height() * grain.across <= bounds.width() * grain.down
  if has_fewer_rows { return rows(a, b, frame, grain.down) }
  columns = rows(a.transposed(), b.transposed(), frame.transposed(), grain.across)
  boxes = columns.map(box => box.transposed())
  proof covers_transposed(columns, boxes, a, b, frame)
  prove every box in columns { hugs(box.transposed(), a, b, grain.across - 1, 0) } by {
    hugs_transposed(box, a, b, grain.across - 1)
  }

  boxes
}

pub proof fn cover_ignores_direction(a: Point, b: Point, frame: Rect, grain: Grain) {
  claim if cover(a, b, frame, grain) returns x and cover(b, a, frame, grain) returns y { x == y }
}

// Cuts the segment into horizontal bands, and leaves out those that miss the frame.
fn rows(a: Point, b: Point, frame: Rect, thickness: Thickness) -> List<Rect> {
  proved require a.y == b.y or a.x != b.x

  claim covers(result, a, b, frame)
  claim every box in result { hugs(box, a, b, 0, thickness - 1) }
  claim every box in result { box.height() <= thickness }
  claim is_short(result, frame.height(), thickness)
  claim result.size <= 1 or every box in result { box.intrudes_on(frame) }

  if a.y == b.y {
    proof level_bounds_hug(a, b, thickness - 1)
    return [Rect.between(a, b)]
  }

  if a.y < b.y { bands(a, b, frame, thickness) } else { bands(b, a, frame, thickness) }
}

// The same for a slanted segment, from its upper end.
fn bands(upper: Point, lower: Point, frame: Rect, thickness: Thickness) -> List<Rect> {
  proved require upper.y < lower.y and upper.x != lower.x

  claim covers(result, upper, lower, frame)
  claim every box in result {
    hugs(box, upper, lower, 0, thickness - 1) and box.height() <= thickness
  }

  claim is_short(result, frame.height(), thickness)
  claim every box in result { box.intrudes_on(frame) }

  part = part_between(upper, lower, frame.left, frame.right) else return []
  (start, end) = (max(part.top, frame.top), min(part.bottom, frame.bottom))
  var boxes = List<Rect>(), top = start
  while top < end {
    invariant every spot: Spot {
      if top > start
          and lies_on(spot, upper, lower)
          and start * spot.scale <= spot.y <= top * spot.scale {
        any box in boxes { box.has(spot) }
      }
    }

    invariant top >= end or top == start + boxes.size * thickness

    bottom = min(top + thickness, end)
    box = band(upper, lower, top, bottom)
    proof tight_box_hugs(box, upper, lower, thickness - 1)
    proof band_meets_part(box, part, upper, lower)
    boxes.push(box)
    top = bottom
  }

  boxes
}

// The bounds of the part of a slanted segment that's between `left` and `right`, rounded outward,
// or none if no length of it is.
fn part_between(upper: Point, lower: Point, left: Int, right: Int) -> Rect? {
  proved require upper.y < lower.y and upper.x != lower.x

  claim every spot: Spot {
    if lies_on(spot, upper, lower) and left * spot.scale < spot.x < right * spot.scale {
      result is some(part) and part.has(spot)
    }
  }

  claim if result is some(part) {
    upper.y <= part.top < part.bottom <= lower.y and left <= part.left < part.right <= right
  }

  claim if result is some(part) { is_tight_down(part, upper, lower) }

  (first, last) = if upper.x < lower.x { (upper, lower) } else { (lower, upper) }
  (from, to) = (max(first.x, left), min(last.x, right))
  if from >= to { return none }
  mirrored = band(first.transposed(), last.transposed(), from, to)
  prove every spot: Spot {
    if lies_on(spot, upper, lower) and left * spot.scale < spot.x < right * spot.scale {
      mirrored.transposed().has(spot)
    }
  } by {
    turned = Spot { x: spot.y, y: spot.x, scale: spot.scale }
    prove lies_on(turned, first.transposed(), last.transposed())
  }

  mirrored.transposed()
}

// The bounds of the part of a segment that's between `top` and `bottom`, rounded outward.
fn band(upper: Point, lower: Point, top: Int, bottom: Int) -> Rect {
  require upper.y <= top < bottom <= lower.y

  claim every spot: Spot {
    if lies_on(spot, upper, lower) and top * spot.scale <= spot.y <= bottom * spot.scale {
      result.has(spot)
    }
  }

  claim result.top == top and result.bottom == bottom and is_tight(result, upper, lower)
  claim spans(result, upper, lower) and Rect.between(upper, lower).contains(result)

  (entering, leaving) = (crossing(upper, lower, top), crossing(upper, lower, bottom))
  box = Rect(min(entering.left, leaving.left), top, max(entering.right, leaving.right), bottom)
  prove spans(box, upper, lower) by {
    mul_monotonic(box.left, entering.left, lower.y - upper.y)
    mul_monotonic(box.left, leaving.left, lower.y - upper.y)
    mul_monotonic(entering.right, box.right, lower.y - upper.y)
    mul_monotonic(leaving.right, box.right, lower.y - upper.y)
  }

  prove every spot: Spot {
    if lies_on(spot, upper, lower) and top * spot.scale <= spot.y <= bottom * spot.scale {
      box.has(spot)
    }
  } by {
    stays_between(spot, upper, lower, box)
  }

  box
}

// The grid points on either side of where a segment crosses `y`, which may be the same point.
fn crossing(upper: Point, lower: Point, y: Int) -> Rect {
  require upper.y < lower.y, upper.y <= y <= lower.y

  claim offset(result.left, y, upper, lower) <= 0 <= offset(result.right, y, upper, lower)
  claim offset(result.right - 1, y, upper, lower) < 0 < offset(result.left + 1, y, upper, lower)
  claim min(upper.x, lower.x) <= result.left and result.right <= max(upper.x, lower.x)

  rise = lower.y - upper.y
  run = (lower.x - upper.x) * (y - upper.y)
  Rect(upper.x + run.floor_div(rise), y, upper.x + run.ceil_div(rise), y)
}
