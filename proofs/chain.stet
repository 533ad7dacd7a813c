// The terms and lemmas that the proof of a chain uses.

part of chain

// This is negative to the left of a segment's line, and positive to its right.
spec fn offset(x: Int, y: Int, upper: Point, lower: Point) -> Int {
  (x - upper.x) * (lower.y - upper.y) - (y - upper.y) * (lower.x - upper.x)
}

// Whether a segment is between a box's sides at the box's top and at its bottom.
spec fn spans(box: Rect, upper: Point, lower: Point) -> Bool {
  offset(box.left, box.top, upper, lower) <= 0 <= offset(box.right, box.top, upper, lower)
    and offset(box.left, box.bottom, upper, lower)
      <= 0
      <= offset(box.right, box.bottom, upper, lower)
}

// Then it's between them all the way.
proof fn stays_between(spot: Spot, upper: Point, lower: Point, box: Rect) {
  require upper.y < lower.y, lies_on(spot, upper, lower)
  require box.top * spot.scale <= spot.y <= box.bottom * spot.scale
  require spans(box, upper, lower)

  claim box.has(spot)

  rise = lower.y - upper.y
  run = lower.x - upper.x
  (leftmost, rightmost) = if run >= 0 { (box.top, box.bottom) } else { (box.bottom, box.top) }
  prove offset(box.left, leftmost, upper, lower) * spot.scale <= 0
  prove (spot.x - box.left * spot.scale) * rise >= 0
  prove (spot.y - rightmost * spot.scale) * run <= 0
  prove offset(box.right, rightmost, upper, lower) * spot.scale >= 0
}

proof fn covers_transposed(columns: [Rect], boxes: [Rect], a: Point, b: Point, frame: Rect) {
  require covers(columns, a.transposed(), b.transposed(), frame.transposed())
  require boxes.size == columns.size, every i, box in columns { boxes[i] == box.transposed() }

  claim covers(boxes, a, b, frame)

  prove every spot: Spot {
    if lies_on(spot, a, b) and frame.surrounds(spot) {
      any box in boxes { box.has(spot) }
    }
  } by {
    mirrored = Spot { x: spot.y, y: spot.x, scale: spot.scale }
    prove lies_on(mirrored, a.transposed(), b.transposed())
    prove frame.transposed().surrounds(mirrored)
    prove any box in columns { box.has(mirrored) }
  }
}

// Whether the segment reaches past each of the box's sides, once that side has moved in by 1.
spec fn is_tight(box: Rect, upper: Point, lower: Point) -> Bool {
  (leftmost, rightmost) = if upper.x <= lower.x {
    (box.top, box.bottom)
  } else {
    (box.bottom, box.top)
  }

  offset(box.right - 1, rightmost, upper, lower) < 0 < offset(box.left + 1, leftmost, upper, lower)
}

// The same for the box's top and its bottom.
spec fn is_tight_down(box: Rect, upper: Point, lower: Point) -> Bool {
  (after_top, before_bottom) = (box.top + 1, box.bottom - 1)
  if upper.x <= lower.x {
    offset(box.left, after_top, upper, lower) < 0 < offset(box.right, before_bottom, upper, lower)
  } else {
    offset(box.left, before_bottom, upper, lower) < 0 < offset(box.right, after_top, upper, lower)
  }
}

// A band that shares a row with the bounds of a part of the segment also shares a column with them.
proof fn band_meets_part(box: Rect, part: Rect, upper: Point, lower: Point) {
  require upper.y < lower.y, spans(box, upper, lower), is_tight_down(part, upper, lower)
  require box.top < part.bottom, part.top < box.bottom

  claim box.intrudes_on(part)

  (rise, run) = (lower.y - upper.y, (lower.x - upper.x).abs())

  // The segment has entered the part by the band's bottom, and hasn't left it at the band's top.
  mul_monotonic(part.top + 1, box.bottom, run)
  mul_monotonic(box.top, part.bottom - 1, run)

  // So the band and the part overlap across.
  prove (part.right - box.left) * rise > 0
  prove (box.right - part.left) * rise > 0
}

// The spot that's step / steps of the way from one end of a segment to the other.
spec fn along(upper: Point, lower: Point, step: Int, steps: Int) -> Spot {
  Spot {
    x: upper.x * steps + (lower.x - upper.x) * step,
    y: upper.y * steps + (lower.y - upper.y) * step,
    scale: steps,
  }
}

proof fn along_lies_on(upper: Point, lower: Point, step: Int, steps: Int) {
  require 0 <= step <= steps, steps > 0

  claim lies_on(along(upper, lower, step, steps), upper, lower)
}

proof fn tight_box_hugs(box: Rect, upper: Point, lower: Point, margin: Int) {
  require upper.x != lower.x, upper.y <= box.top < box.bottom <= lower.y
  require is_tight(box, upper, lower), box.height() - 1 <= margin

  claim hugs(box, upper, lower, 0, margin)

  prove every rect: Rect {
    if rect.has_area() and box.intrudes_on(rect) {
      any spot: Spot {
        lies_on(spot, upper, lower) and rect.nearly_surrounds(spot, 0, margin)
      }
    }
  } by {
    passes_over(rect, box, upper, lower, margin)
  }
}

// Somewhere between the box's top and bottom, the segment is between the rectangle's sides.
proof fn passes_over(rect: Rect, box: Rect, upper: Point, lower: Point, margin: Int) {
  require upper.x != lower.x, upper.y <= box.top < box.bottom <= lower.y
  require is_tight(box, upper, lower), box.height() - 1 <= margin
  require rect.has_area(), box.intrudes_on(rect)

  claim any spot: Spot {
    lies_on(spot, upper, lower) and rect.nearly_surrounds(spot, 0, margin)
  }

  // With rise * run steps, the segment is on a step wherever it crosses a line of the grid. The
  // spot is half a step after it has passed both the box's top and the rectangle's nearer side.
  (rise, run) = (lower.y - upper.y, (lower.x - upper.x).abs())
  (near, far) = if upper.x < lower.x {
    (rect.left - upper.x, rect.right - upper.x)
  } else {
    (upper.x - rect.right, upper.x - rect.left)
  }

  (top, bottom) = (box.top - upper.y, box.bottom - upper.y)
  if upper.x < lower.x {
    mul_monotonic(near, box.right - 1 - upper.x, rise)
    mul_monotonic(box.left + 1 - upper.x, far, rise)
  } else {
    mul_monotonic(near, upper.x - box.left - 1, rise)
    mul_monotonic(upper.x - box.right + 1, far, rise)
  }

  prove near * rise < bottom * run
  prove top * run < far * rise
  (step, steps) = (2 * max(near * rise, top * run) + 1, 2 * rise * run)
  prove near * steps < run * step < far * steps
  prove top * steps < rise * step < bottom * steps
  along_lies_on(upper, lower, step, steps)
  spot = along(upper, lower, step, steps)
  prove rect.left * steps < spot.x < rect.right * steps
  prove box.bottom * steps <= (rect.bottom + margin) * steps
}

proof fn level_bounds_hug(a: Point, b: Point, margin: Int) {
  require a.y == b.y, margin >= 0

  claim hugs(Rect.between(a, b), a, b, 0, margin)

  box = Rect.between(a, b)
  prove every rect: Rect {
    if rect.has_area() and box.intrudes_on(rect) {
      any spot: Spot {
        lies_on(spot, a, b) and rect.nearly_surrounds(spot, 0, margin)
      }
    }
  } by {
    prove lies_on(box.spot_in(rect), a, b) and rect.nearly_surrounds(box.spot_in(rect), 0, margin)
  }
}

proof fn hugs_transposed(box: Rect, a: Point, b: Point, margin: Int) {
  require hugs(box, a.transposed(), b.transposed(), 0, margin)

  claim hugs(box.transposed(), a, b, margin, 0)

  prove every rect: Rect {
    if rect.has_area() and box.transposed().intrudes_on(rect) {
      any spot: Spot {
        lies_on(spot, a, b) and rect.nearly_surrounds(spot, margin, 0)
      }
    }
  } by {
    prove box.intrudes_on(rect.transposed())
    prove every found: Spot {
      if lies_on(found, a.transposed(), b.transposed())
          and rect.transposed().nearly_surrounds(found, 0, margin) {
        any spot: Spot {
          lies_on(spot, a, b) and rect.nearly_surrounds(spot, margin, 0)
        }
      }
    } by {
      mirrored = Spot { x: found.y, y: found.x, scale: found.scale }
      prove lies_on(mirrored, a, b) and rect.nearly_surrounds(mirrored, margin, 0)
    }
  }
}
