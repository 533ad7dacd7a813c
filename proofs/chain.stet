// The terms and lemmas that the proof of a chain uses.

part of chain

// This is negative to the left of a segment's line, and positive to its right.
spec fn offset(x: Int, y: Int, upper: Point, lower: Point) -> Int {
  (x - upper.x) * (lower.y - upper.y) - (y - upper.y) * (lower.x - upper.x)
}

// A segment that's between a box's sides at its top and at its bottom is between them all the way.
proof fn stays_between(spot: Spot, upper: Point, lower: Point, box: Rect) {
  require upper.y < lower.y, lies_on(spot, upper, lower)
  require box.top * spot.scale <= spot.y <= box.bottom * spot.scale
  require offset(box.left, box.top, upper, lower) <= 0 <= offset(box.right, box.top, upper, lower)
  require offset(box.left, box.bottom, upper, lower)
    <= 0
    <= offset(box.right, box.bottom, upper, lower)

  claim box.has(spot)

  rise = lower.y - upper.y
  run = lower.x - upper.x
  (leftmost, rightmost) = if run >= 0 { (box.top, box.bottom) } else { (box.bottom, box.top) }
  prove offset(box.left, leftmost, upper, lower) * spot.scale <= 0
  prove (spot.x - box.left * spot.scale) * rise >= 0
  prove (spot.y - rightmost * spot.scale) * run <= 0
  prove offset(box.right, rightmost, upper, lower) * spot.scale >= 0
}

proof fn covers_transposed(columns: [Rect], boxes: [Rect], a: Point, b: Point, frame: Rect) {
  require covers(columns, a.transposed(), b.transposed(), frame.transposed())
  require boxes.size == columns.size, every i, box in columns { boxes[i] == box.transposed() }

  claim covers(boxes, a, b, frame)

  prove every spot: Spot {
    if lies_on(spot, a, b) and frame.surrounds(spot) {
      any box in boxes { box.has(spot) }
    }
  } by {
    mirrored = Spot { x: spot.y, y: spot.x, scale: spot.scale }
    prove lies_on(mirrored, a.transposed(), b.transposed())
    prove frame.transposed().surrounds(mirrored)
    prove any box in columns { box.has(mirrored) }
  }
}
