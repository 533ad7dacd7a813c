// The terms and lemmas that the sweep's proof uses.

part of sweep

// From top to bottom, and then from left to right.
spec fn is_in_reading_order(boxes: [Rect]) -> Bool {
  every j in 0..boxes.size {
    every i in 0..j {
      boxes[i].top < boxes[j].top
        or (boxes[i].top == boxes[j].top and boxes[i].left <= boxes[j].left)
    }
  }
}

spec fn is_left_to_right(boxes: [Rect]) -> Bool {
  every j in 0..boxes.size {
    every i in 0..j { boxes[i].left <= boxes[j].left }
  }
}

// The frame's top and its two sides are on the ceiling.
spec fn is_walled(ceiling: Ceiling, frame: Rect) -> Bool {
  ceiling.line_depth(frame.left) >= frame.bottom
    and ceiling.line_depth(frame.right) >= frame.bottom
    and every x in frame.left..frame.right { ceiling.column_depth(x) >= frame.top }
}

// The ceiling has the frame and the first `hung` boxes on it, and nothing else.
spec fn shows(ceiling: Ceiling, frame: Rect, boxes: [Rect], hung: Int) -> Bool {
  0 <= hung <= boxes.size
    and is_walled(ceiling, frame)
    and (every x in frame.left..frame.right {
      is_depth_over(ceiling.column_depth(x), x, x + 1, frame, boxes, hung)
    })
    and every x in frame.left + 1..frame.right {
      is_depth_over(ceiling.line_depth(x), x, x, frame, boxes, hung)
    }
}

// Whether `depth` is the bottom of the lowest of the first `hung` boxes that span `left` to
// `right`.
spec fn is_depth_over(
  depth: Int,
  left: Int,
  right: Int,
  frame: Rect,
  boxes: [Rect],
  hung: Int,
) -> Bool {
  0 <= hung <= boxes.size
    and depth >= frame.top
    and (every i in 0..hung {
      if spans(boxes[i], left, right) { boxes[i].bottom <= depth }
    })
    and (depth == frame.top
      or any i in 0..hung { spans(boxes[i], left, right) and boxes[i].bottom == depth })
}

spec fn spans(box: Rect, left: Int, right: Int) -> Bool { box.left <= left and right <= box.right }

// Whether a rectangle is under the ceiling, and touches it with its top and both of its sides.
spec fn fills_gap(rect: Rect, ceiling: Ceiling, frame: Rect) -> Bool {
  rect.has_area()
    and frame.contains(rect)
    and ceiling.clears(rect.left, rect.right, rect.top)
    and not ceiling.clears(rect.left, rect.right, rect.top - 1)
    and ceiling.line_depth(rect.left) > rect.top
    and ceiling.line_depth(rect.right) > rect.top
}

spec fn is_over(rect: Rect, floors: [Rect]) -> Bool {
  any floor in floors { floor.left < rect.right and rect.left < floor.right }
}

// Whether `rooms_on` should list a rectangle.
spec fn is_wanted(rect: Rect, floors: [Rect], y: Int, ceiling: Ceiling, frame: Rect) -> Bool {
  rect.bottom == y and fills_gap(rect, ceiling, frame) and is_over(rect, floors)
}

// `around` starts with the line, and each of the rest is a room that x is in, inside the one
// before.
spec fn is_nest(around: [Rect], x: Int, y: Int, ceiling: Ceiling, frame: Rect) -> Bool {
  outer = around.last() else return x == frame.right
  frame.left <= x <= outer.right
    and ceiling.line_depth(x) >= outer.top
    and around[0].right == frame.right
    and around[0].top == y
    and (every room in around {
      room.left <= x
        and room.top <= y
        and room.right <= frame.right
        and ceiling.line_depth(room.right) >= room.top
    })
    and every i in 1..around.size { is_nested(around[i], around[i - 1], ceiling) }
}

spec fn is_nested(room: Rect, outer: Rect, ceiling: Ceiling) -> Bool {
  outer.left <= room.left < room.right <= outer.right
    and room.top < outer.top
    and ceiling.line_depth(room.right) >= outer.top
    and ceiling.clears(room.left, room.right, room.top)
}

// Whether the visit has got past a room.
spec fn is_passed(room: Rect, x: Int, around: [Rect]) -> Bool {
  outer = around.last() else return true
  room.left < x or (room.left == x and x < outer.right and room.top >= outer.top)
}

// While x stays where it is, the visit either leaves rooms that end there, or enters taller ones.
spec fn exits_at(x: Int, around: [Rect]) -> Int {
  if around.last()?.right == x { around.size } else { 0 }
}

spec fn headroom(around: [Rect], frame: Rect) -> Int {
  max((around.last()?.top else frame.top) - frame.top, 0)
}

// With just the boxes above its bottom on the ceiling, a room is a rectangle that fills a gap
// there.
proof fn rooms_fill_gaps(rect: Rect, ceiling: Ceiling, frame: Rect, boxes: [Rect], hung: Int) {
  require shows(ceiling, frame, boxes, hung)
  require every i, box in boxes { (i < hung) == (box.top < rect.bottom) }

  claim is_room(rect, frame, boxes)
    == (fills_gap(rect, ceiling, frame) and rests(rect, :bottom, frame, boxes))

  if rect.has_area() and frame.contains(rect) {
    empty_is_clear(rect, ceiling, frame, boxes, hung)
    if is_empty(rect, frame, boxes) { top_touches(rect, ceiling, frame, boxes, hung) }
  }
}

proof fn empty_is_clear(rect: Rect, ceiling: Ceiling, frame: Rect, boxes: [Rect], hung: Int) {
  require shows(ceiling, frame, boxes, hung), rect.has_area(), frame.contains(rect)
  require every i, box in boxes { (i < hung) == (box.top < rect.bottom) }

  claim is_empty(rect, frame, boxes) == ceiling.clears(rect.left, rect.right, rect.top)

  if ceiling.clears(rect.left, rect.right, rect.top) {
    prove every i in 0..hung { not boxes[i].intrudes_on(rect) } by {
      shows_box(i, rect.left, rect.right, rect.top, ceiling, frame, boxes, hung)
    }
  }
}

proof fn top_touches(rect: Rect, ceiling: Ceiling, frame: Rect, boxes: [Rect], hung: Int) {
  require shows(ceiling, frame, boxes, hung), is_empty(rect, frame, boxes)
  require every i, box in boxes { (i < hung) == (box.top < rect.bottom) }
  require ceiling.clears(rect.left, rect.right, rect.top)

  claim rests(rect, :top, frame, boxes) == not ceiling.clears(rect.left, rect.right, rect.top - 1)

  if ceiling.clears(rect.left, rect.right, rect.top - 1) {
    prove every i in 0..hung { not boxes[i].stops(rect, :top) } by {
      shows_box(i, rect.left, rect.right, rect.top - 1, ceiling, frame, boxes, hung)
    }
  }
}

// Where the ceiling clears a stretch, so does each box that's on it.
proof fn shows_box(
  i: Int,
  left: Int,
  right: Int,
  y: Int,
  ceiling: Ceiling,
  frame: Rect,
  boxes: [Rect],
  hung: Int,
) {
  require shows(ceiling, frame, boxes, hung), 0 <= i < hung
  require frame.left <= left < right <= frame.right, ceiling.clears(left, right, y)

  claim if boxes[i].left < right and left < boxes[i].right { boxes[i].bottom <= y }

  box = boxes[i]
  if left < box.left < right { prove ceiling.line_depth(box.left) >= box.bottom }
  if box.left <= left < box.right { prove ceiling.column_depth(left) >= box.bottom }
}
