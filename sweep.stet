// Lists a frame's maximal empty rectangles, called rooms here, by sweeping a line down the frame.
//
// A room's bottom rests on the top of a box or on the frame, so the line stops at each of those,
// and looks up at the ceiling for the rooms that end there. With n boxes and k rooms, the whole
// sweep takes O((n + k) log n) time and O(n) memory.

import ./ceiling { Ceiling }
import ./geometry { Coordinate, Rect, is_empty, is_room, rests }

part proofs/sweep

pub type Sweep {
  pub readonly frame: Rect,
  pub readonly boxes: List<Rect>,
  pub readonly y: Coordinate,
  hung: Size,  // How many of the boxes are on the ceiling.
  ceiling: Ceiling,
}
  claim @frame.top <= @y <= @frame.bottom and is_in_reading_order(@boxes)
  claim @hung <= @boxes.size and every i in 0..@hung { @boxes[i].top <= @y }
  claim shows(@ceiling, @frame, @boxes, @hung)
  claim every box in @boxes { @ceiling.is_made_for(box) }

// Rooms are listed by their bottoms, then their left sides, and then the shortest first. No room
// comes before itself, so a list that's in this order has no repeats.
pub spec fn is_in_order(rooms: [Rect]) -> Bool {
  every j in 0..rooms.size {
    every i in 0..j { comes_before(rooms[i], rooms[j]) }
  }
}

pub spec fn comes_before(a: Rect, b: Rect) -> Bool {
  if a.bottom != b.bottom { return a.bottom < b.bottom }
  if a.left != b.left { a.left < b.left } else { a.top > b.top }
}

// All the rooms.
pub fn all_rooms(frame: Rect, take boxes: List<Rect>) -> List<Rect> {
  claim terminates
  claim every rect: Rect { result.has(rect) == is_room(rect, frame, old boxes) }
  claim is_in_order(result)

  var sweep = Sweep(frame, boxes), rooms = List<Rect>()
  while sweep.next_rooms() is some(row) {
    invariant every rect: Rect {
      rooms.has(rect) == (is_room(rect, frame, old boxes) and rect.bottom <= sweep.y)
    }

    decreases frame.bottom - sweep.y

    rooms.extend(row)
  }

  rooms
}

pub fn Sweep.new(frame: Rect, take boxes: List<Rect>) -> Sweep {
  claim result.frame == frame and result.y == frame.top
  claim every rect: Rect {
    is_room(rect, frame, result.boxes) == is_room(rect, frame, old boxes)
  }

  boxes.sort_by_int(box => box.left)
  boxes.sort_by_int(box => box.top)

  walls = [Rect { ..frame, right: frame.left }, Rect { ..frame, left: frame.right }]
  var ceiling = Ceiling(frame.top, boxes + walls)
  ceiling.hang(walls[0])
  ceiling.hang(walls[1])
  Sweep { frame, boxes, y: frame.top, hung: 0, ceiling }
}

// Moves the line to its next stop, and returns the rooms that end there. Returns none once the line
// is at the bottom of the frame.
pub fn Sweep.next_rooms(edit self) -> List<Rect>? {
  claim @frame == old @frame and @boxes == old @boxes
  claim if result is some(rooms) {
    @y > old @y and is_in_order(rooms) and every rect: Rect {
      rooms.has(rect) == (is_room(rect, @frame, @boxes) and old @y < rect.bottom <= @y)
    }
  } else {
    @y == old @y and @y == @frame.bottom
  }

  if @y == @frame.bottom { return none }
  while @boxes.get(@hung) is some(box) and box.top <= @y {
    invariant @hung <= @boxes.size and every i in 0..@hung { @boxes[i].top <= @y }
    invariant shows(@ceiling, @frame, @boxes, @hung)
    invariant every other in @boxes { @ceiling.is_made_for(other) }

    @ceiling.hang(box)
    @hung += 1
  }

  @y = min(@boxes.get(@hung)?.top else @frame.bottom, @frame.bottom)
  prove every rect: Rect {
    if rect.bottom == @y {
      is_room(rect, @frame, @boxes)
        == (fills_gap(rect, @ceiling, @frame) and rests(rect, :bottom, @frame, @boxes))
    }
  } by {
    rooms_fill_gaps(rect, @ceiling, @frame, @boxes, @hung)
  }

  rooms_on(@floors(), @y, @ceiling, @frame)
}

// What a room that ends at the line can rest on, from left to right.
fn Sweep.floors(self) -> List<Rect> {
  proved require every i, box in @boxes { (i < @hung) == (box.top < @y) }

  claim is_left_to_right(result)
  claim every rect: Rect {
    if rect.bottom == @y and @frame.contains(rect) and rect.has_area() {
      rests(rect, :bottom, @frame, @boxes) == is_over(rect, result)
    }
  }

  if @y == @frame.bottom { return [@frame] }
  ahead = @boxes[@hung..]
  ahead[..ahead.find_where(box => box.top != @y) else ahead.size]
}

// The rooms that end at `y` and rest on one of the floors, which are sorted by their left sides.
//
// Those rooms nest: whatever hangs lowest over one divides it into narrower, taller ones. They're
// visited from left to right, each before those inside it. One that misses every floor is skipped
// along with all that are inside it.
fn rooms_on(floors: [Rect], y: Coordinate, ceiling: Ceiling, frame: Rect) -> List<Rect> {
  proved require frame.top <= y <= frame.bottom and is_walled(ceiling, frame)
  proved require is_left_to_right(floors)

  claim is_in_order(result)
  claim every rect: Rect {
    result.has(rect) == is_wanted(rect, floors, y, ceiling, frame)
  }

  var rooms = List<Rect>(), x = frame.left, next_floor = 0

  // The rooms that x is in, innermost last. The first is the line itself, which holds them all.
  var around: List<Rect> = [Rect(frame.left, y, frame.right, y)]
  while around.last() is some(outer) and floors.get(next_floor) is some(floor) {
    invariant 0 <= next_floor <= floors.size and every i in 0..next_floor { floors[i].right <= x }
    invariant is_nest(around, x, y, ceiling, frame)
    invariant every room in rooms {
      is_wanted(room, floors, y, ceiling, frame) and is_passed(room, x, around)
    }

    invariant every rect: Rect {
      if is_wanted(rect, floors, y, ceiling, frame) and is_passed(rect, x, around) {
        rooms.has(rect)
      }
    }

    decreases (
      frame.right - x,
      floors.size - next_floor,
      exits_at(x, around),
      headroom(around, frame),
    )

    if floor.right <= x {
      next_floor += 1
    } else if ceiling.first_opening(max(x, floor.left), outer.right, outer.top) is some(opening) {
      x = opening.left
      if x < floor.right {
        room = Rect(opening.left, ceiling.depth_over(opening), opening.right, y)
        rooms.push(room)
        around.push(room)
      }
    } else {
      x = outer.right
      _ = around.pop()
    }
  }

  rooms
}
