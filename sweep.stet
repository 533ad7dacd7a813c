// Lists a frame's maximal empty rectangles, called rooms here, by sweeping a line down the frame.
//
// A room's bottom rests on the top of a box or on the frame, so the line stops at each of those,
// and looks up at the ceiling for the rooms that end there. With n boxes and k rooms, the whole
// sweep takes O((n + k) log n) time and O(n) memory.

import ./ceiling { Ceiling }
import ./geometry { Coordinate, Rect }

pub type Sweep {
  frame: Rect,
  boxes: List<Rect>,  // From top to bottom, and then from left to right.
  hung: Size,         // How many of the boxes the line has reached.
  ceiling: Ceiling,
  y: Coordinate,
}

// Every box has to reach into the frame.
pub fn Sweep.new(frame: Rect, take boxes: List<Rect>) -> Sweep {
  boxes.sort_by_int(box => box.left)
  boxes.sort_by_int(box => box.top)

  walls = [Rect { ..frame, right: frame.left }, Rect { ..frame, left: frame.right }]
  var ceiling = Ceiling(frame.top, boxes + walls)
  for wall in walls { ceiling.hang(wall) }
  Sweep { frame, boxes, hung: 0, ceiling, y: frame.top }
}

// Moves the line to its next stop, and returns the rooms that end there. Returns none once the line
// is at the bottom of the frame.
pub fn Sweep.next_rooms(edit self) -> List<Rect>? {
  if @y == @frame.bottom { return none }
  while @boxes.get(@hung) is some(box) and box.top <= @y {
    @ceiling.hang(box)
    @hung += 1
  }

  ahead = @boxes[@hung..]
  if ahead.is_empty() {
    @y = @frame.bottom
    return rooms_on([@frame], @y, @ceiling, @frame)
  }

  @y = ahead[0].top
  row = ahead[..ahead.find_where(box => box.top != @y) else ahead.size]
  rooms_on(row, @y, @ceiling, @frame)
}

// The rooms that end at `y` and rest on one of the floors, which are sorted by their left sides.
//
// Those rooms nest: whatever hangs lowest over one divides it into narrower, taller ones. They're
// visited from left to right, each before those inside it. One that misses every floor is skipped
// along with all that are inside it.
fn rooms_on(floors: [Rect], y: Coordinate, ceiling: Ceiling, frame: Rect) -> List<Rect> {
  var rooms = List<Rect>(), x = frame.left, next_floor = 0

  // The rooms that x is in, innermost last. The first is the line itself, which holds them all.
  var around: List<Rect> = [Rect(frame.left, y, frame.right, y)]
  while around.last() is some(outer) and floors.get(next_floor) is some(floor) {
    if floor.right <= x {
      next_floor += 1
    } else if ceiling.first_opening(max(x, floor.left), outer.right, outer.top) is some(opening) {
      x = opening.left
      if x < floor.right {
        room = Rect(opening.left, ceiling.depth_over(opening), opening.right, y)
        rooms.push(room)
        around.push(room)
      }
    } else {
      x = outer.right
      _ = around.pop()
    }
  }

  rooms
}

// All the rooms, in order of their bottoms, then their left sides, and then the widest first.
pub fn all_rooms(frame: Rect, take boxes: List<Rect>) -> List<Rect> {
  var sweep = Sweep(frame, boxes), rooms = List<Rect>()
  while sweep.next_rooms() is some(row) { rooms.extend(row) }
  rooms
}
