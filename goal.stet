// What a caller wants from a room, and which of two rooms serves that better.

import ./geometry { Point, Rect, max_coordinate }
import ./sweep { Sweep }

// One term of a ratio. It may be as large as a side of the largest frame.
pub type Proportion = Int where 1 <= it <= 2 * max_coordinate

pub type Goal = largest | shaped(Shape) | near(Label)

pub data Shape { width: Proportion, height: Proportion }

// The biggest box of this shape in the room is min(room.width / width, room.height / height) times
// the shape. This is that factor times width * height, which ranks rooms alike and needs no
// rounding.
fn Shape.scale_in(self, room: Rect) -> Int { min(room.width() * @height, room.height() * @width) }

// Something of a fixed size that belongs beside a point.
pub data Label { anchor: Point, width: Size, height: Size }

fn Label.fits_in(self, room: Rect) -> Bool { @width <= room.width() and @height <= room.height() }

// The square of the distance from a point to the closest part of a rectangle.
fn squared_distance(point: Point, rect: Rect) -> Int {
  across = point.x - point.x.clamp(rect.left, rect.right)
  down = point.y - point.y.clamp(rect.top, rect.bottom)
  across * across + down * down
}

// How well a room serves the goal, where more is better, or none if it doesn't serve it at all.
fn Goal.score(self, room: Rect) -> Int? {
  match self {
    :largest => room.area()
    :shaped(shape) => shape.scale_in(room)
    :near(label) if label.fits_in(room) => -squared_distance(label.anchor, room)
    :near(_) => none
  }
}

// Of two rooms with the same score, the larger wins, then the higher, then the one further left,
// and then the wider. No two rooms are equal in all of those, so it can't matter which was found
// first.
fn Goal.prefers(self, room: Rect, other: Rect?) -> Bool {
  score = @score(room) else return false
  rival = other else return true
  rival_score = @score(rival) else return true
  if score != rival_score { return score > rival_score }
  if room.area() != rival.area() { return room.area() > rival.area() }
  (room.top, room.left, -room.right) < (rival.top, rival.left, -rival.right)
}

// Only the best room so far is kept, since n boxes can leave about n * n / 4 rooms.
pub fn Goal.best_room(self, frame: Rect, take boxes: List<Rect>) -> Rect? {
  var sweep = Sweep(frame, boxes), best: Rect? = none
  while sweep.next_rooms() is some(rooms) {
    for room in rooms {
      if @prefers(room, best) { best = room }
    }
  }

  best
}

// Where to draw what the goal asked for, in a room that serves it.
pub fn Goal.box_in(self, room: Rect) -> Rect {
  match self {
    :largest => room
    :shaped(shape) => {
      scale = shape.scale_in(room)
      center = Point((room.left + room.right).floor_div(2), (room.top + room.bottom).floor_div(2))
      box_around(center, scale / shape.height, scale / shape.width, room)
    }
    :near(label) => box_around(label.anchor, label.width, label.height, room)
  }
}

// A box of this size that's centered on `center`, as nearly as the room allows.
fn box_around(center: Point, width: Size, height: Size, room: Rect) -> Rect {
  require width <= room.width(), height <= room.height()

  left = (center.x - width / 2).clamp(room.left, room.right - width)
  top = (center.y - height / 2).clamp(room.top, room.bottom - height)
  Rect(left, top, left + width, top + height)
}
