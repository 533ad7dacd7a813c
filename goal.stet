// What a caller wants from a room, and which of two rooms serves that better.

import ./geometry {
  Dimensions, Point, Rect, grown_to_a_room, is_empty, is_room, max_coordinate, squared_distance,
}
import ./sweep { Sweep }

// One term of a ratio. It may be as large as a side of the largest frame.
pub type Proportion = Int where 1 <= it <= 2 * max_coordinate

pub type Goal = largest | shaped(Shape) | near(Label) | holding(Rect)

pub data Shape { width: Proportion, height: Proportion }

// The biggest box of this shape in the room is min(room.width / width, room.height / height) times
// the shape. This is that factor times width * height, which ranks rooms alike and needs no
// rounding.
fn Shape.scale_in(self, room: Rect) -> Int { min(room.width() * @height, room.height() * @width) }

// Something of a fixed size that belongs beside a point.
pub data Label { anchor: Point, size: Dimensions }

// The square of how far a room moves the label from being centered on its anchor. The centered box
// may reach past the range of coordinates, so this measures from the middle of the one in the room.
fn Label.squared_shift_in(self, room: Rect) -> Int {
  require @size.fits_in(room.size())

  box = box_around(@anchor, @size, room)
  squared_distance(Point(box.left + @size.width / 2, box.top + @size.height / 2), @anchor)
}

// How well a room serves the goal, where more is better, or none if it doesn't serve it at all.
pub fn Goal.score(self, room: Rect) -> Int? {
  match self {
    :largest => room.area()
    :shaped(shape) => shape.scale_in(room)
    :near(label) if label.size.fits_in(room.size()) =>
      -squared_distance(room.closest_to(label.anchor), label.anchor)
    :holding(box) if room.contains(box) => room.area()
    :near(_) | :holding(_) => none
  }
}

// Of two rooms with the same score, the one that shifts a label less wins, then the larger, then
// the higher, then the one further left, and then the wider. No two rooms are equal in all of
// those, so it can't matter which was found first.
pub fn Goal.prefers(self, room: Rect, other: Rect?) -> Bool {
  score = @score(room) else return false
  rival = other else return true
  rival_score = @score(rival) else return true
  if score != rival_score { return score > rival_score }
  if self is :near(label) {
    (shift, rival_shift) = (label.squared_shift_in(room), label.squared_shift_in(rival))
    if shift != rival_shift { return shift < rival_shift }
  }

  if room.area() != rival.area() { return room.area() > rival.area() }
  (room.top, room.left, -room.right) < (rival.top, rival.left, -rival.right)
}

// Whether this is a room that serves the goal, and no room is preferred to it.
pub spec fn Goal.is_best(self, room: Rect, frame: Rect, boxes: [Rect]) -> Bool {
  is_room(room, frame, boxes) and @score(room) is not none and every other: Rect {
    if is_room(other, frame, boxes) { not @prefers(other, room) }
  }
}

// Only the best room so far is kept, since n boxes can leave about n * n / 4 rooms.
pub fn Goal.best_room(self, frame: Rect, take boxes: List<Rect>) -> Rect? {
  claim terminates
  claim if result is some(room) {
    @is_best(room, frame, old boxes)
  } else {
    every room: Rect {
      if is_room(room, frame, old boxes) { @score(room) is none }
    }
  }

  var sweep = Sweep(frame, boxes), best: Rect? = none
  while sweep.next_rooms() is some(rooms) {
    invariant if best is some(room) { is_room(room, frame, old boxes) and @score(room) is not none }
    invariant every room: Rect {
      if is_room(room, frame, old boxes) and room.bottom <= sweep.y { not @prefers(room, best) }
    }

    decreases frame.bottom - sweep.y

    best = @best_of(rooms, best)
  }

  best
}

fn Goal.best_of(self, rooms: [Rect], so_far: Rect?) -> Rect? {
  claim result == so_far or result is some(room) and rooms.has(room) and @score(room) is not none
  claim every room: Rect {
    if rooms.has(room) or not @prefers(room, so_far) { not @prefers(room, result) }
  }

  var best = so_far
  for room in rooms {
    if @prefers(room, best) { best = room }
  }

  best
}

// No tie is left unbroken.
pub proof fn Goal.has_one_best(self, a: Rect, b: Rect, frame: Rect, boxes: [Rect]) {
  require @is_best(a, frame, boxes), @is_best(b, frame, boxes)

  claim a == b

  // So they agree in area, top, left and right, which leaves only one place for the bottom.
  prove not @prefers(a, b) and not @prefers(b, a)
}

// A rectangle serves a goal at least as well as any that's inside it.
pub proof fn Goal.prefers_more_space(self, inner: Rect, outer: Rect) {
  require inner.has_area(), outer.contains(inner), @score(inner) is not none

  claim outer == inner or @prefers(outer, inner)

  if self is :near(label) {
    box = box_around(label.anchor, label.size, outer)
    room_shift_is_least(box, outer, label.anchor)
    room_shift_is_least(box, inner, label.anchor)
    prove label.squared_shift_in(outer) <= label.squared_shift_in(inner)
  }

  prove outer == inner or outer.area() > inner.area()
}

// The best room among a few of the boxes is the best among them all, if the rest keep out of it.
pub proof fn Goal.stays_best(self, room: Rect, frame: Rect, few: [Rect], all: [Rect]) {
  require every box in few { all.has(box) }
  require @is_best(room, frame, few), is_empty(room, frame, all)

  claim @is_best(room, frame, all)

  prove every other: Rect {
    if is_room(other, frame, all) and @score(other) is not none { not @prefers(other, room) }
  } by {
    grown = grown_to_a_room(other, frame, few)
    @prefers_more_space(other, grown)
  }
}

// Where to draw what the goal asked for, in a room that serves it.
pub fn Goal.box_in(self, room: Rect) -> Rect {
  proved require @score(room) is not none

  claim room.contains(result)
  claim match self {
    :largest => result == room
    :shaped(shape) => is_shaped_to_fit(result, room, shape.width, shape.height)
    :near(label) => is_centered(result, room, label.anchor.x, label.anchor.y)
    :holding(box) => result == box
  }

  match self {
    :largest => room
    :shaped(shape) => {
      scale = shape.scale_in(room)
      center = Point((room.left + room.right).floor_div(2), (room.top + room.bottom).floor_div(2))
      box_around(center, Dimensions(scale / shape.height, scale / shape.width), room)
    }
    :near(label) => box_around(label.anchor, label.size, room)
    :holding(box) => box
  }
}

// A box of this size that's centered on `center`, as nearly as the room allows.
fn box_around(center: Point, size: Dimensions, room: Rect) -> Rect {
  require size.fits_in(room.size())

  claim room.contains(result) and result.width() == size.width and result.height() == size.height
  claim result.closest_to(center) == room.closest_to(center)
  claim is_centered(result, room, center.x, center.y)

  Dimensions { width, height } = size
  left = (center.x - width / 2).clamp(room.left, room.right - width)
  top = (center.y - height / 2).clamp(room.top, room.bottom - height)
  Rect(left, top, left + width, top + height)
}

// These say what the scores are for, without using them.

// Any factor, whole or not, by which a shape is enlarged.
spec data Zoom { numerator: Int, denominator: Int }

spec fn holds(room: Rect, width: Int, height: Int, zoom: Zoom) -> Bool {
  zoom.denominator > 0
    and width * zoom.numerator <= room.width() * zoom.denominator
    and height * zoom.numerator <= room.height() * zoom.denominator
}

// Whether `room` holds every box of these proportions that `other` does.
pub spec fn holds_as_much(room: Rect, other: Rect, width: Int, height: Int) -> Bool {
  every zoom: Zoom {
    if holds(other, width, height, zoom) { holds(room, width, height, zoom) }
  }
}

// A room's score for a shape ranks it by the boxes that it holds.
proof fn scale_ranks_by_fit(room: Rect, other: Rect, width: Proportion, height: Proportion) {
  about holds_as_much(room, other, width, height)

  spec shape = Shape { width, height }
  claim holds_as_much(room, other, width, height) == (shape.scale_in(room) >= shape.scale_in(other))

  fullest = Zoom { numerator: shape.scale_in(other), denominator: width * height }
  prove holds(other, width, height, fullest)
  prove if holds(room, width, height, fullest) { shape.scale_in(room) >= shape.scale_in(other) }
}

// Whether `rect` comes at least as near to `anchor` as every point of `other`.
pub spec fn comes_as_near(rect: Rect, other: Rect, anchor: Point) -> Bool {
  every point: Point {
    if other.has_point(point) {
      squared_distance(rect.closest_to(anchor), anchor) <= squared_distance(point, anchor)
    }
  }
}

// The square of how far a box has been moved from its centered place. That's the box of the same
// size that's centered on `anchor`, with an odd extra unit on the right or below.
pub spec fn squared_shift(box: Rect, anchor: Point) -> Int {
  across = box.left - (anchor.x - box.width() / 2)
  down = box.top - (anchor.y - box.height() / 2)
  across * across + down * down
}

// Whether `place` is somewhere in the room that a box of this one's size could go.
spec fn is_place_for(box: Rect, place: Rect, room: Rect) -> Bool {
  room.contains(place) and place.width() == box.width() and place.height() == box.height()
}

// Whether a box is shifted no more than it would be anywhere in `other`.
pub spec fn shifts_as_little(box: Rect, other: Rect, anchor: Point) -> Bool {
  every place: Rect {
    if is_place_for(box, place, other) {
      squared_shift(box, anchor) <= squared_shift(place, anchor)
    }
  }
}

// Whether a box is shifted less than it would be anywhere in `other`.
pub spec fn shifts_less(box: Rect, other: Rect, anchor: Point) -> Bool {
  every place: Rect {
    if is_place_for(box, place, other) { squared_shift(box, anchor) < squared_shift(place, anchor) }
  }
}

// A room's shift is the least that the label has anywhere in it.
proof fn room_shift_is_least(box: Rect, room: Rect, anchor: Point) {
  about shifts_as_little(box, room, anchor)

  require box.width() <= room.width(), box.height() <= room.height()

  spec label = Label { anchor, size: box.size() }
  spec shift = squared_shift(box, anchor)
  claim shifts_as_little(box, room, anchor) == (shift <= label.squared_shift_in(room))
  claim shifts_less(box, room, anchor) == (shift < label.squared_shift_in(room))

  (width, height) = (box.width(), box.height())
  best = box_around(anchor, box.size(), room)
  prove is_place_for(box, best, room)
    and squared_shift(best, anchor) == label.squared_shift_in(room)
  prove every place: Rect {
    if is_place_for(box, place, room) {
      squared_shift(best, anchor) <= squared_shift(place, anchor)
    }
  } by {
    clamping_moves_least(anchor.x - width / 2, room.left, room.right - width, place.left)
    clamping_moves_least(anchor.y - height / 2, room.top, room.bottom - height, place.top)
  }
}

proof fn clamping_moves_least(from: Int, low: Int, high: Int, other: Int) {
  require low <= other <= high

  spec moved = from.clamp(low, high) - from
  claim moved * moved <= (other - from) * (other - from)
}

// Whether no box of the same size in the room has its middle nearer to (x, y), across or down.
pub spec fn is_centered(box: Rect, room: Rect, x: Int, y: Int) -> Bool {
  every other: Rect {
    if room.contains(other) and other.width() == box.width() and other.height() == box.height() {
      is_as_central(box.left + box.right - 2 * x, other.left + other.right - 2 * x)
        and is_as_central(box.top + box.bottom - 2 * y, other.top + other.bottom - 2 * y)
    }
  }
}

// Compares two shifts from a center. Of two that are equally far, the positive one is better.
spec fn is_as_central(shift: Int, other: Int) -> Bool {
  if shift >= 0 { other >= shift or other <= -shift } else { other <= shift or other > -shift }
}

// Whether a box is the biggest of these proportions that the room holds, rounded down, and is in
// the room's middle.
pub spec fn is_shaped_to_fit(box: Rect, room: Rect, width: Proportion, height: Proportion) -> Bool {
  box.width() == min(room.width(), room.height() * width / height)
    and box.height() == min(room.height(), room.width() * height / width)
    and is_centered(box, room, room.left + room.width() / 2, room.top + room.height() / 2)
}

// Whether `room` is the one to pick if it and `other` are equally good.
pub spec fn wins_tie(room: Rect, other: Rect) -> Bool {
  if room.area() != other.area() { return room.area() > other.area() }
  if room.top != other.top { return room.top < other.top }
  if room.left != other.left { return room.left < other.left }
  room.width() >= other.width()
}
