// Points and upright rectangles on an integer grid, and what it means for a rectangle to be empty
// and maximal. As on a screen, y grows downward.

// At this limit, any area or squared distance still fits in an Int.
pub const max_coordinate = 1_000_000_000

pub type Coordinate = Int where -max_coordinate <= it <= max_coordinate

pub data Point { x: Coordinate, y: Coordinate }

// The sides are lines and not rows of pixels, so the width is right - left, and may be 0.
pub data Rect { left: Coordinate, top: Coordinate, right: Coordinate, bottom: Coordinate }
  where left <= right, top <= bottom

// A width and a height, with no position. They may be more than any rectangle has.
pub data Dimensions { width: Size, height: Size }

pub const everywhere = Rect(-max_coordinate, -max_coordinate, max_coordinate, max_coordinate)

pub fn Point.new(x: Coordinate, y: Coordinate) -> Point { Point { x, y } }

pub fn Rect.new(left: Coordinate, top: Coordinate, right: Coordinate, bottom: Coordinate) -> Rect {
  require left <= right, top <= bottom

  Rect { left, top, right, bottom }
}

// The rectangle that has these opposite corners, in either order.
pub fn Rect.between(a: Point, b: Point) -> Rect {
  // What it means to lie on a segment depends on this.
  claim (result.left, result.right) == if a.x <= b.x { (a.x, b.x) } else { (b.x, a.x) }
  claim (result.top, result.bottom) == if a.y <= b.y { (a.y, b.y) } else { (b.y, a.y) }

  Rect(min(a.x, b.x), min(a.y, b.y), max(a.x, b.x), max(a.y, b.y))
}

pub fn Rect.width(self) -> Int { @right - @left }

pub fn Rect.height(self) -> Int { @bottom - @top }

pub fn Rect.area(self) -> Int { @width() * @height() }

internal fn Rect.size(self) -> Dimensions { Dimensions(@width(), @height()) }

pub fn Rect.has_area(self) -> Bool { @left < @right and @top < @bottom }

pub fn Rect.contains(self, inner: Rect) -> Bool {
  @left <= inner.left and inner.right <= @right and @top <= inner.top and inner.bottom <= @bottom
}

// Whether a point is in this rectangle or on its border.
pub fn Rect.has_point(self, point: Point) -> Bool {
  @left <= point.x <= @right and @top <= point.y <= @bottom
}

// The point of this rectangle that's nearest to `target`.
pub fn Rect.closest_to(self, target: Point) -> Point {
  claim @has_point(result)
  claim every point: Point {
    if @has_point(point) {
      squared_distance(result, target) <= squared_distance(point, target)
    }
  }

  Point(target.x.clamp(@left, @right), target.y.clamp(@top, @bottom))
}

pub fn Dimensions.new(width: Size, height: Size) -> Dimensions { Dimensions { width, height } }

pub fn Dimensions.fits_in(self, other: Dimensions) -> Bool {
  @width <= other.width and @height <= other.height
}

pub fn squared_distance(a: Point, b: Point) -> Int {
  (a.x - b.x) * (a.x - b.x) + (a.y - b.y) * (a.y - b.y)
}

// Mirrors in the diagonal, so that x and y trade places.
internal fn Point.transposed(self) -> Point { Point(@y, @x) }

internal fn Rect.transposed(self) -> Rect { Rect(@top, @left, @bottom, @right) }

// Whether this box, which may be just a line or a point, reaches into the interior of `room`.
pub fn Rect.intrudes_on(self, room: Rect) -> Bool {
  @overlaps_across(room) and @overlaps_down(room)
}

fn Rect.overlaps_across(self, room: Rect) -> Bool { @left < room.right and room.left < @right }

fn Rect.overlaps_down(self, room: Rect) -> Bool { @top < room.bottom and room.top < @bottom }

// Whether two rectangles have a point in common, even if it's only on their borders.
internal fn Rect.touches(self, other: Rect) -> Bool {
  @left <= other.right and other.left <= @right and @top <= other.bottom and other.top <= @bottom
}

pub type Side = left | top | right | bottom

// Whether this box lies against the outside of one side of `room`. A box that only touches a corner
// doesn't count, since the side could slide past it.
pub fn Rect.stops(self, room: Rect, side: Side) -> Bool {
  match side {
    :left => @right == room.left and @overlaps_down(room)
    :top => @bottom == room.top and @overlaps_across(room)
    :right => @left == room.right and @overlaps_down(room)
    :bottom => @top == room.bottom and @overlaps_across(room)
  }
}

// Where one side is: an x for the left or the right, and a y for the top or the bottom.
pub fn Rect.edge(self, side: Side) -> Coordinate {
  match side {
    :left => @left
    :top => @top
    :right => @right
    :bottom => @bottom
  }
}

// Whether a rectangle has some area, lies in the frame, and has no box in its interior.
pub spec fn is_empty(rect: Rect, frame: Rect, boxes: [Rect]) -> Bool {
  rect.has_area() and frame.contains(rect) and every box in boxes { not box.intrudes_on(rect) }
}

pub spec fn rests(rect: Rect, side: Side, frame: Rect, boxes: [Rect]) -> Bool {
  rect.edge(side) == frame.edge(side) or any box in boxes { box.stops(rect, side) }
}

// A room is an empty rectangle whose sides all rest on a box or on the frame.
pub spec fn is_room(rect: Rect, frame: Rect, boxes: [Rect]) -> Bool {
  is_empty(rect, frame, boxes)
    and rests(rect, :left, frame, boxes)
    and rests(rect, :top, frame, boxes)
    and rests(rect, :right, frame, boxes)
    and rests(rect, :bottom, frame, boxes)
}

// Whether two lists have the same boxes, apart from those that miss the frame.
pub spec fn are_alike_in(frame: Rect, a: [Rect], b: [Rect]) -> Bool {
  every box: Rect {
    if box.intrudes_on(frame) { a.has(box) == b.has(box) }
  }
}

// An empty rectangle can be grown, a side at a time, until it's a room.
pub spec fn grown_to_a_room(rect: Rect, frame: Rect, boxes: [Rect]) -> Rect {
  require is_empty(rect, frame, boxes)
  decreases frame.width() + frame.height() - rect.width() - rect.height()

  claim is_room(result, frame, boxes) and result.contains(rect)

  grown = if not rests(rect, :left, frame, boxes) {
    Rect { ..rect, left: rect.left - 1 }
  } else if not rests(rect, :top, frame, boxes) {
    Rect { ..rect, top: rect.top - 1 }
  } else if not rests(rect, :right, frame, boxes) {
    Rect { ..rect, right: rect.right + 1 }
  } else if not rests(rect, :bottom, frame, boxes) {
    Rect { ..rect, bottom: rect.bottom + 1 }
  } else {
    return rect
  }

  grown_to_a_room(grown, frame, boxes)
}

// The point (x / scale, y / scale), which needn't be on the grid. Its numbers have no limit.
pub spec data Spot { x: Int, y: Int, scale: Int }

// Whether a spot is in this rectangle or on its border.
pub spec fn Rect.has(self, spot: Spot) -> Bool {
  spot.scale > 0
    and @left * spot.scale <= spot.x <= @right * spot.scale
    and @top * spot.scale <= spot.y <= @bottom * spot.scale
}

// Whether a spot is in this rectangle's interior.
pub spec fn Rect.surrounds(self, spot: Spot) -> Bool {
  spot.scale > 0
    and @left * spot.scale < spot.x < @right * spot.scale
    and @top * spot.scale < spot.y < @bottom * spot.scale
}

// Whether a spot would be in this rectangle's interior if its left and right moved out by `across`,
// and its top and bottom by `down`.
pub spec fn Rect.nearly_surrounds(self, spot: Spot, across: Int, down: Int) -> Bool {
  spot.scale > 0
    and (@left - across) * spot.scale < spot.x < (@right + across) * spot.scale
    and (@top - down) * spot.scale < spot.y < (@bottom + down) * spot.scale
}

// A spot of this box that's in the interior of `room`, if it intrudes there.
pub spec fn Rect.spot_in(self, room: Rect) -> Spot {
  claim @has(result)
  claim if room.has_area() and @intrudes_on(room) { room.surrounds(result) }

  Spot {
    x: min(max(2 * room.left + 1, 2 * @left), 2 * @right),
    y: min(max(2 * room.top + 1, 2 * @top), 2 * @bottom),
    scale: 2,
  }
}

// Whether a spot is on the segment from a to b: within its bounds, and in line with its ends.
pub spec fn lies_on(spot: Spot, a: Point, b: Point) -> Bool {
  Rect.between(a, b).has(spot)
    and (spot.x - a.x * spot.scale) * (b.y - a.y) == (spot.y - a.y * spot.scale) * (b.x - a.x)
}
