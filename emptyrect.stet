// Finds the upright rectangles in a frame that cover none of some points, boxes and segments, such
// as the places where a chart's legend could go.
//
// A *room* is a maximal empty rectangle: no obstacle reaches into its interior, and each of its
// sides rests on an obstacle or on the frame.

pub module

must only panic explicitly

import ./chain
import ./geometry { Dimensions, is_room, lies_on }
import ./goal {
  Goal, Label, Shape, comes_as_near, holds_as_much, is_centered, is_shaped_to_fit, shifts_as_little,
  shifts_less, wins_tie,
}
import ./placer
import ./sweep
import ./turns { is_earlier, is_outcome }

part caption_terms, proofs/emptyrect

pub const max_coordinate = geometry.max_coordinate

pub type Caption = turns.Caption
pub type Coordinate = geometry.Coordinate
pub type Grain = chain.Grain
pub type Length = turns.Length
pub type Point = geometry.Point
pub type Proportion = goal.Proportion
pub type Rect = geometry.Rect
pub type Side = geometry.Side
pub type Spot = geometry.Spot  // Only claims use this.
pub type Thickness = chain.Thickness

// Something to keep clear. It may lie partly or wholly outside the frame.
pub type Obstacle = point(Point) | box(Rect) | segment(Point, Point)

// Whether a spot, which needn't be on the grid, is part of the obstacle.
pub spec fn Obstacle.has(self, spot: Spot) -> Bool {
  match self {
    :point(point) =>
      spot.scale > 0 and spot.x == point.x * spot.scale and spot.y == point.y * spot.scale
    :box(box) => box.has(spot)
    :segment(a, b) => lies_on(spot, a, b)
  }
}

// Whether some of the obstacle is in a rectangle's interior.
pub spec fn Obstacle.enters(self, rect: Rect) -> Bool {
  any spot: Spot { @has(spot) and rect.surrounds(spot) }
}

// The same, except that for a segment each side first moves out by one less than the grain.
pub spec fn Obstacle.crowds(self, rect: Rect, grain: Grain) -> Bool {
  (across, down) = if self is :segment(_, _) { (grain.across - 1, grain.down - 1) } else { (0, 0) }
  any spot: Spot { @has(spot) and rect.nearly_surrounds(spot, across, down) }
}

pub type Scene {
  pub readonly frame: Rect,
  pub readonly obstacles: List<Obstacle>,
  pub readonly thickness: Thickness?,  // This is none for the default.
}

// What one side of a room rests on. Obstacles are given by their positions in the scene's list, in
// increasing order.
pub type Stop = frame | obstacles(List<Size>)

pub data Stops { left: Stop, top: Stop, right: Stop, bottom: Stop }

pub fn Stops.on(self, side: Side) -> Stop {
  match side {
    :left => @left
    :top => @top
    :right => @right
    :bottom => @bottom
  }
}

// The room that was picked, and the box inside it where what was asked for goes.
pub data Placement { room: Rect, box: Rect, stops: Stops }

// What one side of a caption's room rested on at its turn. Obstacles and captions are each given by
// their positions in their own list, in increasing order.
pub type CaptionStop = frame | neighbors(obstacles: List<Size>, captions: List<Size>)

pub data CaptionStops {
  left: CaptionStop,
  top: CaptionStop,
  right: CaptionStop,
  bottom: CaptionStop,
}

pub fn CaptionStops.on(self, side: Side) -> CaptionStop {
  match side {
    :left => @left
    :top => @top
    :right => @right
    :bottom => @bottom
  }
}

// A caption's room as it was at its turn, and the box to draw in, without its padding.
pub data PlacedCaption { room: Rect, box: Rect, stops: CaptionStops }

// Each segment is covered by boxes that are at most `thickness` thick, so space that's less than
// that far from it may go unused. For the default, see `grain`.
pub fn Scene.new(
  frame: Rect,
  take obstacles: List<Obstacle>,
  thickness: Thickness? = none,
) -> Scene {
  claim result.frame == frame and result.obstacles == old obstacles
  claim result.thickness == thickness

  Scene { frame, obstacles, thickness }
}

// The thickness in each direction. Unless the caller gave one, it's the frame's width and its
// height, each divided by 4096 and rounded up.
pub fn Scene.grain(self) -> Grain {
  claim if @thickness is some(given) { result.across == given and result.down == given }

  given = @thickness else return chain.default_grain(@frame)
  Grain { across: given, down: given }
}

// Every room, in order of their bottoms, then their left sides, and then the shortest first.
pub fn Scene.rooms(self) -> List<Rect> {
  claim terminates
  claim never panics except ["deep recursion"]
  claim every rect: Rect { result.has(rect) == is_room(rect, @frame, @boxes()) }
  claim sweep.is_in_order(result)

  sweep.all_rooms(@frame, @boxes())
}

// The room with the greatest area, or none if there's no room at all. The box is the whole room.
pub fn Scene.largest(self) -> Placement? {
  claim terminates
  claim never panics except ["deep recursion"]
  claim if result is some(found) {
    is_room(found.room, @frame, @boxes()) and found.box == found.room
  }

  claim if result is some(found) { found.stops == @stops(found.room) }
  claim every other: Rect {
    if is_room(other, @frame, @boxes()) {
      result is some(found) and other.area() <= found.room.area() and wins_tie(found.room, other)
    }
  }

  @pick(:largest)
}

// The room that holds the biggest box of these proportions, such as 16 to 9, or none if there's no
// room at all. The box is in the middle of the room, with its size rounded down to whole units.
pub fn Scene.largest_shaped(self, width: Proportion, height: Proportion) -> Placement? {
  claim terminates
  claim never panics except ["deep recursion"]
  claim if result is some(found) {
    is_room(found.room, @frame, @boxes())
      and found.room.contains(found.box)
      and is_shaped_to_fit(found.box, found.room, width, height)
  }

  claim if result is some(found) { found.stops == @stops(found.room) }
  claim @boxes() returns _
  claim if @boxes() returns boxes {
    every other: Rect {
      if is_room(other, @frame, boxes) {
        result is some(found)
          and holds_as_much(found.room, other, width, height)
          and if holds_as_much(other, found.room, width, height) { wins_tie(found.room, other) }
      }
    }
  }

  @pick(:shaped(Shape { width, height }))
}

// Of the rooms that hold a box of this size, the one that comes nearest to `anchor`, or none if no
// room holds it. The box is centered on the anchor, as nearly as that room allows. Of rooms that
// are equally near, the one that shifts the box least from there wins.
pub fn Scene.nearest(self, anchor: Point, width: Size, height: Size) -> Placement? {
  claim terminates
  claim never panics except ["deep recursion"]
  claim if result is some(found) {
    is_room(found.room, @frame, @boxes())
      and found.room.contains(found.box)
      and found.box.width() == width
      and found.box.height() == height
      and is_centered(found.box, found.room, anchor.x, anchor.y)
  }

  claim if result is some(found) { found.stops == @stops(found.room) }
  claim every other: Rect {
    if is_room(other, @frame, @boxes()) and other.width() >= width and other.height() >= height {
      result is some(found)
        and comes_as_near(found.box, other, anchor)
        and if comes_as_near(other, found.room, anchor) {
          shifts_as_little(found.box, other, anchor)
            and (shifts_less(found.box, other, anchor) or wins_tie(found.room, other))
        }
    }
  }

  @pick(:near(Label { anchor, size: Dimensions(width, height) }))
}

fn Scene.pick(self, wanted: Goal) -> Placement? {
  claim terminates
  claim if result is some(found) {
    wanted.is_best(found.room, @frame, @boxes())
      and found.box == wanted.box_in(found.room)
      and found.stops == @stops(found.room)
  } else {
    every room: Rect {
      if is_room(room, @frame, @boxes()) { wanted.score(room) is none }
    }
  }

  room = try wanted.best_room(@frame, @boxes())
  Placement { room, box: wanted.box_in(room), stops: @stops(room) }
}

// Places the captions in turn, each with `gap` clear around it. A caption stays in its last box if
// that's the right size, within reach and still free. Otherwise its padded box goes where `nearest`
// would put it if the captions that have been placed were obstacles too. The answers are in the
// list's order, with none for a caption that fits nowhere within its reach.
pub fn Scene.place_captions(self, captions: [Caption], gap: Length = 0) -> List<PlacedCaption?> {
  claim terminates
  claim never panics except ["deep recursion"]
  claim result.size == captions.size
  claim @boxes() returns _ and turns.turn_order(captions) returns _
  claim if @boxes() returns own {
    every index in 0..captions.size {
      every to_stay: Bool { @is_answered(own, captions, gap, result, index, to_stay) }
    }
  }

  placer.place_all(self, captions, gap)
}

// What keeps each side of a room from moving outward. This looks at every obstacle.
pub fn Scene.stops(self, room: Rect) -> Stops {
  claim terminates
  claim never panics
  claim every side: Side { result.on(side) == @stop(room, side) }

  Stops {
    left: @stop(room, :left),
    top: @stop(room, :top),
    right: @stop(room, :right),
    bottom: @stop(room, :bottom),
  }
}

internal fn Scene.stop(self, room: Rect, side: Side) -> Stop {
  claim (result is :frame) == (room.edge(side) == @frame.edge(side))
  claim if result is :obstacles(indexes) {
    every i in 1..indexes.size { indexes[i - 1] < indexes[i] }
  }

  claim if result is :obstacles(indexes) {
    (every index in indexes { index < @obstacles.size }) and every index, obstacle in @obstacles {
      indexes.has(index) == any box in obstacle.cover(@frame, @grain()) { box.stops(room, side) }
    }
  }

  if room.edge(side) == @frame.edge(side) { return :frame }

  var stopping = List<Size>()
  for index, obstacle in @obstacles {
    boxes = obstacle.cover(@frame, @grain())
    if boxes.any(box => box.stops(room, side)) { stopping.push(index) }
  }

  :obstacles(stopping)
}

// The boxes that stand in for the obstacles: a box itself, a point as a box with no size, and a
// segment's chain.
pub fn Scene.boxes(self) -> List<Rect> {
  claim terminates
  claim never panics
  claim every box: Rect {
    result.has(box) == any obstacle in @obstacles { obstacle.cover(@frame, @grain()).has(box) }
  }

  @obstacles.flat_map(obstacle => obstacle.cover(@frame, @grain()))
}

internal fn Obstacle.cover(self, frame: Rect, grain: Grain) -> List<Rect> {
  claim if self is :point(point) { result == [Rect(point.x, point.y, point.x, point.y)] }
  claim if self is :box(box) { result == [box] }
  claim every spot: Spot {
    if @has(spot) and frame.surrounds(spot) {
      any box in result { box.has(spot) }
    }
  }

  claim every box in result {
    every rect: Rect {
      if rect.has_area() and box.intrudes_on(rect) { @crowds(rect, grain) }
    }
  }

  claim if self is :segment(_, _) {
    every box in result { box.width() <= grain.across or box.height() <= grain.down }
  }

  claim chain.is_short(result, frame.width(), grain.across)
    or chain.is_short(result, frame.height(), grain.down)

  // What's out of the frame costs at most one box.
  claim result.size <= 1 or every box in result { box.intrudes_on(frame) }

  // A point or a box is its own stand-in, so where that intrudes, a spot of it does.
  prove every box: Rect, rect: Rect {
    if rect.has_area() and box.intrudes_on(rect) and @has(box.spot_in(rect)) {
      @crowds(rect, grain)
    }
  }

  match self {
    :point(point) => [Rect.between(point, point)]
    :box(box) => [box]
    :segment(a, b) => chain.cover(a, b, frame, grain)
  }
}
