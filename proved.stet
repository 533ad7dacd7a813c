// The package's promises that compare calls, or that say what a room is in other words. This file
// is only here for its proofs, and the package's users can't import it.

import ./emptyrect { Placement, Point, Proportion, Rect, Scene, Side, Spot }
import ./geometry { is_empty, is_room, rests }

// No part of any obstacle is in a room's interior, even between the grid's points.
pub proof fn rooms_cover_nothing(scene: Scene, room: Rect, spot: Spot) {
  claim if scene.rooms().has(room) and room.surrounds(spot) {
    scene.frame.surrounds(spot) and every obstacle in scene.obstacles { not obstacle.has(spot) }
  }

  prove every box: Rect {
    if box.has(spot) and room.surrounds(spot) { box.intrudes_on(room) }
  }

  prove if scene.frame.contains(room) and room.surrounds(spot) { scene.frame.surrounds(spot) }
}

pub proof fn no_room_is_listed_twice(scene: Scene, i: Size, j: Size) {
  claim if i < j < scene.rooms().size { scene.rooms()[i] != scene.rooms()[j] }
}

// Resting on every side is the same as being maximal: no other empty rectangle contains a room,
// and an empty rectangle that isn't a room can grow.
pub proof fn rooms_are_maximal(rect: Rect, frame: Rect, boxes: [Rect]) {
  require is_empty(rect, frame, boxes)

  claim is_room(rect, frame, boxes) == every other: Rect {
    if is_empty(other, frame, boxes) and other.contains(rect) { other == rect }
  }

  if not rests(rect, :left, frame, boxes) {
    prove is_empty(Rect { ..rect, left: rect.left - 1 }, frame, boxes)
  }

  if not rests(rect, :top, frame, boxes) {
    prove is_empty(Rect { ..rect, top: rect.top - 1 }, frame, boxes)
  }

  if not rests(rect, :right, frame, boxes) {
    prove is_empty(Rect { ..rect, right: rect.right + 1 }, frame, boxes)
  }

  if not rests(rect, :bottom, frame, boxes) {
    prove is_empty(Rect { ..rect, bottom: rect.bottom + 1 }, frame, boxes)
  }
}

// Each side of a room names something: the frame, or at least one obstacle.
pub proof fn every_side_is_stopped(scene: Scene, room: Rect, side: Side) {
  claim if scene.rooms().has(room) and scene.stops(room).on(side) is :obstacles(indexes) {
    indexes.size > 0
  }
}
