// The package's promises that compare calls, or that say what a room is in other words. This file
// is only here for its proofs, and the package's users can't import it.
//
// Each `pub proof fn` is a promise: its `claim` holds wherever its `require` lines do, and the
// lines after those are only its proof. Each `spec fn` is a term that the promises use, as are
// those in caption_terms.stet and proofs/emptyrect.stet. The lemmas are in proofs/proved/.

import ./emptyrect {
  Caption, Grain, Length, Obstacle, PlacedCaption, Placement, Point, Proportion, Rect, Scene, Side,
  Spot, answers_before, boxes_of, has_gone_before, has_stayed, outcome_of,
}
import ./geometry { Dimensions, grown_to_a_room, is_empty, is_room, max_coordinate, rests }
import ./goal { Goal, Label, Shape, comes_as_near, holds_as_much, squared_shift, wins_tie }
import ./request { is_in_reach }
import ./sweep { is_in_order }
import ./turns { is_earlier, is_outcome, is_turn_order, with_padding }

part proofs/proved/again, proofs/proved/labeling, proofs/proved/reordering, proofs/proved/scenes

// Rooms, in terms of the boxes that stand in for the obstacles.

pub proof fn no_room_is_listed_twice(scene: Scene, i: Size, j: Size) {
  claim if i < j < scene.rooms().size { scene.rooms()[i] != scene.rooms()[j] }
}

// Resting on every side is the same as being maximal: no other empty rectangle contains a room,
// and an empty rectangle that isn't a room can grow.
pub proof fn rooms_are_maximal(rect: Rect, frame: Rect, boxes: [Rect]) {
  require is_empty(rect, frame, boxes)

  claim is_room(rect, frame, boxes) == every other: Rect {
    if is_empty(other, frame, boxes) and other.contains(rect) { other == rect }
  }

  if not rests(rect, :left, frame, boxes) {
    prove is_empty(Rect { ..rect, left: rect.left - 1 }, frame, boxes)
  }

  if not rests(rect, :top, frame, boxes) {
    prove is_empty(Rect { ..rect, top: rect.top - 1 }, frame, boxes)
  }

  if not rests(rect, :right, frame, boxes) {
    prove is_empty(Rect { ..rect, right: rect.right + 1 }, frame, boxes)
  }

  if not rests(rect, :bottom, frame, boxes) {
    prove is_empty(Rect { ..rect, bottom: rect.bottom + 1 }, frame, boxes)
  }
}

// Each side of a room names something: the frame, or at least one obstacle.
pub proof fn every_side_is_stopped(scene: Scene, room: Rect, side: Side) {
  claim if scene.rooms().has(room) and scene.stops(room).on(side) is :obstacles(indexes) {
    indexes.size > 0
  }
}

// Rooms and picks, in terms of the points, boxes and segments themselves.

// Whether a rectangle has some area, lies in the frame, and has no obstacle in its interior.
spec fn is_clear(rect: Rect, scene: Scene) -> Bool {
  rect.has_area()
    and scene.frame.contains(rect)
    and every obstacle in scene.obstacles { not obstacle.enters(rect) }
}

// The same, and it keeps one less than the scene's grain away from each segment.
spec fn is_well_clear(rect: Rect, scene: Scene) -> Bool {
  rect.has_area()
    and scene.frame.contains(rect)
    and every obstacle in scene.obstacles { not obstacle.crowds(rect, scene.grain()) }
}

// Whether the stand-ins lose nothing.
spec fn is_exact(scene: Scene) -> Bool {
  scene.grain() == Grain { across: 1, down: 1 }
    or every obstacle in scene.obstacles { obstacle is not :segment(_, _) }
}

// No part of any obstacle is in a room's interior, even between the grid's points.
pub proof fn rooms_cover_nothing(scene: Scene, room: Rect, spot: Spot) {
  claim if scene.rooms().has(room) and room.surrounds(spot) {
    scene.frame.surrounds(spot) and every obstacle in scene.obstacles { not obstacle.has(spot) }
  }

  prove every box: Rect {
    if box.has(spot) and room.surrounds(spot) { box.intrudes_on(room) }
  }

  prove if scene.frame.contains(room) and room.surrounds(spot) { scene.frame.surrounds(spot) }
}

// No part of any obstacle is in the room that's picked, which the pick's box is inside.
pub proof fn picks_cover_nothing(scene: Scene, shape: Shape, label: Label) {
  claim if scene.largest() returns some(found) { is_clear(found.room, scene) }
  claim if scene.largest_shaped(shape.width, shape.height) returns some(found) {
    is_clear(found.room, scene)
  }

  claim if scene.nearest(label.anchor, label.size.width, label.size.height) returns some(found) {
    is_clear(found.room, scene)
  }

  if scene.boxes() returns boxes {
    prove every rect: Rect {
      if is_empty(rect, scene.frame, boxes) { is_clear(rect, scene) }
    } by {
      stand_ins_are_faithful(scene, rect)
    }
  }
}

// At a thickness of 1, or with no segments, the list is just the maximal rectangles that are clear.
pub proof fn exact_rooms_are_the_maximal_rectangles(scene: Scene, rect: Rect) {
  require is_exact(scene)

  claim if scene.rooms() returns rooms {
    rooms.has(rect)
      == (is_clear(rect, scene) and every other: Rect {
        if is_clear(other, scene) and other.contains(rect) { other == rect }
      })
  }

  if scene.rooms() returns _ and scene.boxes() returns boxes {
    prove every other: Rect {
      is_clear(other, scene) == is_empty(other, scene.frame, boxes)
    } by {
      stand_ins_are_faithful(scene, other)
    }

    if is_clear(rect, scene) { rooms_are_maximal(rect, scene.frame, boxes) }
  }
}

// What's less than one unit from a side, on either hand.
spec fn strip_along(room: Rect, side: Side) -> Rect {
  require -max_coordinate < room.edge(side) < max_coordinate

  match side {
    :left => Rect { ..room, left: room.left - 1, right: room.left + 1 }
    :top => Rect { ..room, top: room.top - 1, bottom: room.top + 1 }
    :right => Rect { ..room, left: room.right - 1, right: room.right + 1 }
    :bottom => Rect { ..room, top: room.bottom - 1, bottom: room.bottom + 1 }
  }
}

// A side names each obstacle that it would run into if it moved out by 1. Any other that it names
// is a segment that passes less than the thickness from that side.
pub proof fn stops_are_at_their_side(scene: Scene, room: Rect, side: Side, index: Size) {
  require index < scene.obstacles.size

  claim if scene.rooms() returns rooms
      and rooms.has(room)
      and scene.stops(room) returns stops
      and stops.on(side) is :obstacles(indexes) {
    spec obstacle = scene.obstacles[index]
    spec strip = strip_along(room, side)
    (if obstacle.enters(strip) { indexes.has(index) })
      and (if indexes.has(index) { obstacle.crowds(strip, scene.grain()) })
  }

  if scene.rooms() returns rooms and rooms.has(room) and room.edge(side) != scene.frame.edge(side) {
    strip = strip_along(room, side)
    prove strip.has_area() and scene.frame.contains(strip)

    prove every spot: Spot, box: Rect {
      if box.has(spot) and strip.surrounds(spot) { box.intrudes_on(strip) }
    }

    prove every spot: Spot {
      if strip.surrounds(spot) { scene.frame.surrounds(spot) }
    }
  }
}

// Each side of a room is on the frame, or on a point or a box, or is less than the thickness from a
// segment.
pub proof fn every_side_rests_on_something(scene: Scene, room: Rect, side: Side) {
  claim if scene.rooms() returns rooms
      and rooms.has(room)
      and room.edge(side) != scene.frame.edge(side) {
    any obstacle in scene.obstacles { obstacle.crowds(strip_along(room, side), scene.grain()) }
  }

  // The box that stops the side intrudes on the strip, so its obstacle crowds the strip.
  if scene.rooms() returns rooms and rooms.has(room) and room.edge(side) != scene.frame.edge(side) {
    strip = strip_along(room, side)
    prove any box in scene.boxes() { box.intrudes_on(strip) }
    stand_ins_are_faithful(scene, strip)
  }
}

// No free space is missed. With the claims below, a pick is the best of all the rectangles that are
// well clear, and not only of the rooms.
pub proof fn free_space_is_in_a_room(scene: Scene, rect: Rect) {
  require is_well_clear(rect, scene)

  claim if scene.rooms() returns rooms {
    any room in rooms { room.contains(rect) }
  }

  if scene.rooms() returns rooms and scene.boxes() returns boxes {
    prove rooms.has(grown_to_a_room(rect, scene.frame, boxes))
  }
}

pub proof fn nothing_beats_the_largest(scene: Scene, rect: Rect) {
  require is_well_clear(rect, scene)

  claim if scene.largest() returns pick { pick is some(found) and rect.area() <= found.room.area() }

  if scene.largest() returns _ and scene.boxes() returns boxes {
    prove rect.area() <= grown_to_a_room(rect, scene.frame, boxes).area()
  }
}

pub proof fn nothing_beats_the_shaped(
  scene: Scene,
  rect: Rect,
  width: Proportion,
  height: Proportion,
) {
  require is_well_clear(rect, scene)

  claim if scene.largest_shaped(width, height) returns pick {
    pick is some(found) and holds_as_much(found.room, rect, width, height)
  }

  if scene.largest_shaped(width, height) returns _ and scene.boxes() returns boxes {
    prove holds_as_much(grown_to_a_room(rect, scene.frame, boxes), rect, width, height)
  }
}

pub proof fn nothing_beats_the_nearest(
  scene: Scene,
  rect: Rect,
  anchor: Point,
  width: Size,
  height: Size,
) {
  require is_well_clear(rect, scene), rect.width() >= width, rect.height() >= height

  claim if scene.nearest(anchor, width, height) returns pick {
    pick is some(found) and comes_as_near(found.box, rect, anchor)
  }

  stand_ins_are_faithful(scene, rect)
  if scene.nearest(anchor, width, height) returns _ and scene.boxes() returns boxes {
    room = grown_to_a_room(rect, scene.frame, boxes)
    prove room.width() >= width and room.height() >= height
  }
}

// No place for the box that's well clear is nearer than the one that's picked, or is as near with a
// smaller shift.
pub proof fn no_place_is_better_centered(scene: Scene, place: Rect, anchor: Point) {
  require is_well_clear(place, scene)

  claim if scene.nearest(anchor, place.width(), place.height()) returns pick {
    pick is some(found)
      and comes_as_near(found.box, place, anchor)
      and if comes_as_near(place, found.box, anchor) {
        squared_shift(found.box, anchor) <= squared_shift(place, anchor)
      }
  }

  stand_ins_are_faithful(scene, place)
  nothing_beats_the_nearest(scene, place, anchor, place.width(), place.height())
  if scene.nearest(anchor, place.width(), place.height()) returns some(found)
      and scene.boxes() returns boxes {
    // A room around the place is at least as near as the place is.
    room = grown_to_a_room(place, scene.frame, boxes)
    prove room.width() >= place.width() and room.height() >= place.height()
    prove if comes_as_near(place, found.box, anchor) { comes_as_near(room, found.room, anchor) }
  }
}

// A box is never pushed aside from a centered place that's well clear. This says what centered
// means without using shifts: the middle is on the anchor, or half a unit to the right or below.
pub proof fn a_free_centered_place_is_picked(scene: Scene, place: Rect, anchor: Point) {
  require is_well_clear(place, scene)
  require 0 <= place.left + place.right - 2 * anchor.x <= 1
  require 0 <= place.top + place.bottom - 2 * anchor.y <= 1

  claim if scene.nearest(anchor, place.width(), place.height()) returns pick {
    pick is some(found) and found.box == place
  }

  no_place_is_better_centered(scene, place, anchor)
  prove place.closest_to(anchor) == anchor and squared_shift(place, anchor) == 0
  if scene.nearest(anchor, place.width(), place.height()) returns some(found) {
    prove comes_as_near(place, found.box, anchor)
    unshifted_is_centered(found.box, anchor)
  }
}

// The default thickness.

// The default thickness loses nothing on a screen, and keeps a chain short in a frame of any size.
pub proof fn the_default_is_exact_or_short(frame: Rect, obstacles: List<Obstacle>) {
  spec scene = Scene(frame, obstacles)

  claim if frame.width() <= 4096 and frame.height() <= 4096 { is_exact(scene) }
  claim if obstacles.size == 1 and scene.boxes() returns boxes { boxes.size <= 4096 }
}

// Whether a spot is nearer to a rectangle than a 4096th of the frame's width across, and a 4096th
// of its height down, or is in its interior.
spec fn is_close(spot: Spot, rect: Rect, frame: Rect) -> Bool {
  (across, down) = (frame.width() / 4096, frame.height() / 4096)
  (rect.left - across) * spot.scale < spot.x < (rect.right + across) * spot.scale
    and (rect.top - down) * spot.scale < spot.y < (rect.bottom + down) * spot.scale
}

// Whatever the frame's proportions, the default only loses space that's a tiny part of its width
// and of its height from an obstacle.
pub proof fn the_default_loses_little(frame: Rect, obstacles: List<Obstacle>, rect: Rect) {
  require rect.has_area(), frame.contains(rect)
  require every obstacle in obstacles {
    every spot: Spot { not (obstacle.has(spot) and is_close(spot, rect, frame)) }
  }

  claim if Scene(frame, obstacles).rooms() returns rooms {
    any room in rooms { room.contains(rect) }
  }

  free_space_is_in_a_room(Scene(frame, obstacles), rect)
}

// The order of the obstacles.

// Whether two scenes differ at most in the order of their obstacles, in how often one is repeated,
// and in which end of a segment comes first.
spec fn is_reordering(a: Scene, b: Scene) -> Bool { a.is_part_of(b) and b.is_part_of(a) }

pub proof fn a_shuffle_is_a_reordering(a: Scene, b: Scene) {
  require a.frame == b.frame, a.thickness == b.thickness, is_permutation(a.obstacles, b.obstacles)

  claim is_reordering(a, b)
}

spec fn is_same_place(a: Placement?, b: Placement?) -> Bool {
  a?.room == b?.room and a?.box == b?.box
}

pub proof fn order_never_changes_the_list(a: Scene, b: Scene) {
  require is_reordering(a, b)

  claim if a.rooms() returns x and b.rooms() returns y { x == y }

  has_same_rooms(a, b)
  if a.rooms() returns x and b.rooms() returns y { has_one_order(x, y) }
}

pub proof fn order_never_changes_the_largest(a: Scene, b: Scene) {
  require is_reordering(a, b)

  claim if a.largest() returns x and b.largest() returns y { is_same_place(x, y) }

  has_same_rooms(a, b)
  if a.largest() returns some(x) and b.largest() returns some(y) {
    Goal.largest.has_one_best(x.room, y.room, a.frame, a.boxes())
  }
}

pub proof fn order_never_changes_the_shaped(
  a: Scene,
  b: Scene,
  width: Proportion,
  height: Proportion,
) {
  require is_reordering(a, b)

  claim if a.largest_shaped(width, height) returns x and b.largest_shaped(width, height) returns y {
    is_same_place(x, y)
  }

  has_same_rooms(a, b)
  if a.largest_shaped(width, height) returns some(x)
      and b.largest_shaped(width, height) returns some(y) {
    // Each is the best of the same rooms, and there's only one best.
    Goal.shaped(Shape { width, height }).has_one_best(x.room, y.room, a.frame, a.boxes())
  }
}

pub proof fn order_never_changes_the_nearest(
  a: Scene,
  b: Scene,
  anchor: Point,
  width: Size,
  height: Size,
) {
  require is_reordering(a, b)

  claim if a.nearest(anchor, width, height) returns x
      and b.nearest(anchor, width, height) returns y {
    is_same_place(x, y)
  }

  has_same_rooms(a, b)
  if a.nearest(anchor, width, height) returns some(x)
      and b.nearest(anchor, width, height) returns some(y) {
    Goal.near(Label { anchor, size: Dimensions(width, height) })
      .has_one_best(x.room, y.room, a.frame, a.boxes())
  }
}

// Captions.

// Whether the caption at `other` had its turn before the one at `index`.
spec fn went_before(
  captions: [Caption],
  answers: [PlacedCaption?],
  other: Int,
  index: Int,
) -> Bool {
  has_gone_before(captions, answers, other, index, has_stayed(captions, answers, index))
}

// A caption has the size that was asked for. Its padded box is in its room, in the frame and within
// reach, and has no part of any obstacle in its interior.
pub proof fn captions_cover_nothing(scene: Scene, captions: [Caption], gap: Length, index: Size) {
  require index < captions.size

  spec caption = captions[index]
  claim if scene.place_captions(captions, gap) returns answers and answers[index] is some(placed) {
    (placed.box.width(), placed.box.height()) == (caption.width, caption.height)
      and with_padding(placed.box, gap) is some(padded)
      and placed.room.contains(padded)
      and scene.frame.contains(padded)
      and is_in_reach(padded, caption.anchor, caption.reach)
      and every obstacle in scene.obstacles { not obstacle.enters(padded) }
  }

  if scene.place_captions(captions, gap) returns answers
      and scene.boxes() returns own
      and answers[index] is some(placed)
      and with_padding(placed.box, gap) is some(padded)
      and turns.turn_order(captions) returns order {
    Labeling { scene, own, captions, order, answers }.is_in_its_room(index, gap)
    stand_ins_are_faithful(scene, placed.room)
    prove every spot: Spot {
      if padded.surrounds(spot) { placed.room.surrounds(spot) }
    }
  }
}

// Any two captions are at least the gap apart, across or down, whichever was placed first. So
// neither's box is in the interior of the other's padded box.
pub proof fn captions_keep_apart(scene: Scene, captions: [Caption], gap: Length, i: Size, j: Size) {
  require i < captions.size, j < captions.size, i != j

  claim if scene.place_captions(captions, gap) returns answers
      and answers[i]?.box is some(a)
      and answers[j]?.box is some(b) {
    a.right + gap <= b.left
      or b.right + gap <= a.left
      or a.bottom + gap <= b.top
      or b.bottom + gap <= a.top
  }

  if scene.place_captions(captions, gap) returns answers
      and scene.boxes() returns own
      and turns.turn_order(captions) returns order {
    call = Labeling { scene, own, captions, order, answers }

    // Whichever went second has the other out of its room.
    prove went_before(captions, answers, i, j) or went_before(captions, answers, j, i)
    call.is_in_its_room(i, gap)
    call.is_in_its_room(j, gap)
  }
}

// A caption is left out only if each well clear place for its padded box that's within reach had
// been taken by a caption with an earlier turn.
pub proof fn no_caption_is_left_out_for_nothing(
  scene: Scene,
  captions: [Caption],
  gap: Length,
  index: Size,
  place: Rect,
) {
  require index < captions.size, is_well_clear(place, scene)

  spec caption = captions[index]

  require place.width() >= caption.width + 2 * gap, place.height() >= caption.height + 2 * gap
  require is_in_reach(place, caption.anchor, caption.reach)

  claim if scene.place_captions(captions, gap) returns answers and answers[index] is none {
    any other in 0..captions.size {
      went_before(captions, answers, other, index)
        and answers[other] is some(placed)
        and placed.box.intrudes_on(place)
    }
  }

  stand_ins_are_faithful(scene, place)
  if scene.place_captions(captions, gap) returns answers
      and scene.boxes() returns own
      and answers[index] is none {
    prove scene.is_answered(own, captions, gap, answers, index, false)

    // The place wasn't empty at that turn, and none of the scene's own boxes is in it.
    earlier = boxes_of(answers_before(captions, answers, index, false))
    prove not is_empty(place, scene.frame, own + earlier)
  }
}

// A caption that doesn't stay gets just what `nearest` gives for its padded size, in a scene that
// has the earlier captions as obstacles too. It's left out if that's none, or is out of reach.
pub proof fn a_caption_goes_where_nearest_would(
  scene: Scene,
  captions: [Caption],
  gap: Length,
  index: Size,
  at_its_turn: Scene,
  width: Size,
  height: Size,
) {
  require index < captions.size

  spec caption = captions[index]

  require width == caption.width + 2 * gap, height == caption.height + 2 * gap

  claim if scene.place_captions(captions, gap) returns answers
      and not has_stayed(captions, answers, index)
      and at_its_turn.adds_to(scene, boxes_of(answers_before(captions, answers, index, false)))
      and at_its_turn.nearest(caption.anchor, width, height) returns pick {
    if pick is some(found) and is_in_reach(found.box, caption.anchor, caption.reach) {
      answers[index] is some(placed)
        and placed.room == found.room
        and with_padding(placed.box, gap) == found.box
    } else {
      answers[index] is none
    }
  }

  if scene.place_captions(captions, gap) returns answers
      and not has_stayed(captions, answers, index)
      and at_its_turn.adds_to(scene, boxes_of(answers_before(captions, answers, index, false)))
      and at_its_turn.nearest(caption.anchor, width, height) returns _
      and scene.boxes() returns own
      and at_its_turn.boxes() returns all {
    earlier = boxes_of(answers_before(captions, answers, index, false))
    at_its_turn.has_the_added_boxes(scene, earlier)
    turns.same_boxes_same_outcome(
      outcome_of(answers[index]),
      caption,
      false,
      gap,
      scene.frame,
      own + earlier,
      all,
    )
    wanted = Goal.near(Label { anchor: caption.anchor, size: Dimensions(width, height) })
    if answers[index] is some(placed) { prove wanted.is_best(placed.room, scene.frame, all) }
  }
}

// Last boxes change the turns of twins alone, and not of twins that give none.
pub proof fn only_twins_change_turns(
  captions: [Caption],
  answers: [PlacedCaption?],
  i: Size,
  j: Size,
) {
  require i < captions.size, j < captions.size

  spec (a, b) = (captions[i], captions[j])
  claim if a.rank() != b.rank() {
    went_before(captions, answers, i, j) == (a.rank() < b.rank())
  }

  claim if a == b and a.last_box is none { went_before(captions, answers, i, j) == (i < j) }
}

// A caption gets its last box again if that's the right size, and its padded box is within reach
// and in a well clear place that no earlier caption has taken.
pub proof fn no_caption_moves_for_nothing(
  scene: Scene,
  captions: [Caption],
  gap: Length,
  index: Size,
  last: Rect,
  padded: Rect,
  place: Rect,
) {
  require index < captions.size

  spec caption = captions[index]

  require caption.last_box == last, last.width() == caption.width, last.height() == caption.height
  require with_padding(last, gap) == padded, is_in_reach(padded, caption.anchor, caption.reach)
  require is_well_clear(place, scene), place.contains(padded)

  claim if scene.place_captions(captions, gap) returns answers and answers[index]?.box != last {
    any other in 0..captions.size {
      has_gone_before(captions, answers, other, index, true)
        and answers[other] is some(placed)
        and placed.box.intrudes_on(place)
    }
  }

  stand_ins_are_faithful(scene, place)
  if scene.place_captions(captions, gap) returns answers
      and scene.boxes() returns own
      and answers[index]?.box != last {
    prove scene.is_answered(own, captions, gap, answers, index, true)

    // The place wasn't empty at that turn, and none of the scene's own boxes is in it.
    earlier = boxes_of(answers_before(captions, answers, index, true))
    prove not is_empty(place, scene.frame, own + earlier)
  }
}

// In a scene that has the earlier captions as obstacles too, a caption that stays has the largest
// room that holds its padded box, with ties broken as for `largest`.
pub proof fn a_caption_stays_in_the_largest_room(
  scene: Scene,
  captions: [Caption],
  gap: Length,
  index: Size,
  at_its_turn: Scene,
) {
  require index < captions.size

  claim if scene.place_captions(captions, gap) returns answers
      and answers[index] is some(placed)
      and captions[index].last_box == placed.box
      and at_its_turn.adds_to(scene, boxes_of(answers_before(captions, answers, index, true)))
      and at_its_turn.rooms() returns rooms {
    with_padding(placed.box, gap) is some(padded)
      and rooms.has(placed.room)
      and placed.room.contains(padded)
      and every other in rooms {
        if other.contains(padded) { wins_tie(placed.room, other) }
      }
  }

  if scene.place_captions(captions, gap) returns answers
      and has_stayed(captions, answers, index)
      and at_its_turn.adds_to(scene, boxes_of(answers_before(captions, answers, index, true)))
      and scene.boxes() returns own
      and at_its_turn.boxes() returns all {
    earlier = boxes_of(answers_before(captions, answers, index, true))
    at_its_turn.has_the_added_boxes(scene, earlier)
    prove scene.is_answered(own, captions, gap, answers, index, true)
    outcome = outcome_of(answers[index])
    turns.same_boxes_same_outcome(
      outcome,
      captions[index],
      true,
      gap,
      scene.frame,
      own + earlier,
      all,
    )
  }
}

// However the obstacles and the captions are reordered, each place in `turn_order` has a caption
// that's just the same, and it gets the same room and box. Each caption has exactly one place
// there.
pub proof fn order_never_changes_a_caption(
  a: Scene,
  b: Scene,
  a_captions: [Caption],
  b_captions: [Caption],
  gap: Length,
  turn: Size,
) {
  require is_reordering(a, b), is_permutation(a_captions, b_captions), turn < a_captions.size

  claim if a.place_captions(a_captions, gap) returns x
      and b.place_captions(b_captions, gap) returns y
      and turns.turn_order(a_captions) returns a_order
      and turns.turn_order(b_captions) returns b_order {
    spec (i, j) = (a_order[turn], b_order[turn])
    a_captions[i] == b_captions[j] and outcome_of(x[i]) == outcome_of(y[j])
  }

  // Both calls start with the same boxes, and then agree one turn at a time.
  a.shares_its_boxes(b)
  b.shares_its_boxes(a)
  if a.place_captions(a_captions, gap) returns x
      and b.place_captions(b_captions, gap) returns y
      and a.boxes() returns a_boxes
      and b.boxes() returns b_boxes
      and turns.turn_order(a_captions) returns a_order
      and turns.turn_order(b_captions) returns b_order {
    turns.a_shuffle_keeps_the_turns(a_captions, b_captions, a_order, b_order)
    first = Labeling { scene: a, own: a_boxes, captions: a_captions, order: a_order, answers: x }
    second = Labeling { scene: b, own: b_boxes, captions: b_captions, order: b_order, answers: y }
    stays_agree(first, second, gap, a_order.size)
    fresh_places_agree(first, second, gap, turn + 1)
  }
}

// Whether `again` is the same captions, where each that was placed gives the box that it got. One
// that was left out gives its old last box, or none.
spec fn is_asked_again(again: [Caption], captions: [Caption], answers: [PlacedCaption?]) -> Bool {
  again.size == captions.size and answers.size == captions.size and every i in 0..captions.size {
    again[i] == Caption { ..captions[i], last_box: answers[i]?.box }
      or (answers[i] is none and again[i] == captions[i])
  }
}

// Asking again with the boxes that were just given changes none, and leaves out the same captions.
pub proof fn asking_again_changes_no_box(
  scene: Scene,
  captions: [Caption],
  again: [Caption],
  gap: Length,
  index: Size,
) {
  require index < captions.size

  claim if scene.place_captions(captions, gap) returns x
      and is_asked_again(again, captions, x)
      and scene.place_captions(again, gap) returns y {
    y[index]?.box == x[index]?.box
  }

  if scene.place_captions(captions, gap) returns x
      and is_asked_again(again, captions, x)
      and scene.place_captions(again, gap) returns y
      and scene.boxes() returns own
      and turns.turn_order(captions) returns x_order
      and turns.turn_order(again) returns y_order {
    first = Labeling { scene, own, captions, order: x_order, answers: x }
    second = Labeling { scene, own, captions: again, order: y_order, answers: y }
    just_the_placed_stay(first, second, gap, again.size)
    prove every other in 0..again.size { stays_if_placed(first, second, other) } by {
      prove y_order.has(other)
    }

    has_the_same_box(first, second, gap, index)
  }
}
