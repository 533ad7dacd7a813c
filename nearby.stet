// Finds a caption's best room by sweeping only the boxes that are near where it belongs.
//
// Leaving boxes out only makes rooms larger, and a larger room serves a goal better. So if none of
// the boxes that were left out intrudes on the room that's found, it's the best among them all.

import ./geometry { Point, Rect, grown_to_a_room, is_empty, is_room, squared_distance }
import ./goal { Goal, Label }

// How many boxes the first sweep has, and how many times more each later one has at least. These
// only affect the speed.
const first_count = 32
const growth = 4

// Sweeps more and more of the boxes, starting with the nearest to `anchor`. Returns the best room,
// unless it's out of reach, and how many boxes the last sweep had.
pub fn search(
  wanted: Goal,
  anchor: Point,
  reach: Int?,
  frame: Rect,
  boxes: [Rect],
) -> (Rect?, Size) {
  // Only if nearness comes first does a best room that's out of reach rule out the others.
  proved require reach is none or (wanted is :near(label) and label.anchor == anchor)

  claim terminates
  claim is_answer(result.0, wanted, anchor, reach, frame, boxes)

  var nearest_first = copy boxes, count = min(first_count, boxes.size)
  nearest_first.sort_by_int(box => squared_distance(box.closest_to(anchor), anchor))
  loop {
    decreases boxes.size - count

    found = wanted.best_room(frame, copy nearest_first[..count])
    proof a_few_can_settle_it(found, wanted, anchor, reach, frame, nearest_first[..count], boxes)
    room = found else return (none, count)
    if not is_within(reach, room, anchor) { return (none, count) }
    intruder =
      nearest_first[count..].find_where(box => box.intrudes_on(room)) else return (room, count)

    // Skipping to the end keeps all the partial sweeps together to about a third of a full one.
    count = max(growth * count, count + intruder + 1)
    if count > boxes.size / growth { count = boxes.size }
  }
}

pub fn is_within(reach: Int?, rect: Rect, anchor: Point) -> Bool {
  claim result == is_in_reach(rect, anchor, reach)

  limit = reach else return true
  squared_distance(rect.closest_to(anchor), anchor) <= i128(limit) * limit
}

// Whether some point of a rectangle is no further from the anchor than the reach, if there is one.
pub spec fn is_in_reach(rect: Rect, anchor: Point, reach: Int?) -> Bool {
  limit = reach else return true
  any point: Point {
    rect.has_point(point) and squared_distance(point, anchor) <= limit * limit
  }
}

// Whether this is the best room and is within reach, or is none because no room is.
pub spec fn is_answer(
  found: Rect?,
  wanted: Goal,
  anchor: Point,
  reach: Int?,
  frame: Rect,
  boxes: [Rect],
) -> Bool {
  room = found else return has_no_place(wanted, anchor, reach, frame, boxes)
  wanted.is_best(room, frame, boxes) and is_in_reach(room, anchor, reach)
}

// Whether each empty rectangle that serves the goal is out of reach.
pub spec fn has_no_place(
  wanted: Goal,
  anchor: Point,
  reach: Int?,
  frame: Rect,
  boxes: [Rect],
) -> Bool {
  every rect: Rect {
    if is_empty(rect, frame, boxes) and wanted.score(rect) is not none {
      not is_in_reach(rect, anchor, reach)
    }
  }
}

// A rectangle is within reach and beats a rival if one that's inside it does.
pub proof fn more_space_is_no_worse(
  inner: Rect,
  outer: Rect,
  rival: Rect?,
  wanted: Goal,
  anchor: Point,
  reach: Int?,
) {
  require inner.has_area(), outer.contains(inner)

  claim if is_in_reach(inner, anchor, reach) { is_in_reach(outer, anchor, reach) }
  claim if wanted.prefers(inner, rival) { wanted.prefers(outer, rival) }

  if wanted.score(inner) is not none { wanted.prefers_more_space(inner, outer) }
}

// What a sweep of a few of the boxes shows about them all.
proof fn a_few_can_settle_it(
  found: Rect?,
  wanted: Goal,
  anchor: Point,
  reach: Int?,
  frame: Rect,
  few: [Rect],
  all: [Rect],
) {
  require reach is none or (wanted is :near(label) and label.anchor == anchor)
  require every box in few { all.has(box) }
  require if found is some(room) {
    wanted.is_best(room, frame, few)
  } else {
    every room: Rect {
      if is_room(room, frame, few) { wanted.score(room) is none }
    }
  }

  claim if found is some(room) and is_in_reach(room, anchor, reach) {
    if is_empty(room, frame, all) { wanted.is_best(room, frame, all) }
  } else {
    has_no_place(wanted, anchor, reach, frame, all)
  }

  if found is some(room) and is_empty(room, frame, all) { wanted.stays_best(room, frame, few, all) }
  prove every rect: Rect {
    if is_empty(rect, frame, all)
        and wanted.score(rect) is not none
        and is_in_reach(rect, anchor, reach) {
      found is some(room) and is_in_reach(room, anchor, reach)
    }
  } by {
    grown = grown_to_a_room(rect, frame, few)
    prove is_within(reach, grown, anchor)
    prove found is some(room) and is_within(reach, room, anchor)
  }
}
