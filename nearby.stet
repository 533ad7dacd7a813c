// Finds a label's best room by sweeping only the boxes that are near its anchor.
//
// Leaving boxes out only makes rooms larger, and a larger room serves a label better. So if none of
// the boxes that were left out intrudes on the room that's found, it's the best among them all.

import ./geometry { Point, Rect, grown_to_a_room, is_empty, is_room, squared_distance }
import ./goal { Goal, Label }

// How many boxes the first sweep has, and how many times more each later one has at least. These
// only affect the speed.
const first_count = 32
const growth = 4

// The room that `nearest` would pick, or none if there's none or it's out of reach.
pub fn best_room(label: Label, reach: Int?, frame: Rect, boxes: [Rect]) -> Rect? {
  claim terminates
  claim if result is some(room) {
    Goal.near(label).is_best(room, frame, boxes) and is_in_reach(room, label.anchor, reach)
  } else {
    has_no_place(label, reach, frame, boxes)
  }

  var nearest_first = copy boxes, count = min(first_count, boxes.size)
  nearest_first.sort_by_int(box => squared_distance(box.closest_to(label.anchor), label.anchor))
  loop {
    decreases boxes.size - count

    found = Goal.near(label).best_room(frame, copy nearest_first[..count])
    proof a_few_can_settle_it(found, label, reach, frame, nearest_first[..count], boxes)
    room = try found
    if not is_within(reach, room, label.anchor) { return none }
    intruder = nearest_first[count..].find_where(box => box.intrudes_on(room)) else return room

    // Skipping to the end keeps all the partial sweeps together to about a third of a full one.
    count = max(growth * count, count + intruder + 1)
    if count > boxes.size / growth { count = boxes.size }
  }
}

fn is_within(reach: Int?, rect: Rect, anchor: Point) -> Bool {
  claim result == is_in_reach(rect, anchor, reach)

  limit = reach else return true
  squared_distance(rect.closest_to(anchor), anchor) <= i128(limit) * limit
}

// Whether some point of a rectangle is no further from the anchor than the reach, if there is one.
pub spec fn is_in_reach(rect: Rect, anchor: Point, reach: Int?) -> Bool {
  limit = reach else return true
  any point: Point {
    rect.has_point(point) and squared_distance(point, anchor) <= limit * limit
  }
}

// Whether each empty rectangle that holds the label is out of reach.
pub spec fn has_no_place(label: Label, reach: Int?, frame: Rect, boxes: [Rect]) -> Bool {
  every rect: Rect {
    if is_empty(rect, frame, boxes)
        and rect.width() >= label.width
        and rect.height() >= label.height {
      not is_in_reach(rect, label.anchor, reach)
    }
  }
}

// What a sweep of a few of the boxes shows about them all.
proof fn a_few_can_settle_it(
  found: Rect?,
  label: Label,
  reach: Int?,
  frame: Rect,
  few: [Rect],
  all: [Rect],
) {
  spec wanted = Goal.near(label)

  require every box in few { all.has(box) }
  require if found is some(room) {
    wanted.is_best(room, frame, few)
  } else {
    every room: Rect {
      if is_room(room, frame, few) { wanted.score(room) is none }
    }
  }

  claim if found is some(room) and is_in_reach(room, label.anchor, reach) {
    if is_empty(room, frame, all) { wanted.is_best(room, frame, all) }
  } else {
    has_no_place(label, reach, frame, all)
  }

  if found is some(room) and is_empty(room, frame, all) { label.stays_best(room, frame, few, all) }
  prove every rect: Rect {
    if is_empty(rect, frame, all)
        and wanted.score(rect) is not none
        and is_in_reach(rect, label.anchor, reach) {
      found is some(room) and is_in_reach(room, label.anchor, reach)
    }
  } by {
    grown = grown_to_a_room(rect, frame, few)
    prove is_within(reach, grown, label.anchor)
    prove found is some(room) and is_within(reach, room, label.anchor)
  }
}
