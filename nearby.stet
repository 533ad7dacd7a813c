// Finds a caption's best room by sweeping only the boxes that are near where it belongs.
//
// Leaving boxes out only makes rooms larger, and a larger room serves a goal better. So if none of
// the boxes that were left out intrudes on the room that's found, it's the best among them all.

import ./geometry { Point, Rect, grown_to_a_room, is_empty, is_room, squared_distance }
import ./request { Request }

// How many boxes the first sweep has, and how many times more each later one has at least. These
// only affect the speed.
const first_count = 32
const growth = 4

// Sweeps more and more of the boxes, starting with the nearest. Returns the best room, unless it's
// out of reach, and how many boxes the last sweep had.
pub fn search(request: Request, frame: Rect, boxes: [Rect]) -> (Rect?, Size) {
  claim terminates
  claim request.has_answer(result.0, frame, boxes)

  start = starting_point(request)
  var nearest_first = copy boxes, count = min(first_count, boxes.size)
  nearest_first.sort_by_int(box => squared_distance(box.closest_to(start), start))
  loop {
    decreases boxes.size - count

    found = request.goal().best_room(frame, copy nearest_first[..count])
    proof a_few_can_settle_it(request, found, frame, nearest_first[..count], boxes)
    room = found else return (none, count)
    if not request.reaches(room) { return (none, count) }
    intruder =
      nearest_first[count..].find_where(box => box.intrudes_on(room)) else return (room, count)

    // Skipping to the end keeps all the partial sweeps together to about a third of a full one.
    count = max(growth * count, count + intruder + 1)
    if count > boxes.size / growth { count = boxes.size }
  }
}

// Any point would give the same room, but the search ends sooner if the boxes that stop that room
// come first. The room that holds a box is all around it, so that search starts in its middle.
fn starting_point(request: Request) -> Point {
  match request {
    :nearest(label, _) => label.anchor
    :holding(box) => Point((box.left + box.right) / 2, (box.top + box.bottom) / 2)
  }
}

// What a sweep of a few of the boxes shows about them all.
proof fn a_few_can_settle_it(
  request: Request,
  found: Rect?,
  frame: Rect,
  few: [Rect],
  all: [Rect],
) {
  spec wanted = request.goal()

  require every box in few { all.has(box) }
  require if found is some(room) {
    wanted.is_best(room, frame, few)
  } else {
    every room: Rect {
      if is_room(room, frame, few) { wanted.score(room) is none }
    }
  }

  claim if found is some(room) and request.reaches(room) {
    if is_empty(room, frame, all) { wanted.is_best(room, frame, all) }
  } else {
    request.has_no_place(frame, all)
  }

  if found is some(room) and is_empty(room, frame, all) { wanted.stays_best(room, frame, few, all) }
  prove every rect: Rect {
    if is_empty(rect, frame, all) and request.accepts(rect) {
      found is some(room) and request.reaches(room)
    }
  } by {
    prove request.reaches(grown_to_a_room(rect, frame, few))
  }
}
