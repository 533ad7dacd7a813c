// Finds a label's best room by sweeping only the boxes that are near its anchor.
//
// Leaving boxes out only makes rooms larger, and a larger room serves a label better. So if none of
// the boxes that were left out intrudes on the room that's found, it's the best among them all.

import ./geometry { Point, Rect, squared_distance }
import ./goal { Goal, Label }

// How many boxes the first sweep has, and how many times more each later one has at least. These
// only affect the speed.
const first_count = 32
const growth = 4

// The room that `nearest` would pick, or none if there's none or it's out of reach.
pub fn best_room(label: Label, reach: Int?, frame: Rect, boxes: [Rect]) -> Rect? {
  var nearest_first = copy boxes, count = min(first_count, boxes.size)
  nearest_first.sort_by_int(box => squared_distance(box.closest_to(label.anchor), label.anchor))
  loop {
    room = try Goal.near(label).best_room(frame, copy nearest_first[..count])
    if not is_within(reach, room, label.anchor) { return none }
    intruder = nearest_first[count..].find_where(box => box.intrudes_on(room)) else return room

    // Skipping to the end keeps all the partial sweeps together to about a third of a full one.
    count = max(growth * count, count + intruder + 1)
    if count > boxes.size / growth { count = boxes.size }
  }
}

fn is_within(reach: Int?, rect: Rect, anchor: Point) -> Bool {
  limit = reach else return true
  squared_distance(rect.closest_to(anchor), anchor) <= i128(limit) * limit
}
