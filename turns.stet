// Captions that are placed together take turns. This says in what order, and what one gets at its
// turn.

import ./geometry { Point, Rect, max_coordinate }
import ./goal { Goal, Label }
import ./nearby

// A size or a distance that's asked for. It may be far more than any frame has.
pub type Length = Int where it >= 0

pub data Caption {
  anchor: Point,
  width: Length,
  height: Length,
  priority: Int = 0,
  reach: Length? = none,  // With none, any distance from the anchor will do.
}

pub fn Caption.new(
  anchor: Point,
  width: Length,
  height: Length,
  priority: Int = 0,
  reach: Length? = none,
) -> Caption {
  Caption { anchor, width, height, priority, reach }
}

// The captions' positions in their list, in the order of their turns.
pub fn turn_order(captions: [Caption]) -> List<Size> {
  var order = List.filled_by(captions.size, index => Size(index))
  order.sort_with((a, b) => goes_before(captions, a, b))
  order
}

// Whether the caption at `index` has its turn before the one at `other`.
pub fn goes_before(captions: [Caption], index: Size, other: Size) -> Bool {
  require index < captions.size, other < captions.size

  (a, b) = (captions[index], captions[other])
  if a.priority != b.priority { return a.priority > b.priority }
  if a.width != b.width { return a.width > b.width }
  if a.height != b.height { return a.height > b.height }
  if a.anchor != b.anchor { return (a.anchor.y, a.anchor.x) < (b.anchor.y, b.anchor.x) }
  if a.reach == b.reach { return index < other }
  reach = a.reach else return false
  other_reach = b.reach else return true
  reach < other_reach
}

// The caption's room among these boxes, and its own box there without the padding, or none if it's
// left out.
pub fn take_turn(caption: Caption, gap: Length, frame: Rect, boxes: [Rect]) -> (Rect, Rect)? {
  // No frame is larger than this, and ruling the rest out keeps the padded size from overflowing.
  if max(max(caption.width, caption.height), gap) > 2 * max_coordinate { return none }

  (width, height) = (caption.width + 2 * gap, caption.height + 2 * gap)
  label = Label { anchor: caption.anchor, width, height }
  room = try nearby.best_room(label, caption.reach, frame, boxes)
  padded = Goal.near(label).box_in(room)
  (room, Rect(padded.left + gap, padded.top + gap, padded.right - gap, padded.bottom - gap))
}
