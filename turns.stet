// Captions that are placed together take turns. This says in what order, and what one gets at its
// turn.

import ./geometry { Dimensions, Point, Rect, are_alike_in, is_empty, is_room, max_coordinate }
import ./goal { Goal, Label }
import ./request { is_in_reach, is_within }
import ./space { Space }

// A size or a distance that's asked for. It may be far more than any frame has.
pub type Length = Int where it >= 0

pub data Caption {
  anchor: Point,
  width: Length,
  height: Length,
  priority: Int = 0,
  reach: Length? = none,  // With none, any distance from the anchor will do.
  // Where it was drawn last time, without padding. It stays there if it can.
  last_box: Rect? = none,
}

pub fn Caption.new(
  anchor: Point,
  width: Length,
  height: Length,
  priority: Int = 0,
  reach: Length? = none,
  last_box: Rect? = none,
) -> Caption {
  Caption { anchor, width, height, priority, reach, last_box }
}

// Whether two captions differ at most in their last boxes.
pub fn are_twins(a: Caption, b: Caption) -> Bool {
  claim result == (a.rank() == b.rank())

  Caption { ..a, last_box: b.last_box } == b
}

// The captions' positions in their list, in the order of their turns. Twins are next to each other
// here, and placer.stet lets those that stay go ahead of the rest.
pub fn turn_order(captions: [Caption]) -> List<Size> {
  claim is_turn_order(result, captions)

  var order = List.filled_by(captions.size, index => Size(index))
  prove identical(order, range_list(0, captions.size))
  order.sort_with((a, b) => goes_before(captions, a, b))
  order
}

fn goes_before(captions: [Caption], index: Size, other: Size) -> Bool {
  require index < captions.size, other < captions.size

  claim result == is_earlier(captions, index, other)

  (a, b) = (captions[index], captions[other])
  if a.priority != b.priority { return a.priority > b.priority }
  if a.width != b.width { return a.width > b.width }
  if a.height != b.height { return a.height > b.height }
  if a.anchor != b.anchor { return (a.anchor.y, a.anchor.x) < (b.anchor.y, b.anchor.x) }
  if a.reach != b.reach {
    reach = a.reach else return false
    other_reach = b.reach else return true
    return reach < other_reach
  }

  if a.last_box == b.last_box { return index < other }
  x = a.last_box else return false
  y = b.last_box else return true
  (x.top, x.left, x.right, x.bottom) < (y.top, y.left, y.right, y.bottom)
}

// The space that these captions take their turns in.
pub fn space_for(captions: [Caption], gap: Length, frame: Rect, take boxes: List<Rect>) -> Space {
  claim result.frame == frame and are_alike_in(frame, result.boxes, old boxes)
  claim every caption in captions { is_no_smaller_than(caption, gap, result.least) }

  lookups = captions.size + captions.count(caption => caption.last_box is not none)
  Space(frame, boxes, least_size(captions, gap), lookups)
}

// The least width and the least height of the captions' padded boxes.
fn least_size(captions: [Caption], gap: Length) -> Dimensions {
  claim every caption in captions { is_no_smaller_than(caption, gap, result) }

  var least = geometry.everywhere.size()
  for caption in captions {
    size = padded_size(caption, gap) else continue
    least = Dimensions(min(least.width, size.width), min(least.height, size.height))
  }

  least
}

// The size of the caption's padded box. It's none if the caption or the gap alone is larger than
// any frame, which keeps the sums from overflowing.
fn padded_size(caption: Caption, gap: Length) -> Dimensions? {
  if max(max(caption.width, caption.height), gap) > 2 * max_coordinate { return none }
  Dimensions(caption.width + 2 * gap, caption.height + 2 * gap)
}

// The caption's room in this space and its last box, or none if it can't stay there.
pub fn try_to_stay(caption: Caption, gap: Length, edit space: Space) -> (Rect, Rect)? {
  proved require is_no_smaller_than(caption, gap, space.least)

  claim terminates
  claim space.is_like(old space)
  claim is_stay(result, caption, gap, space.frame, space.boxes)

  last = try caption.last_box
  if last.width() != caption.width or last.height() != caption.height { return none }

  // This comes before the padding is added, which could otherwise leave the range of coordinates.
  frame = space.frame
  if gap > min(last.left - frame.left, frame.right - last.right) { return none }
  if gap > min(last.top - frame.top, frame.bottom - last.bottom) { return none }

  padded = Rect(last.left - gap, last.top - gap, last.right + gap, last.bottom + gap)
  if not is_within(caption.reach, padded, caption.anchor) { return none }
  room = try space.best_room(:holding(padded))
  (room, last)
}

// The caption's room in this space, and its own box there without the padding, or none if it's
// left out. This takes no notice of its last box.
pub fn take_turn(caption: Caption, gap: Length, edit space: Space) -> (Rect, Rect)? {
  proved require is_no_smaller_than(caption, gap, space.least)

  claim terminates
  claim space.is_like(old space)
  claim is_fresh_place(result, caption, gap, space.frame, space.boxes)

  label = Label { anchor: caption.anchor, size: try padded_size(caption, gap) }
  room = try space.best_room(:nearest(label, caption.reach))
  padded = Goal.near(label).box_in(room)
  (room, Rect(padded.left + gap, padded.top + gap, padded.right - gap, padded.bottom - gap))
}

// These say what the rules are, for the claims.

// A caption with a lower rank goes first. Only twins share one.
pub spec fn Caption.rank(self) -> (Int, Int, Int, Int, Int, Int) {
  (-@priority, -@width, -@height, @anchor.y, @anchor.x, @reach else (Int.max_value() + 1))
}

// This also ranks twins, so only captions that are alike in everything share one.
spec fn full_rank(caption: Caption) -> ((Int, Int, Int, Int, Int, Int), (Int, Int, Int, Int)) {
  last = caption.last_box else return (caption.rank(), (max_coordinate + 1, 0, 0, 0))
  (caption.rank(), (last.top, last.left, last.right, last.bottom))
}

// Whether the caption at `index` has its turn before the one at `other`, unless they're twins and
// just one of them stays.
pub spec fn is_earlier(captions: [Caption], index: Int, other: Int) -> Bool {
  a = captions.get(index) else return false
  b = captions.get(other) else return false
  full_rank(a) < full_rank(b) or (a == b and index < other)
}

// Whether a list has each caption's position, in the order of their turns.
pub spec fn is_turn_order(order: [Size], captions: [Caption]) -> Bool {
  order.size == captions.size
    and is_permutation(order, range_list(0, captions.size))
    and (every index: Size { order.has(index) == (index < captions.size) })
    and every j in 0..order.size {
      every i in 0..j { is_earlier(captions, order[i], order[j]) }
    }
}

// Whether the caption's padded box is at least this wide and this tall, if it has a size at all.
pub spec fn is_no_smaller_than(caption: Caption, gap: Length, least: Dimensions) -> Bool {
  size = padded_size(caption, gap) else return true
  least.fits_in(size)
}

// A box with each side moved out by the gap, or none if that leaves the range of coordinates.
pub spec fn with_padding(box: Rect, gap: Length) -> Rect? {
  if min(box.left, box.top) - gap < -max_coordinate { return none }
  if max(box.right, box.bottom) + gap > max_coordinate { return none }
  Rect(box.left - gap, box.top - gap, box.right + gap, box.bottom + gap)
}

// Whether a rectangle holds the caption's padded box, and is within its reach.
pub spec fn Caption.could_use(self, rect: Rect, gap: Length) -> Bool {
  rect.width() >= @width + 2 * gap
    and rect.height() >= @height + 2 * gap
    and is_in_reach(rect, @anchor, @reach)
}

// The caption's last box with its padding, unless that's the wrong size or out of reach.
pub spec fn padded_last_box(caption: Caption, gap: Length) -> Rect? {
  last = try caption.last_box
  padded = try with_padding(last, gap)
  if (last.width(), last.height()) != (caption.width, caption.height) { return none }
  if is_in_reach(padded, caption.anchor, caption.reach) { padded } else { none }
}

// Whether a room and a box, or none, are what a caption should get among these boxes when it's
// asked to stay, or else when it's placed afresh.
pub spec fn is_outcome(
  outcome: (Rect, Rect)?,
  caption: Caption,
  to_stay: Bool,
  gap: Length,
  frame: Rect,
  boxes: [Rect],
) -> Bool {
  if to_stay { return is_stay(outcome, caption, gap, frame, boxes) }
  is_fresh_place(outcome, caption, gap, frame, boxes)
}

spec fn is_stay(
  outcome: (Rect, Rect)?,
  caption: Caption,
  gap: Length,
  frame: Rect,
  boxes: [Rect],
) -> Bool {
  padded = padded_last_box(caption, gap) else return outcome is none
  (room, box) = outcome
    else return every rect: Rect { not (is_empty(rect, frame, boxes) and rect.contains(padded)) }

  caption.last_box == box and Goal.holding(padded).is_best(room, frame, boxes)
}

spec fn is_fresh_place(
  outcome: (Rect, Rect)?,
  caption: Caption,
  gap: Length,
  frame: Rect,
  boxes: [Rect],
) -> Bool {
  (room, box) = outcome else return every rect: Rect {
    not (is_empty(rect, frame, boxes) and caption.could_use(rect, gap))
  }

  padded = with_padding(box, gap) else return false
  wanted = Goal.near(Label { anchor: caption.anchor, size: padded.size() })
  box.width() == caption.width
    and box.height() == caption.height
    and wanted.is_best(room, frame, boxes)
    and padded == wanted.box_in(room)
    and is_in_reach(room, caption.anchor, caption.reach)
}

// The order of the boxes doesn't matter, and nor do those that miss the frame.
pub proof fn same_boxes_same_outcome(
  outcome: (Rect, Rect)?,
  caption: Caption,
  to_stay: Bool,
  gap: Length,
  frame: Rect,
  a: [Rect],
  b: [Rect],
) {
  require is_outcome(outcome, caption, to_stay, gap, frame, a), are_alike_in(frame, a, b)

  claim is_outcome(outcome, caption, to_stay, gap, frame, b)

  prove every rect: Rect { is_room(rect, frame, a) == is_room(rect, frame, b) }
}

// A caption has only one outcome among the same boxes.
pub proof fn has_one_outcome(
  a: (Rect, Rect)?,
  b: (Rect, Rect)?,
  caption: Caption,
  to_stay: Bool,
  gap: Length,
  frame: Rect,
  boxes: [Rect],
) {
  require is_outcome(a, caption, to_stay, gap, frame, boxes),
    is_outcome(b, caption, to_stay, gap, frame, boxes)

  claim a == b

  // Each room is the best for the same goal, and there's only one best.
  if a is some((room, _)) and b is some((other, _)) {
    if not to_stay {
      (width, height) = (caption.width + 2 * gap, caption.height + 2 * gap)
      wanted = Goal.near(Label { anchor: caption.anchor, size: Dimensions(width, height) })
      wanted.has_one_best(room, other, frame, boxes)
    } else if padded_last_box(caption, gap) is some(padded) {
      Goal.holding(padded).has_one_best(room, other, frame, boxes)
    }
  }
}

// However a caption was placed, it has its size, and its padded box is in a room and within reach.
pub proof fn an_outcome_is_in_a_room(
  room: Rect,
  box: Rect,
  caption: Caption,
  to_stay: Bool,
  gap: Length,
  frame: Rect,
  boxes: [Rect],
) {
  require is_outcome((room, box), caption, to_stay, gap, frame, boxes)

  claim box.width() == caption.width and box.height() == caption.height
  claim is_room(room, frame, boxes)
  claim with_padding(box, gap) is some(padded)
    and room.contains(padded)
    and is_in_reach(padded, caption.anchor, caption.reach)
}

// However a list is shuffled, each turn goes to a caption that's just the same.
pub proof fn a_shuffle_keeps_the_turns(
  a: [Caption],
  b: [Caption],
  a_order: [Size],
  b_order: [Size],
) {
  require is_permutation(a, b), is_turn_order(a_order, a), is_turn_order(b_order, b)

  claim a.size == b.size and every turn in 0..a.size { a[a_order[turn]] == b[b_order[turn]] }

  (x, y) = (in_turn(a, a_order), in_turn(b, b_order))
  permutation_transitive(x, a, b)
  permutation_sorted(x, y, (p, q) => full_rank(p) < full_rank(q))
}

spec fn in_turn(captions: [Caption], order: [Size]) -> [Caption] {
  require is_turn_order(order, captions)

  claim result.size == order.size
    and every turn in 0..order.size { result[turn] == captions[order[turn]] }
  claim is_permutation(result, captions)

  positions = range_list(0, captions.size)
  proof permutation_map(order, positions, index => captions[index])
  prove identical(positions.map(index => captions[index]), captions)
  order.map(index => captions[index])
}
