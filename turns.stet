// One of several captions that are placed together, and the order in which they take turns.

import ./geometry { Point }

// A size or a distance that's asked for. It may be far more than any frame has.
pub type Length = Int where it >= 0

pub data Caption {
  anchor: Point,
  width: Length,
  height: Length,
  priority: Int = 0,
  reach: Length? = none,  // With none, any distance from the anchor will do.
}

pub fn Caption.new(
  anchor: Point,
  width: Length,
  height: Length,
  priority: Int = 0,
  reach: Length? = none,
) -> Caption {
  Caption { anchor, width, height, priority, reach }
}

// The captions' positions in their list, in the order of their turns.
pub fn turn_order(captions: [Caption]) -> List<Size> {
  var order = List.filled_by(captions.size, index => Size(index))
  order.sort_with((a, b) => goes_before(captions, a, b))
  order
}

// Whether the caption at `index` has its turn before the one at `other`.
pub fn goes_before(captions: [Caption], index: Size, other: Size) -> Bool {
  require index < captions.size, other < captions.size

  (a, b) = (captions[index], captions[other])
  if a.priority != b.priority { return a.priority > b.priority }
  if a.width != b.width { return a.width > b.width }
  if a.height != b.height { return a.height > b.height }
  if a.anchor != b.anchor { return (a.anchor.y, a.anchor.x) < (b.anchor.y, b.anchor.x) }
  if a.reach == b.reach { return index < other }
  reach = a.reach else return false
  other_reach = b.reach else return true
  reach < other_reach
}
