// Things that each take up a rectangle, kept in a k-d tree so that a search can skip most of them.
//
// A node is built again once as many items have been added to it as it started with, so the tree
// stays balanced whatever order they come in.

import ./geometry { Coordinate, Rect, Side, max_coordinate }

// How many items a leaf starts with at most. This only affects the speed.
const leaf_size = 16

pub trait Bounded: Plain + Equal { bounds(self) -> Rect uses nothing }

pub Rect is Bounded {
  fn bounds(self) -> Rect { self }
}

// Says whether a rectangle is better than its rival. With no rival, that's whether it will do at
// all.
pub trait Judge { prefers(self, rect: Rect, rival: Rect?) -> Bool uses nothing }

pub type Tree<Item: Bounded> {
  bounds: Rect?,      // This is none if there are no items.
  spare: Size,        // How many more items can be added before this node is built again.
  items: List<Item>,  // Only a leaf has any.
  halves: Box<Halves<Item>>?,
}
  claim if @halves is some(halves) {
    encloses(@bounds, halves.first.bounds) and encloses(@bounds, halves.second.bounds)
  } else {
    every item in @items { encloses(@bounds, item.bounds()) }
  }

// A new item goes in the first half if this side of it is before the cut.
type Halves<Item: Bounded> { side: Side, cut: Coordinate, first: Tree<Item>, second: Tree<Item> }

pub spec fn Tree.has(self, item: Item) -> Bool {
  claim if result { encloses(@bounds, item.bounds()) }

  halves = @halves else return @items.has(item)
  halves.first.has(item) or halves.second.has(item)
}

spec fn encloses(outer: Rect?, inner: Rect?) -> Bool {
  rect = inner else return true
  outer is some(bounds) and bounds.contains(rect)
}

// allow(deep-input): each call halves the items, so this never goes more than 64 deep.
pub fn Tree.new(take items: List<Item>) -> Tree<Item> {
  decreases items.size

  claim terminates
  claim every item: Item { result.has(item) == (old items).has(item) }

  if items.size <= leaf_size {
    return Tree { bounds: bounds_of(items), spare: leaf_size, items, halves: none }
  }

  (count, side) = (items.size, most_varied_side(items))
  items.sort_by_int(item => item.bounds().edge(side))
  cut = items[count / 2].bounds().edge(side)
  first = Tree(copy items[..count / 2])
  second = Tree(copy items[count / 2..])
  bounds = joined(first.bounds, second.bounds)
  Tree { bounds, spare: count, items: [], halves: Box.of(Halves { side, cut, first, second }) }
}

pub fn Tree.add(edit self, item: Item) {
  claim terminates
  claim every other: Item { @has(other) == (other == item or (old self).has(other)) }

  if @spare == 0 {
    self = Tree(@touching(geometry.everywhere) + [item])
    return
  }

  @spare -= 1
  if edit @halves is some(halves) {
    if item.bounds().edge(halves.side) < halves.cut {
      halves.first.add(item)
    } else {
      halves.second.add(item)
    }

    @bounds = joined(halves.first.bounds, halves.second.bounds)
  } else {
    @items.push(item)
    @bounds = joined(@bounds, item.bounds())
  }
}

// The items that share a point with the rectangle, in no particular order.
pub fn Tree.touching(self, rect: Rect) -> List<Item> {
  claim every item: Item {
    result.has(item) == (@has(item) and item.bounds().touches(rect))
  }

  var found = List<Item>()
  @collect(rect, edit found)
  found
}

fn Tree.collect(self, rect: Rect, edit found: List<Item>) {
  claim terminates
  claim every item: Item {
    found.has(item) == ((old found).has(item) or (@has(item) and item.bounds().touches(rect)))
  }

  bounds = @bounds else return
  if not bounds.touches(rect) { return }
  if @halves is some(halves) {
    halves.first.collect(rect, edit found)
    halves.second.collect(rect, edit found)
  } else {
    for item in @items {
      if item.bounds().touches(rect) { found.push(item) }
    }
  }
}

// Moves the items that the box intrudes on to `removed`.
pub fn Tree.remove_around(edit self, box: Rect, edit removed: List<Item>) {
  claim terminates
  claim every item: Item {
    @has(item) == ((old self).has(item) and not box.intrudes_on(item.bounds()))
  }

  claim every item: Item {
    removed.has(item) == ((old removed).has(item) or ((old self).has(item) and not @has(item)))
  }

  bounds = @bounds else return
  if not box.intrudes_on(bounds) { return }
  if edit @halves is some(halves) {
    halves.first.remove_around(box, edit removed)
    halves.second.remove_around(box, edit removed)
    @bounds = joined(halves.first.bounds, halves.second.bounds)
  } else {
    removed.extend(@items.filter(item => box.intrudes_on(item.bounds())))
    @items.retain(item => not box.intrudes_on(item.bounds()))
    @bounds = bounds_of(@items)
  }
}

// Whether one of the items contains the rectangle.
pub fn Tree.holds(self, rect: Rect) -> Bool {
  claim terminates
  claim if result {
    any item: Item { @has(item) and item.bounds().contains(rect) }
  }

  bounds = @bounds else return false
  if not bounds.contains(rect) { return false }
  halves = @halves else return @items.any(item => item.bounds().contains(rect))
  halves.first.holds(rect) or halves.second.holds(rect)
}

// The rectangle that the judge prefers, of `so_far` and the items'. The search skips a node unless
// its bounds are preferred, so a rectangle has to beat whatever an item inside it does.
pub fn Tree.best(self, judge: any Judge, so_far: Rect?) -> Rect? {
  proved require every item: Item, outer: Rect, rival: Rect? {
    if @has(item) and outer.contains(item.bounds()) and judge.prefers(item.bounds(), rival) {
      judge.prefers(outer, rival)
    }
  }

  proved require every a: Rect { not judge.prefers(a, a) }
  proved require every a: Rect, b: Rect, c: Rect? {
    if judge.prefers(a, b) and judge.prefers(b, c) { judge.prefers(a, c) }
  }

  claim terminates
  claim result == so_far
    or (result is some(rect)
      and judge.prefers(rect, so_far)
      and any item: Item { @has(item) and item.bounds() == rect })

  claim every item: Item {
    if @has(item) { not judge.prefers(item.bounds(), result) }
  }

  bounds = @bounds else return so_far
  if not judge.prefers(bounds, so_far) { return so_far }
  if @halves is some(halves) {
    // The more promising half goes first, since what's found there often rules out the other.
    Halves { first: a, second: b, .. } = halves
    if b.bounds is some(other) and judge.prefers(other, a.bounds) {
      return a.best(judge, b.best(judge, so_far))
    }

    return b.best(judge, a.best(judge, so_far))
  }

  var best = so_far
  for item in @items {
    if judge.prefers(item.bounds(), best) { best = item.bounds() }
  }

  best
}

fn most_varied_side<Item: Bounded>(items: [Item]) -> Side {
  var best = Side.left, greatest = 0
  for side in Side.all {
    var low = max_coordinate, high = -max_coordinate
    for item in items {
      edge = item.bounds().edge(side)
      (low, high) = (min(low, edge), max(high, edge))
    }

    if high - low > greatest { (best, greatest) = (side, high - low) }
  }

  best
}

fn bounds_of<Item: Bounded>(items: [Item]) -> Rect? {
  claim every item in items { encloses(result, item.bounds()) }

  var bounds: Rect? = none
  for item in items { bounds = joined(bounds, item.bounds()) }
  bounds
}

// The smallest rectangle that contains both.
fn joined(first: Rect?, second: Rect?) -> Rect? {
  a = first else return second
  b = second else return first
  Rect(min(a.left, b.left), min(a.top, b.top), max(a.right, b.right), max(a.bottom, b.bottom))
}
