import random
import ./helpers { BoxRange, dot }

// These are small and close together, so that many are alike, are just points, or only touch.
const small_boxes = BoxRange { corners: Rect(0, 0, 19, 19), max_width: 5, max_height: 5 }

fn in_order(rects: [Rect]) -> List<Rect> {
  rects.sorted_by(r => (r.left, r.top, r.right, r.bottom))
}

test "a tree finds what a plain list does, as items are added" (seed: u64) {
  var rng = random.new(seed)
  var plain = List.filled_by(rng.below(100), _ => small_boxes.draw(edit rng))
  var tree = Tree(plain)
  for _ in 0..150 {
    rect = small_boxes.draw(edit rng)
    expect in_order(tree.touching(rect)) == in_order(plain.filter(item => item.touches(rect)))
    tree.add(rect)
    plain.push(rect)
  }
}

type ByArea {}

ByArea is Judge {
  fn prefers(self, rect: Rect, rival: Rect?) -> Bool { rect.area() > (rival?.area() else -1) }
}

test "the best item is the one that a plain list has" (seed: u64) {
  var rng = random.new(seed)
  plain = List.filled_by(rng.below(100), _ => small_boxes.draw(edit rng))
  largest = Tree(plain).best(ByArea {}, none)
  expect largest?.area() == plain.map(rect => rect.area()).max()
}

fn depth(tree: Tree<Rect>) -> Int {
  halves = tree.halves else return 0
  1 + max(depth(halves.first), depth(halves.second))
}

test "a tree stays shallow when its items come in order, or are all alike" {
  var tree = Tree<Rect>.new([])
  step = each(-1, 0, 1)
  for i in 0..4096 { tree.add(dot(step * i, 0)) }
  expect 7 <= depth(tree) <= 16
}
