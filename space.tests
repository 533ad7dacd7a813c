import random
import ./geometry { Point }
import ./goal { Goal, Label }
import ./helpers { BoxRange, dot }

const any_size = Dimensions(0, 0)

// Some are outside the frame, or only touch it.
const small_boxes = BoxRange { corners: Rect(-5, -5, 40, 30), max_width: 4, max_height: 4 }

test "the same rooms are found before and after they're listed" (seed: u64) {
  var rng = random.new(seed)
  frame = Rect(0, 0, 40, 30)
  var boxes = List.filled_by(rng.below(30), _ => small_boxes.draw(edit rng))
  var space = Space(frame, boxes, any_size, 1000)
  for _ in 0..20 {
    box = small_boxes.draw(edit rng)
    label = Label { anchor: Point(box.left, box.top), size: Dimensions(rng.below(9), rng.below(9)) }
    expect space.best_room(:nearest(label, none)) == Goal.near(label).best_room(frame, boxes)
    expect space.best_room(:holding(box)) == Goal.holding(box).best_room(frame, boxes)
    space.add(box)
    boxes.push(box)
  }
}

test "the list is given up if boxes keep leaving too many new rooms" {
  // There's a room above each step of the diagonal, and they all reach the top right corner.
  diagonal = List.filled_by(500, i => dot(10 + i, 10 + i))
  var space = Space(Rect(0, 0, 9000, 9000), diagonal, any_size, 1000)
  label = Label { anchor: Point(8000, 5), size: Dimensions(2, 2) }
  for _ in 0..200 {
    expect space.best_room(:nearest(label, 0)) == Rect(509, 0, 9000, 9000)
  }

  expect space.rooms is not none

  for x in reverse 8980..9000 { space.add(Rect(x, 0, x + 1, 10)) }
  expect space.rooms is none
  expect space.best_room(:nearest(label, 0)) == Rect(509, 0, 8980, 9000)
}
