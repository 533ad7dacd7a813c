import random
import ./geometry { Point }
import ./helpers { dot, far }
import ./model

const frame = Rect(0, 0, 10, 10)

fn expect_model(within: Rect, boxes: [Rect]) {
  expected = model.maximal_rectangles(within, r => boxes.all(box => model.avoids_box(r, box)))
  expect all_rooms(within, boxes) == expected
}

test "an empty frame is one room, and a flat or covered one has none" {
  expect all_rooms(frame, []) == [frame]
  expect all_rooms(frame, [frame]) == []
  expect all_rooms(each(Rect(0, 3, 9, 3), Rect(3, 0, 3, 9), dot(1, 1)), []) == []
}

test "a point leaves a room on each side of it" {
  expect all_rooms(frame, [dot(3, 4)])
    == [Rect(0, 0, 10, 4), Rect(0, 4, 10, 10), Rect(0, 0, 3, 10), Rect(3, 0, 10, 10)]
}

test "a room that rests on several boxes is listed once" {
  rooms = all_rooms(frame, [dot(2, 5), dot(2, 5), dot(7, 5), Rect(1, 5, 8, 6)])
  expect rooms.count(room => room == Rect(0, 0, 10, 5)) == 1
}

test "the frame may be as large as coordinates go" {
  expect all_rooms(Rect(-far, -far, far, far), [Rect(-far, 0, 0, far)])
    == [Rect(-far, -far, far, 0), Rect(0, -far, far, far)]
}

test "every set of points in a small frame agrees with the model" {
  for bits in 0..512 {
    cells = List.filled_by(9, i => i).filter(i => (bits >> i) & 1 == 1)
    expect_model(Rect(-2, -2, 2, 2), cells.map(i => dot(i % 3 - 1, i / 3 - 1)))
  }
}

// These go one past the frame below on every side.
type Near = Int where -4 <= it <= 4

test "any boxes agree with the model" (corners: List<(Near, Near, Near, Near)>) {
  boxes = corners.first_items(5).map(((a, b, c, d)) => Rect.between(Point(a, b), Point(c, d)))
  expect_model(Rect(-3, -3, 3, 3), boxes)
}

// Generated boxes are mostly large, and leave too few rooms to nest deeply.
test "many small boxes agree with the model" (seed: u64) {
  var rng = random.new(seed)
  var boxes = List<Rect>()
  for _ in 0..rng.below(25) {
    (x, y) = (rng.below(13) - 1, rng.below(13) - 1)
    boxes.push(Rect(x, y, x + rng.below(3) * rng.below(2), y + rng.below(4) * rng.below(2)))
  }

  expect_model(frame, boxes)
}
