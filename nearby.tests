const frame = Rect(0, 0, 2000, 4)

// Upright lines across the frame, 1 apart, up to x = count.
fn fence(count: Int) -> List<Rect> { List.filled_by(count, i => Rect(i + 1, 0, i + 1, 4)) }

test "a room is found behind any number of nearer boxes, if it's within reach" {
  (count, label) =
    (each(31, 32, 33, 128, 129, 1000), Label { anchor: Point(0, 2), width: 2, height: 2 })
  expect best_room(label, each(none, count), frame, fence(count)) == Rect(count, 0, 2000, 4)
  expect best_room(label, count - 1, frame, fence(count)) is none
}

test "the furthest box of all can still cut a room short, or leave it too small" {
  (boxes, anchor) = (fence(500) + [Rect(1990, 0, 1990, 4)], Point(500, 2))
  expect best_room(Label { anchor, width: 2, height: 2 }, 0, frame, boxes) == Rect(500, 0, 1990, 4)
  expect best_room(Label { anchor, width: 1491, height: 2 }, none, frame, boxes) is none
}
