import ./geometry { Dimensions }
import ./goal { Label }
import ./helpers { dot }

const frame = Rect(0, 0, 2000, 4)

// Upright lines across the frame, 1 apart, up to x = count.
fn fence(count: Int) -> List<Rect> { List.filled_by(count, i => Rect(i + 1, 0, i + 1, 4)) }

test "a room is found behind any number of nearer boxes, if it's within reach" {
  (count, label) =
    (each(31, 32, 33, 128, 129, 1000), Label { anchor: Point(0, 2), size: Dimensions(2, 2) })
  expect search(:nearest(label, each(none, count)), frame, fence(count)).0
    == Rect(count, 0, 2000, 4)
  expect search(:nearest(label, count - 1), frame, fence(count)).0 is none
}

test "the furthest box of all can still cut a room short, or leave it too small" {
  (boxes, anchor) = (fence(500) + [Rect(1990, 0, 1990, 4)], Point(500, 2))
  (small, long) =
    (Label { anchor, size: Dimensions(2, 2) }, Label { anchor, size: Dimensions(1491, 2) })
  expect search(:nearest(small, 0), frame, boxes).0 == Rect(500, 0, 1990, 4)
  expect search(:nearest(long, none), frame, boxes).0 is none
}

test "a box's room is the largest that holds it, and not the largest of all" {
  (chart, boxes) = (Rect(0, 0, 100, 60), [dot(60, 40)])
  expect search(:holding(Rect(70, 5, 90, 15)), chart, boxes).0 == Rect(0, 0, 100, 40)
  expect search(:holding(Rect(70, 45, 90, 55)), chart, boxes).0 == Rect(60, 0, 100, 60)
  expect search(:holding(Rect(50, 35, 70, 45)), chart, boxes).0 is none
  expect search(:holding(Rect(90, 5, 101, 15)), chart, boxes).0 is none
}

test "the furthest box of all can still cut a held box's room short, or be in the box" {
  // The heap is just above the middle of each box, and the line is far to the right.
  heap = List.filled(each(31, 32, 33, 128, 129, 1000), Rect(1000, 0, 1000, 1))
  boxes = heap + [Rect(1990, 0, 1990, 4)]
  expect search(:holding(Rect(900, 1, 1100, 3)), frame, boxes).0 == Rect(0, 1, 1990, 4)
  expect search(:holding(Rect(10, 1, 1991, 3)), frame, boxes).0 is none
}
