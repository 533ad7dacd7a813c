// Two walls, with a point at x = -2 and a box from 3 to 6 between them.
fn cave() -> Ceiling {
  boxes = [Rect(-8, 0, -8, 20), Rect(9, 0, 9, 20), Rect(-2, 4, -2, 4), Rect(3, 1, 6, 7)]
  var ceiling = Ceiling(0, boxes)
  for box in boxes { ceiling.hang(box) }
  ceiling
}

test "an opening reaches to whatever hangs as low as y" {
  expect cave().first_opening(0, 1, 8) == Opening { left: -8, right: 9 }
  expect cave().first_opening(0, 1, 7) == Opening { left: -8, right: 3 }
  expect cave().first_opening(0, 1, 4) == Opening { left: -2, right: 3 }
}

test "the search starts after its left end, and stops before its right end" {
  expect cave().first_opening(-2, 9, 4) == Opening { left: -2, right: 3 }
  expect cave().first_opening(3, 9, 4) == Opening { left: 6, right: 9 }
  expect cave().first_opening(3, 6, 4) is none
}

test "what's at the ends of an opening doesn't hang over it" {
  expect cave().depth_over(Opening { left: -2, right: 3 }) == 0
  expect cave().depth_over(Opening { left: -3, right: 3 }) == 4
  expect cave().depth_over(Opening { left: -3, right: 4 }) == 7
}
