test "each rule for turns outweighs all the later ones" {
  // Each caption loses to the one above it by one rule, and would beat it by every later rule.
  in_order: List<Caption> = [
    Caption(Point(9, 9), 1, 1, priority: 1),
    Caption(Point(8, 8), 3, 2, reach: 9),
    Caption(Point(7, 7), 2, 4, reach: 8),
    Caption(Point(6, 5), 2, 3, reach: 7),
    Caption(Point(4, 6), 2, 3, reach: 6),
    Caption(Point(5, 6), 2, 3, reach: 4),
    Caption(Point(5, 6), 2, 3, reach: 5),
    Caption(Point(5, 6), 2, 3),
  ]

  expect turn_order(in_order) == [0, 1, 2, 3, 4, 5, 6, 7]
  expect turn_order(in_order.reversed()) == [7, 6, 5, 4, 3, 2, 1, 0]
}

test "captions that are alike go in the list's order" {
  (small, large) = (Caption(Point(0, 0), 1, 1), Caption(Point(0, 0), 2, 2))
  expect turn_order([small, large, small, large]) == [1, 3, 0, 2]
}

test "the most extreme priorities and reaches keep their order" {
  (plain, most) = (Caption(Point(0, 0), 1, 1), Int.max_value())
  captions = [
    Caption { ..plain, priority: Int.min_value() },
    plain,
    Caption { ..plain, reach: most },
    Caption { ..plain, reach: most - 1 },
    Caption { ..plain, priority: most },
  ]

  expect turn_order(captions) == [4, 3, 2, 1, 0]
}

test "last boxes settle only what every other rule leaves tied" {
  plain = Caption(Point(0, 0), 1, 1, reach: 9)
  in_order: List<Caption> = [
    Caption { ..plain, reach: 8 },
    Caption { ..plain, last_box: Rect(5, 1, 9, 9) },
    Caption { ..plain, last_box: Rect(3, 2, 8, 8) },
    Caption { ..plain, last_box: Rect(4, 2, 6, 7) },
    Caption { ..plain, last_box: Rect(4, 2, 7, 5) },
    Caption { ..plain, last_box: Rect(4, 2, 7, 6) },
    plain,
    Caption { ..plain, reach: none, last_box: Rect(0, 0, 1, 1) },
  ]

  expect turn_order(in_order) == [0, 1, 2, 3, 4, 5, 6, 7]
  expect turn_order(in_order.reversed()) == [7, 6, 5, 4, 3, 2, 1, 0]
}
