import ./helpers { dot }

const room = Rect(0, 0, 10, 6)

expect Rect.between(Point(10, 0), Point(0, 6)) == room
expect (room.width(), room.height(), room.area()) == (10, 6, 60)
expect room.contains(room) and not room.contains(Rect(1, 1, 11, 5))
expect room.has_point(Point(0, 0)) and room.has_point(Point(10, 6))
expect not room.has_point(each(Point(-1, 3), Point(11, 3), Point(5, -1), Point(5, 7)))
expect squared_distance(Point(1, -2), Point(4, 2)) == 25
expect Side.all.map(side => Rect(1, 2, 3, 4).edge(side)) == [1, 2, 3, 4]
expect room.has_area() and not Rect(3, 0, 3, 6).has_area()

test "the largest rectangle's area is exact" {
  whole = Rect(-max_coordinate, -max_coordinate, max_coordinate, max_coordinate)
  expect whole.area() == 4_000_000_000_000_000_000
}

test "a size fits in another if it's no wider and no taller" {
  expect Dimensions(each(0, 10), each(0, 6)).fits_in(room.size())
  expect not each(Dimensions(11, 0), Dimensions(0, 7)).fits_in(room.size())
}

test "a point, a line or a box intrudes if any of it is strictly inside" {
  box = each(dot(1, 1), Rect(5, -3, 5, 9), Rect(9, 5, 12, 8), Rect(-1, -1, 11, 7), room)
  expect box.intrudes_on(room)
}

test "what lies along the border doesn't intrude" {
  box = each(dot(0, 3), dot(10, 6), Rect(-4, 6, 14, 6), Rect(10, 0, 12, 6))
  expect not box.intrudes_on(room)
}

test "a box stops just the side that it lies against" {
  (box, side) = each(
    (dot(0, 3), Side.left),
    (Rect(-2, -2, 1, 0), Side.top),
    (Rect(10, -5, 10, 20), Side.right),
    (Rect(0, 6, 10, 9), Side.bottom),
  )

  expect Side.all.filter(other => box.stops(room, other)) == [side]
}

test "a box at a corner stops nothing" {
  box = each(dot(0, 0), dot(10, 6), Rect(10, -3, 14, 0))
  expect not Side.all.any(side => box.stops(room, side))
}
