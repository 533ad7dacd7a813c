import ./helpers { far }
import ./model { rectangles_in }

const frame = Rect(-4, -3, 4, 3)
const wide = Rect(-100, -100, 100, 100)

type Near = Int where -7 <= it <= 7
type Thin = Int where 1 <= it <= 4

fn even(thickness: Thickness) -> Grain { Grain { across: thickness, down: thickness } }

fn avoids_all(rect: Rect, boxes: [Rect]) -> Bool {
  boxes.all(box => model.avoids_box(model.sides_of(rect), box))
}

test "a slanted segment is cut across its shorter extent" {
  expect cover(Point(0, 0), Point(7, 2), wide, even(1)) == [Rect(0, 0, 4, 1), Rect(3, 1, 7, 2)]
  expect cover(Point(0, 0), Point(-2, 7), wide, even(1)) == [Rect(-2, 3, -1, 7), Rect(-1, 0, 0, 4)]
  expect cover(Point(0, 0), Point(5, 5), wide, even(3)) == [Rect(0, 0, 3, 3), Rect(3, 3, 5, 5)]
}

test "a segment is cut into whichever of rows and columns makes fewer boxes" {
  grain = Grain { across: 10, down: 1 }
  expect cover(Point(0, 0), Point(20, 8), wide, grain) == [Rect(0, 0, 10, 4), Rect(10, 4, 20, 8)]
  expect cover(Point(0, 0), Point(80, 2), wide, grain) == [Rect(0, 0, 40, 1), Rect(40, 1, 80, 2)]
}

test "an upright segment or a point is its own box" {
  (a, b) = (Point(1, 2), each(Point(9, 2), Point(1, -9), Point(1, 2)))
  expect cover(a, b, wide, even(3)) == [Rect.between(a, b)]
}

test "thin boxes block just what the segment does" (ax: Near, ay: Near, bx: Near, by: Near) {
  (a, b) = (Point(ax, ay), Point(bx, by))
  boxes = cover(a, b, frame, even(1))
  for rect in rectangles_in(frame) {
    expect avoids_all(rect, boxes) == model.avoids_segment(model.sides_of(rect), a, b)
  }
}

test "thick boxes cover the segment and stay near it" (ends: [Near; 4], across: Thin, down: Thin) {
  (a, b) = (Point(ends[0], ends[1]), Point(ends[2], ends[3]))
  boxes = cover(a, b, frame, Grain { across, down })
  for rect in rectangles_in(frame) {
    padded = model.padded(model.sides_of(rect), across - 1, down - 1)
    if avoids_all(rect, boxes) { expect model.avoids_segment(model.sides_of(rect), a, b) }
    if model.avoids_segment(padded, a, b) { expect avoids_all(rect, boxes) }
  }
}

test "a segment of any length has the same few boxes from either end" (a: Point, b: Point) {
  boxes = cover(a, b, frame, even(1))
  expect boxes == cover(b, a, frame, even(1)) and boxes.size <= frame.width()
}

test "a segment is cut off at all four sides of the frame" {
  diagonal = (Point(-far, -far), Point(far, far))
  strip = each(Rect(0, -far, 10, far), Rect(-far, 0, far, 10))
  expect cover(diagonal.0, diagonal.1, strip, even(1))
    == List.filled_by(10, i => Rect(i, i, i + 1, i + 1))
}

test "the longest segment is exact where it passes through a small frame" {
  (a, b) = (Point(-far, far - 1), Point(far, -far))
  boxes = cover(a, b, frame, even(1))
  for rect in rectangles_in(frame) {
    expect avoids_all(rect, boxes) == model.avoids_segment(model.sides_of(rect), a, b)
  }
}

test "the default is exact on a screen, and keeps a huge frame's chains short" {
  expect default_grain(each(Rect(0, 0, 0, 0), Rect(0, 0, 4096, 2160))) == even(1)
  expect default_grain(Rect(0, 0, 10, 4097)) == Grain { across: 1, down: 2 }

  (a, b) = (Point(-max_coordinate, -max_coordinate), Point(max_coordinate, max_coordinate))
  whole = Rect.between(a, b)
  expect cover(a, b, whole, default_grain(whole)).size == 4096
}
