// Captions that give the box that they were drawn in last time.

import emptyrect { Caption, CaptionStop, Obstacle, Point, Rect, Scene }
import ../helpers { far }
import ./chart { chart, lower, middle, placed, upper }

test "a caption stays below its point, though it would go above" {
  (scene, last) = (Scene(chart, [:point(middle)]), Rect(35, 32, 65, 42))
  expect scene.place_captions([Caption(middle, 30, 10, last_box: last)], gap: 2)
    == [placed(last, lower, top: :neighbors([0], []))]

  expect scene.place_captions([Caption(middle, 30, 10)], gap: 2)[0]?.box == Rect(35, 18, 65, 28)
}

test "a caption whose size has changed doesn't stay" {
  (scene, last) = (Scene(chart, [:point(middle)]), Rect(35, 32, 65, 42))
  expect scene.place_captions([Caption(middle, 32, 10, last_box: last)], gap: 2)
    == [placed(Rect(34, 18, 66, 28), upper, bottom: :neighbors([0], []))]

  expect scene.place_captions([Caption(middle, 30, 8, last_box: last)], gap: 2)[0]?.box
    == Rect(35, 20, 65, 28)
}

test "a caption stays until its padded box is out of reach" {
  (scene, last) = (Scene(chart, []), Rect(40, 30, 60, 40))
  caption = Caption(Point(65, 46), 20, 10, last_box: last)
  expect scene.place_captions([Caption { ..caption, reach: 5 }], gap: 2) == [placed(last, chart)]
  expect scene.place_captions([Caption { ..caption, reach: 4 }], gap: 2)
    == [placed(Rect(55, 41, 75, 51), chart)]
}

test "a caption stays in the largest room that holds it, and then in the wider" {
  (last, aside) = (Rect(5, 5, 25, 15), Point(60, 30))
  expect Scene(chart, [:point(aside)]).place_captions([Caption(aside, 20, 10, last_box: last)])
    == [placed(last, Rect(0, 0, 60, 60), right: :neighbors([0], []))]

  expect Scene(chart, [:point(middle)]).place_captions([Caption(middle, 20, 10, last_box: last)])
    == [placed(last, upper, bottom: :neighbors([0], []))]
}

test "a new caption goes beside one that stays" {
  last = Rect(35, 22, 65, 32)
  captions = [Caption(middle, 20, 10), Caption(middle, 30, 10, last_box: last)]
  expect Scene(chart, []).place_captions(captions, gap: 3) == [
    placed(Rect(40, 35, 60, 45), Rect(0, 32, 100, 60), top: :neighbors([], [1])),
    placed(last, chart),
  ]
}

test "a caption that stays waits for its turn" {
  last = Rect(40, 45, 60, 55)
  captions = [Caption(middle, 20, 10, last_box: last), Caption(middle, 30, 10)]
  expect Scene(chart, []).place_captions(captions, gap: 3) == [
    placed(last, Rect(0, 35, 100, 60), top: :neighbors([], [1])),
    placed(Rect(35, 25, 65, 35), chart),
  ]
}

test "a new, wider caption displaces one that was staying, unless that has a higher priority" {
  (scene, last) = (Scene(chart, []), Rect(40, 25, 60, 35))
  staying = Caption(middle, 20, 10, reach: 0, last_box: last)
  newcomer = Caption(Point(50, 32), 21, 10, reach: 0)
  expect scene.place_captions([staying, newcomer]) == [none, placed(Rect(40, 27, 61, 37), chart)]
  expect scene.place_captions([Caption { ..staying, priority: 1 }, newcomer])
    == [placed(last, chart), none]
}

test "a caption stays beside a slanted line" {
  scene = Scene(Rect(0, 0, 40, 40), [:segment(Point(0, 40), Point(40, 0))])
  last = Rect(22, 22, 32, 26)
  expect scene.place_captions([Caption(Point(20, 20), 10, 4, reach: 0, last_box: last)], gap: 2)
    == [placed(last, Rect(20, 20, 40, 40), left: :neighbors([0], []), top: :neighbors([0], []))]
}

test "a thick chain keeps a caption from staying beside its line" {
  (frame, diagonal) = (Rect(0, 0, 40, 40), Obstacle.segment(Point(0, 40), Point(40, 0)))
  (last, line) = (Rect(22, 22, 32, 26), CaptionStop.neighbors([0], []))
  caption = Caption(Point(20, 20), 10, 4, last_box: last)
  expect Scene(frame, [diagonal], thickness: 8).place_captions([caption], gap: 2)
    == [placed(Rect(12, 10, 22, 14), Rect(0, 0, 24, 16), right: line, bottom: line)]

  expect Scene(frame, [diagonal], thickness: 1).place_captions([caption], gap: 2)[0]?.box == last
}

test "a caption stays in the opposite corner of the largest frame, if that's within reach" {
  (scene, last) =
    (Scene(Rect(-far, -far, far, far), []), Rect(5 - far, 5 - far, 15 - far, 15 - far))
  caption = Caption(Point(far, far), 10, 10, last_box: last)
  distant = Caption { ..caption, reach: each(none, 1000 * far, Int.max_value()) }
  expect scene.place_captions([distant], gap: 5) == [placed(last, scene.frame)]
  expect scene.place_captions([Caption { ..caption, reach: 2 * far }], gap: 5)
    == [placed(Rect(far - 15, far - 15, far - 5, far - 5), scene.frame)]

  // A larger gap takes the padded box past the range of coordinates.
  expect scene.place_captions([distant], gap: 6)
    == [placed(Rect(far - 16, far - 16, far - 6, far - 6), scene.frame)]

  expect scene.place_captions([distant], gap: Int.max_value()) == [none]
}

test "a caption doesn't stay where an obstacle has come into its box or its padding" {
  newcomer: Obstacle = each(
    :point(Point(20, 10)),
    :point(Point(31, 10)),
    :box(Rect(0, 16, 9, 20)),
    :segment(Point(25, 20), Point(40, 10)),
  )

  caption = Caption(middle, 20, 10, last_box: Rect(10, 5, 30, 15))
  expect Scene(chart, [newcomer]).place_captions([caption], gap: 2)[0]?.box == Rect(40, 25, 60, 35)
}

test "a caption whose padded last box is no longer free is placed as if it had given none" {
  point = Point(50, 31)
  caption = Caption(point, 30, 10, last_box: each(Rect(35, 32, 65, 42), none))
  expect Scene(chart, [:point(point)]).place_captions([caption], gap: 2)
    == [placed(Rect(35, 19, 65, 29), Rect(0, 0, 100, 31), bottom: :neighbors([0], []))]
}

test "a caption doesn't stay where its padding would leave the frame" {
  (left, top) = each((1, 2), (2, 1), (79, 48), (78, 49), (200, 200))
  caption = Caption(middle, 20, 10, last_box: Rect(left, top, left + 20, top + 10))
  expect Scene(chart, []).place_captions([caption], gap: 2) == [placed(Rect(40, 25, 60, 35), chart)]
}

test "a caption doesn't stay within the gap of one that went earlier" {
  (scene, wider, last) = (Scene(chart, []), Caption(middle, 30, 10), Rect(10, 37, 30, 47))
  clear = Caption(middle, 20, 10, last_box: last)
  crowded = Caption(middle, 20, 10, last_box: Rect(13, 37, 33, 47))
  expect scene.place_captions([clear, wider], gap: 3)[0]?.box == last
  expect scene.place_captions([crowded, wider], gap: 3)
    == scene.place_captions([Caption(middle, 20, 10), wider], gap: 3)
}

test "a caption with no size stays on an obstacle's side, but not inside it" {
  (scene, on_side) = (Scene(chart, [:box(upper)]), Rect(10, 30, 10, 30))
  expect scene.place_captions([Caption(middle, 0, 0, last_box: on_side)])
    == [placed(on_side, lower, top: :neighbors([0], []))]

  expect scene.place_captions([Caption(middle, 0, 0, last_box: Rect(10, 29, 10, 29))])[0]?.box
    == Rect(50, 30, 50, 30)
}

// Twins are captions that differ at most in their last boxes.

test "a caption that stays goes before its twin that gives no last box, in either order" {
  (scene, last) = (Scene(chart, []), Rect(40, 22, 60, 32))
  (fresh, staying) = (Caption(middle, 20, 10), Caption(middle, 20, 10, last_box: last))
  below = placed(Rect(40, 32, 60, 42), Rect(0, 32, 100, 60), top: :neighbors([], [1]))
  expect scene.place_captions([fresh, staying]) == [below, placed(last, chart)]
  expect scene.place_captions([staying, fresh]).map(answer => answer?.box) == [last, below?.box]
}

test "of twins whose last boxes overlap, the higher stays, in either order" {
  (scene, high, low) = (Scene(chart, []), Rect(5, 5, 25, 15), Rect(0, 10, 20, 20))
  (a, b) = (Caption(middle, 20, 10, last_box: high), Caption(middle, 20, 10, last_box: low))
  expect scene.place_captions([a, b]).map(answer => answer?.box) == [high, Rect(40, 25, 60, 35)]
  expect scene.place_captions([b, a]).map(answer => answer?.box) == [Rect(40, 25, 60, 35), high]
}

test "of twins that can't stay, even a last box of the wrong size goes before none" {
  plain = Caption(middle, 30, 10, reach: 0)
  expect Scene(chart, []).place_captions([plain, Caption { ..plain, last_box: Rect(0, 0, 5, 5) }])
    == [none, placed(Rect(35, 25, 65, 35), chart)]
}

test "a caption that was left out doesn't take its twin's new box the next time" {
  // There's space for only one, and both last boxes are above it, in the obstacle.
  (scene, only) = (Scene(Rect(0, 0, 20, 30), [:box(Rect(0, 0, 20, 20))]), Rect(0, 20, 20, 30))
  winner = Caption(Point(10, 25), 20, 10, last_box: Rect(0, 0, 20, 10))
  loser = Caption { ..winner, last_box: Rect(0, 5, 20, 15) }
  expect scene.place_captions([loser, winner]).map(answer => answer?.box) == [none, only]

  again = [
    Caption { ..loser, last_box: each(loser.last_box, none) },
    Caption { ..winner, last_box: only },
  ]
  expect scene.place_captions(again).map(answer => answer?.box) == [none, only]
}

test "the README's example of last boxes gives what it says" {
  var last_boxes: List<Rect?> = [none, none], shown = List<Rect?>()
  for y in [30, 31, 45] {
    points = [Point(25, y), Point(75, 30)]
    scene = Scene(Rect(0, 0, 100, 60), [:point(points[0]), :point(points[1])])
    captions = List.filled_by(2, i => Caption(points[i], 30, 10, reach: 5, last_box: last_boxes[i]))
    last_boxes = scene.place_captions(captions, gap: 2).map(answer => answer?.box)
    shown.push(last_boxes[0])
  }

  expect shown == [Rect(10, 18, 40, 28), Rect(10, 18, 40, 28), Rect(10, 33, 40, 43)]
}
