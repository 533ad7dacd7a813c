import emptyrect { Caption, CaptionStop, Obstacle, Point, Rect, Scene }
import ../helpers { far }
import ./chart { chart, lower, middle, placed, upper }

test "three captions that are alike go above their point, below it, and above the first" {
  caption = Caption(middle, 30, 10)
  expect Scene(chart, [:point(middle)]).place_captions([caption, caption, caption], gap: 2) == [
    placed(Rect(35, 18, 65, 28), upper, bottom: :neighbors([0], [])),
    placed(Rect(35, 32, 65, 42), lower, top: :neighbors([0], [])),
    placed(Rect(35, 6, 65, 16), Rect(0, 0, 100, 18), bottom: :neighbors([], [0])),
  ]
}

test "the wider caption goes first" {
  captions = [Caption(middle, 20, 10), Caption(middle, 30, 10)]
  expect Scene(chart, [:point(middle)]).place_captions(captions) == [
    placed(Rect(40, 30, 60, 40), lower, top: :neighbors([0], [1])),
    placed(Rect(35, 20, 65, 30), upper, bottom: :neighbors([0], [])),
  ]
}

test "priority comes before width" {
  captions = [Caption(middle, 20, 10), Caption(middle, 30, 10, priority: -1)]
  expect Scene(chart, [:point(middle)]).place_captions(captions) == [
    placed(Rect(40, 20, 60, 30), upper, bottom: :neighbors([0], [])),
    placed(Rect(35, 30, 65, 40), lower, top: :neighbors([0], [0])),
  ]
}

test "two captions have one gap between them, in either order" {
  (scene, low, high) = (Scene(chart, []), Caption(Point(50, 32), 20, 10), Caption(middle, 20, 10))
  expect scene.place_captions([low, high], gap: 3) == [
    placed(Rect(40, 38, 60, 48), Rect(0, 35, 100, 60), top: :neighbors([], [1])),
    placed(Rect(40, 25, 60, 35), chart),
  ]

  expect scene.place_captions([high, low], gap: 3) == [
    placed(Rect(40, 25, 60, 35), chart),
    placed(Rect(40, 38, 60, 48), Rect(0, 35, 100, 60), top: :neighbors([], [0])),
  ]
}

test "the padding keeps clear of a slanted line" {
  scene = Scene(Rect(0, 0, 40, 40), [:segment(Point(0, 40), Point(40, 0))])
  expect scene.place_captions([Caption(Point(20, 20), 10, 4, reach: 0)], gap: 2) == [
    placed(
      Rect(8, 14, 18, 18),
      Rect(0, 0, 20, 20),
      right: :neighbors([0], []),
      bottom: :neighbors([0], []),
    ),
  ]
}

test "exactly at the reach is near enough, and a caption that's left out takes no space" {
  scene = Scene(Rect(0, 0, 40, 40), [:box(Rect(0, 0, 40, 14)), :box(Rect(0, 0, 13, 40))])
  first = Caption(Point(10, 10), 10, 6, priority: 1, reach: 5)
  second = Caption(Point(19, 18), 10, 6, reach: 0)
  corner = placed(
    Rect(14, 15, 24, 21),
    Rect(13, 14, 40, 40),
    left: :neighbors([1], []),
    top: :neighbors([0], []),
  )
  expect scene.place_captions([first, second], gap: 1) == [corner, none]
  expect scene.place_captions([Caption { ..first, reach: 4 }, second], gap: 1) == [none, corner]
}

test "a later caption goes in an earlier one's room" {
  captions = [Caption(Point(25, 30), 10, 50), Caption(Point(10, 40), 20, 10)]
  expect Scene(chart, [:box(Rect(0, 0, 20, 20))]).place_captions(captions) == [
    placed(Rect(20, 5, 30, 55), Rect(20, 0, 100, 60), left: :neighbors([0], [1])),
    placed(Rect(0, 35, 20, 45), Rect(0, 20, 100, 60), top: :neighbors([0], [])),
  ]
}

test "a padded box may be as large as the largest frame, and a larger one is left out" {
  scene = Scene(Rect(-far, -far, far, far), [])
  captions = [
    Caption(Point(far, far), 2 * far - 10, 2 * far - 10, reach: 1000 * far),
    Caption(Point(0, 0), 1, 1),
  ]

  expect scene.place_captions(captions, gap: 5)
    == [placed(Rect(5 - far, 5 - far, far - 5, far - 5), scene.frame), none]

  expect scene.place_captions(captions, gap: 6) == [none, placed(Rect(0, 0, 1, 1), scene.frame)]
  expect scene.place_captions(captions, gap: 1000 * far) == [none, none]
}

test "no size, gap or reach is too large to ask for" {
  (scene, most) = (Scene(Rect(-far, -far, far, far), []), Int.max_value())
  caption = Caption(middle, each(0, most), each(0, most))
  expect scene.place_captions([caption], gap: each(far + 1, most)) == [none]
  expect scene.place_captions([Caption(middle, most, 1), Caption(middle, 1, most)]) == [none, none]
  expect scene.place_captions([Caption(middle, 0, 0)], gap: far)[0]?.box == Rect(0, 0, 0, 0)
  expect scene.place_captions([Caption(middle, 2 * far, 2 * far, reach: most)])[0]?.box
    == scene.frame
}

test "a reach is exact from one corner of the coordinates to the other" {
  scene = Scene(Rect(far - 1, far - 1, far, far), [])
  caption = Caption(Point(-far, -far), 1, 1)

  // The distance is 2,828,427,123.3.
  expect scene.place_captions([Caption { ..caption, reach: 2_828_427_123 }]) == [none]
  expect scene.place_captions([Caption { ..caption, reach: each(2_828_427_124, Int.max_value()) }])
    == [placed(scene.frame, scene.frame)]
}

test "a side names captions by their positions and not their turns, and none at its corner" {
  captions = [
    Caption(Point(50, 25), 10, 10, priority: 1),
    Caption(middle, 200, 10, priority: 4),
    Caption(Point(50, 40), 70, 25),
    Caption(Point(20, 25), 10, 10, priority: 2),
    Caption(Point(85, 25), 10, 10, priority: 3),
  ]

  expect Scene(chart, [:point(Point(80, 45))]).place_captions(captions)[2] == placed(
    Rect(10, 30, 80, 55),
    Rect(0, 30, 80, 60),
    top: :neighbors([], [0, 3]),
    right: :neighbors([0], []),
  )
}

test "a caption with no size is in the way like a point" {
  captions = [Caption(middle, 0, 0, priority: 1), Caption(middle, 30, 10)]
  answers = Scene(chart, []).place_captions(captions)
  expect answers[0]?.box == Rect(50, 30, 50, 30) and answers[1]?.box == Rect(35, 20, 65, 30)
}

test "no captions get no answers, and a frame with no area leaves each one out" {
  expect Scene(chart, [:point(middle)]).place_captions([]).is_empty()
  expect Scene(Rect(0, 0, 100, 0), []).place_captions([Caption(middle, 0, 0)]) == [none]
}

test "the README's example of captions gives what it says" {
  (a, b) = (Point(50, 30), Point(60, 30))
  scene = Scene(Rect(0, 0, 100, 60), [:point(a), :point(b)])
  captions = [Caption(a, 30, 10), Caption(b, 20, 10, priority: 1), Caption(b, 90, 40, reach: 5)]
  expect scene.place_captions(captions, gap: 2).map(answer => answer?.box)
    == [Rect(35, 32, 65, 42), Rect(50, 18, 70, 28), none]
}

test "obstacles and anchors that are outside the frame still count" {
  scene = Scene(chart, [:point(Point(500, 500)), :box(Rect(-50, -50, 300, 10))])
  anchor = Point(103, 64)  // This is exactly 5 from the frame.
  captions = [Caption(anchor, 20, 10, reach: 5), Caption(anchor, 20, 10, priority: 1, reach: 4)]
  expect scene.place_captions(captions, gap: 2)
    == [placed(Rect(78, 48, 98, 58), Rect(0, 10, 100, 60), top: :neighbors([1], [])), none]
}

test "others fit after a caption that fits nowhere" {
  captions = [Caption(middle, 51, 31, 3), Caption(middle, 60, 20, 2), Caption(middle, 20, 40, 1)]
  expect Scene(chart, [:point(middle)]).place_captions(captions) == [
    none,
    placed(Rect(20, 10, 80, 30), upper, bottom: :neighbors([0], [])),
    placed(Rect(0, 10, 20, 50), Rect(0, 0, 20, 60), right: :neighbors([], [1])),
  ]
}

test "others fit after a caption that's out of reach" {
  captions = [
    Caption(Point(10, 30), 20, 10, priority: 3, reach: 5),
    Caption(Point(10, 30), 20, 10, priority: 2),
    Caption(Point(80, 50), 30, 10, priority: 1, reach: 5),
  ]

  wall = CaptionStop.neighbors([0], [])
  expect Scene(chart, [:box(Rect(0, 0, 60, 60))]).place_captions(captions) == [
    none,
    placed(Rect(60, 25, 80, 35), Rect(60, 0, 100, 60), left: wall),
    placed(Rect(65, 45, 95, 55), Rect(60, 35, 100, 60), left: wall, top: :neighbors([], [1])),
  ]
}

test "with no reach, an anchor that's far outside the frame still gets a caption" {
  captions = [Caption(Point(5000, 30), 30, 10), Caption(Point(90, 30), 20, 10)]
  expect Scene(chart, []).place_captions(captions) == [
    placed(Rect(70, 25, 100, 35), chart),
    placed(Rect(80, 15, 100, 25), Rect(0, 0, 100, 25), bottom: :neighbors([], [0])),
  ]
}

test "a caption with no width is in the way like a line" {
  captions = [Caption(middle, 0, 10, priority: 1), Caption(middle, 30, 10)]
  expect Scene(chart, []).place_captions(captions, gap: 2) == [
    placed(Rect(50, 25, 50, 35), chart),
    placed(Rect(18, 25, 48, 35), Rect(0, 0, 50, 60), right: :neighbors([], [0])),
  ]
}

test "in a large frame, the default thickness can leave out a caption that fits" {
  (frame, diagonal) = (Rect(0, 0, 8192, 8192), Obstacle.segment(Point(0, 8192), Point(8192, 0)))
  (caption, line) = (Caption(Point(4095, 4097), 10, 4, reach: 0), CaptionStop.neighbors([0], []))
  expect Scene(frame, [diagonal]).place_captions([caption], gap: 2) == [none]
  expect Scene(frame, [diagonal], thickness: 1).place_captions([caption], gap: 2)
    == [placed(Rect(4083, 4091, 4093, 4095), Rect(0, 0, 4095, 4097), right: line, bottom: line)]
}

// So many are placed that the last ones find their stops in a tree of the obstacles.
test "captions that tile the frame name the neighbors on each side" {
  scene = Scene(chart, [:point(Point(500, 500)), :box(Rect(80, 54, 90, 60))])
  anchors = List.filled_by(100, i => Point(5 + 10 * (i % 10), 3 + 6 * (i / 10)))
  answers = scene.place_captions(anchors.map(anchor => Caption(anchor, 10, 6, reach: 0)))
  for index, at in anchors {
    centered = Rect(at.x - 5, at.y - 3, at.x + 5, at.y + 3)
    expect answers[index]?.box == if index == 98 { none } else { centered }
  }

  expect answers[88] == placed(
    Rect(80, 48, 90, 54),
    Rect(80, 48, 100, 54),
    left: :neighbors([], [87]),
    top: :neighbors([], [78, 79]),
    bottom: :neighbors([1], []),
  )

  expect answers[89] == placed(
    Rect(90, 48, 100, 54),
    Rect(90, 48, 100, 60),
    left: :neighbors([1], [88]),
    top: :neighbors([], [79]),
  )
}
