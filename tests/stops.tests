import emptyrect { Obstacle, Point, Rect, Scene, Side, Stop, Stops }
import ../model
import ./scenes { avoids, random_scene }

test "a side names all that it rests on, and nothing that only meets its corner" {
  obstacles: List<Obstacle> = [
    :point(Point(6, 2)),
    :box(Rect(-3, 5, 2, 7)),
    :point(Point(6, 5)),
    :segment(Point(9, 1), Point(6, 4)),
    :point(Point(0, 3)),
  ]

  scene = Scene(Rect(0, 0, 10, 10), obstacles)
  room = Rect(0, 0, 6, 5)
  expect scene.rooms().has(room)
  expect scene.stops(room)
    == Stops { left: :frame, top: :frame, right: :obstacles([0, 3]), bottom: :obstacles([1]) }
}

test "a slanted segment through a corner stops both sides, unless it only points at the room" {
  (frame, room) = (Rect(0, 0, 4, 4), Rect(2, 0, 4, 2))
  passing = Scene(frame, [:segment(Point(0, 0), Point(4, 4))]).stops(room)
  expect passing.left == :obstacles([0]) and passing.bottom == :obstacles([0])
  pointing = Scene(frame, [:segment(Point(0, 4), Point(2, 2))]).stops(room)
  expect pointing.left == :obstacles([]) and pointing.bottom == :obstacles([])
}

test "a side's stops are just what it would run into if it moved out" (seed: u64) {
  scene = random_scene(seed)
  indexes = List.filled_by(scene.obstacles.size, index => Size(index))
  for room in scene.rooms() {
    expected = model.grown(model.sides_of(room)).map(grown => {
      if not model.is_in_frame(grown, scene.frame) { return Stop.frame }
      Stop.obstacles(indexes.filter(index => not avoids(grown, scene.obstacles[index])))
    })

    stops = scene.stops(room)
    expect expected == [stops.left, stops.top, stops.right, stops.bottom]
    expect expected == Side.all.map(side => stops.on(side))
    expect not expected.has(:obstacles([]))
  }
}

test "a side on the frame names only the frame, and one that rests on nothing names nothing" {
  scene = Scene(Rect(0, 0, 10, 10), [:box(Rect(-5, 0, 0, 10))])
  stops = scene.stops(Rect(0, 0, 4, 10))
  expect stops.left == :frame and stops.right == :obstacles([])
}

test "a place that's given four times is one obstacle to the rooms, and four to the stops" {
  at = Point(30, 30)
  scene = Scene(Rect(0, 0, 100, 60), [
    :point(at),
    :point(at),
    :segment(at, at),
    :box(Rect(30, 30, 30, 30)),
  ])
  expect scene.rooms().size == 4
  largest = scene.largest() else panic("there's a room")
  expect largest.room == Rect(30, 0, 100, 60)
  expect largest.stops
    == Stops { left: :obstacles([0, 1, 2, 3]), top: :frame, right: :frame, bottom: :frame }
}
