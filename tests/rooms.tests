import emptyrect { Obstacle, Point, Rect, Scene }
import ../model
import ./scenes { avoids, model_rooms, random_scene, shuffled }

const frame = Rect(0, 0, 4, 4)
const diagonal = Obstacle.segment(Point(0, 0), Point(4, 4))

test "a diagonal leaves a staircase of rooms on each side" {
  expect Scene(frame, [diagonal]).rooms() == [
    Rect(1, 0, 4, 1),
    Rect(2, 0, 4, 2),
    Rect(3, 0, 4, 3),
    Rect(0, 3, 3, 4),
    Rect(0, 2, 2, 4),
    Rect(0, 1, 1, 4),
  ]
}

test "thicker boxes make fewer steps" {
  expect Scene(frame, [diagonal], thickness: 2).rooms() == [Rect(2, 0, 4, 2), Rect(0, 2, 2, 4)]
}

test "obstacles on the border or outside it change nothing" {
  obstacles: List<Obstacle> = [
    :point(Point(0, 2)),
    :box(Rect(4, -9, 9, 9)),
    :segment(Point(-2, 2), Point(2, -2)),
    :segment(Point(0, 4), Point(4, 4)),
  ]

  expect Scene(frame, obstacles).rooms() == [frame]
}

test "the rooms are the model's, in any order of the obstacles" (seed: u64) {
  scene = random_scene(seed)
  expect scene.rooms() == model_rooms(scene)
  expect shuffled(scene, seed).rooms() == scene.rooms()
}

test "no room covers an obstacle, at any size" (within: Rect, obstacles: List<Obstacle>) {
  thickness = max(within.width(), within.height()) / 16 + 1
  for room in Scene(within, obstacles, thickness).rooms() {
    expect model.is_in_frame(model.sides_of(room), within)
    expect obstacles.all(obstacle => avoids(model.sides_of(room), obstacle))
  }
}

test "a zoomed chart has no more boxes than its visible segments need" {
  screen = Rect(0, 0, 1920, 1080)
  zigzag = List.filled_by(101, i => Point(960 * (i - 50), 500 * (i % 2)))
  segments = List.filled_by(100, i => Obstacle.segment(zigzag[i], zigzag[i + 1]))
  (whole, visible) = (Scene(screen, segments), Scene(screen, segments[50..52]))
  expect whole.rooms() == visible.rooms()
  expect whole.boxes().size == 1000
}
