// Scenes whose chains are more than 1 thick. Their rooms aren't the model's, so these tests measure
// how far each answer is from the segments themselves.

import emptyrect { Grain, Obstacle, Point, Rect, Scene, Side }
import random
import ../model { Sides }
import ./scenes { avoids, random_scene, shuffled }

// The same obstacles at several thicknesses.
fn thick_scenes(seed: u64) -> List<Scene> {
  scene = random_scene(seed)
  [2, 3, 4].map(thickness => Scene(scene.frame, scene.obstacles, thickness))
}

// Whether a rectangle stays far enough from an obstacle that the obstacle mustn't block it.
fn is_well_clear(r: Sides, obstacle: Obstacle, grain: Grain) -> Bool {
  padded = model.padded(r, grain.across - 1, grain.down - 1)
  avoids(if obstacle is :segment(_, _) { padded } else { r }, obstacle)
}

// What's less than one unit from a side, on either hand.
fn strip_along(r: Sides, side: Side) -> Sides {
  match side {
    :left => Sides { ..r, left: r.left - 1, right: r.left + 1 }
    :top => Sides { ..r, top: r.top - 1, bottom: r.top + 1 }
    :right => Sides { ..r, left: r.right - 1, right: r.right + 1 }
    :bottom => Sides { ..r, top: r.bottom - 1, bottom: r.bottom + 1 }
  }
}

// The room is empty, and each side names all that it would run into, and nothing that's far off.
fn expect_snug(scene: Scene, room: Rect, grain: Grain) {
  r = model.sides_of(room)
  expect model.is_in_frame(r, scene.frame) and scene.obstacles.all(obstacle => avoids(r, obstacle))

  stops = scene.stops(room)
  for side in Side.all {
    grown = model.grown(r)[Int(side)]
    expect model.is_in_frame(grown, scene.frame) == (stops.on(side) is not :frame)
    :obstacles(named) = stops.on(side) else continue
    expect named.size > 0
    for index, obstacle in scene.obstacles {
      if not avoids(grown, obstacle) { expect named.has(index) }
      if is_well_clear(strip_along(r, side), obstacle, grain) { expect not named.has(index) }
    }
  }
}

test "each side of a room is within the thickness of its stops" (seed: u64) {
  for scene in thick_scenes(seed) {
    for room in scene.rooms() { expect_snug(scene, room, scene.grain()) }
  }
}

test "a rectangle that keeps its distance is in some room" (seed: u64) {
  for scene in thick_scenes(seed) {
    rooms = scene.rooms()
    for rect in model.rectangles_in(scene.frame) {
      r = model.sides_of(rect)
      if scene.obstacles.all(obstacle => is_well_clear(r, obstacle, scene.grain())) {
        expect rooms.any(room => model.is_in_frame(r, room))
      }
    }
  }
}

test "a box goes in its centered place whenever that keeps its distance" (seed: u64) {
  var rng = random.new(seed)
  (width, height) = (1 + rng.below(4), 1 + rng.below(4))
  for scene in [random_scene(seed)] + thick_scenes(seed) {
    for place in model.rectangles_in(scene.frame) {
      if (place.width(), place.height()) != (width, height) { continue }
      r = model.sides_of(place)
      if scene.obstacles.all(obstacle => is_well_clear(r, obstacle, scene.grain())) {
        anchor = Point(place.left + width / 2, place.top + height / 2)
        expect scene.nearest(anchor, width, height)?.box == place
      }
    }
  }
}

test "order and direction don't change a thick scene's rooms" (seed: u64) {
  for scene in thick_scenes(seed) { expect shuffled(scene, seed).rooms() == scene.rooms() }
}

test "a scene that's given another's thickness has the same grain" {
  scene = Scene(Rect(0, 0, 1_000_000, 100), [], each(none, 1, 8))
  expect Scene(scene.frame, [], scene.thickness).grain() == scene.grain()
}

test "a chain's boxes are as thick as the caller asked" {
  thickness = each(1, 2, 3, 8, 40)
  (a, b) = (Point(0, 0), each(Point(360, 120), Point(120, 360)))
  boxes = Scene(Rect(0, 0, 400, 400), [:segment(a, b)], thickness).boxes()
  expect boxes.size == 120 / thickness
  expect boxes.all(box => min(box.width(), box.height()) == thickness)
}

test "a thick chain can stop a side long before it would hit a shallow segment" {
  (frame, shallow) = (Rect(0, 0, 1000, 8), Obstacle.segment(Point(0, 0), Point(800, 8)))
  expect Scene(frame, [shallow], thickness: 1).rooms().has(Rect(100, 0, 1000, 1))
  expect Scene(frame, [shallow], thickness: 8).rooms() == [Rect(800, 0, 1000, 8)]
}

test "a thick chain can hide a place that fits, or block the whole frame" {
  (frame, diagonal) = (Rect(0, 0, 8192, 8192), Obstacle.segment(Point(0, 0), Point(8192, 8192)))
  expect Scene(frame, [diagonal]).nearest(Point(0, 0), 4095, 4097) is none
  expect Scene(frame, [diagonal], thickness: 1).nearest(Point(0, 0), 4095, 4097) is not none
  expect Scene(frame, [diagonal], thickness: 8192).largest() is none
}

test "a segment that passes just outside a corner changes nothing, however thick its chain is" {
  frame = Rect(0, 0, 9, 9)
  (a, b) = each((Point(-4, 4), Point(4, -4)), (Point(8, 12), Point(11, 3)))
  expect Scene(frame, [:segment(a, b)], thickness: each(1, 3, 100)).rooms() == [frame]
}

test "by default a diagonal has 4096 steps, however large the frame is" {
  thickness = each(1, 2, 3, 100, 244_140)
  side = 4096 * thickness
  scene = Scene(Rect(0, 0, side, side), [:segment(Point(0, 0), Point(side, side))])
  expect scene.grain() == Grain { across: thickness, down: thickness }
  expect scene.boxes().size == 4096
  expect scene.largest()?.room == Rect(side / 2, 0, side, side / 2)
}

test "by default the picks in a large frame are snug against its segments" (seed: u64) {
  var rng = random.new(seed)
  width = 8193 + rng.below(10.pow(1 + rng.below(8)))
  height = if rng.below(2) == 0 { width } else { 200 + rng.below(10.pow(1 + rng.below(8))) }
  (across, down) = (width / 50, height / 50)
  var obstacles = List<Obstacle>()
  for _ in 0..=rng.below(4) {
    a = Point(rng.below(width), rng.below(height))
    b = Point(a.x + rng.below(2 * across) - across, a.y + rng.below(2 * down) - down)
    obstacles.push(:segment(a, b))
  }

  scene = Scene(Rect(0, 0, width, height), obstacles)
  grain = Grain { across: (width + 4095) / 4096, down: (height + 4095) / 4096 }
  :segment(a, b) = obstacles[0] else panic("they're all segments")
  middle = Point((a.x + b.x) / 2, (a.y + b.y) / 2)
  for pick in [scene.largest(), scene.largest_shaped(5, 2), scene.nearest(middle, 9, 4)] {
    found = pick else panic("a few short segments leave room")
    expect_snug(scene, found.room, grain)
  }
}

test "by default a dense series in a long frame has a box for each segment" {
  zigzag = List.filled_by(100, i => Point(1000 * i, 4000 * (i % 2)))
  segments = List.filled_by(99, i => Obstacle.segment(zigzag[i], zigzag[i + 1]))
  expect Scene(Rect(0, 0, 86_400_000, 4000), segments).boxes().size == 99
}

test "by default a line across a long, low frame leaves room beside it" {
  week = 7 * 24 * 60 * 60
  wide = Scene(Rect(0, 0, week, 100), [:segment(Point(0, 100), Point(week, 0))])
  expect wide.largest()?.room == Rect(0, 0, week / 2, 50)
  tall = Scene(Rect(0, 0, 100, week), [:segment(Point(100, 0), Point(0, week))])
  expect tall.largest()?.room == Rect(0, 0, 50, week / 2)
}
