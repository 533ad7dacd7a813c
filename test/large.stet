// Runs large and awkward scenes through each call, checks the answers, and prints the times. Most
// of these scenes would take minutes if the sweep were quadratic. An argument sets their size.

import emptyrect { Caption, Obstacle, Point, Rect, Scene }
import random

const huge = Rect(0, 0, 1_000_000_000, 1_000_000_000)
const screen = Rect(0, 0, 1920, 1080)

fn main() {
  n = if Env.args() is [size] { size.to_int() else panic("the size is a number") } else { 100_000 }
  side = n.isqrt()

  run("scattered points", scattered(huge, n), none)
  run("points on a screen", scattered(screen, n), none)
  run("a noisy line chart", line_chart(n), none)
  run("a zoomed line chart", zoomed_chart(n), none)
  run("long segments", stripes(n / 10_000), none)
  run("a grid", grid(side), 2 * (side + 1))
  run("a diagonal of points", diagonal(n), 4 * n)
  run("bars across a comb", comb(n / 2), n / 2 + 3)
  run("facing staircases", staircases(3 * side), none)
}

fn run(name: Str, scene: Scene, expected_rooms: Int?) {
  start = Clock.monotonic()
  rooms = scene.rooms()
  listed = Clock.monotonic()
  largest = scene.largest() else panic("{name}: there's no largest room")
  picked = Clock.monotonic()
  Console.print(
    "{name}: {scene.obstacles.size} obstacles, {rooms.size} rooms, listed in {(listed - start).ms()} ms, largest in {(picked - listed).ms()} ms"
  )

  if expected_rooms is some(count) and rooms.size != count {
    panic("{name}: expected {count} rooms")
  }

  if rooms.any(room => room.area() > largest.room.area()) { panic("{name}: a room is larger") }

  square = scene.largest_shaped(1, 1) else panic("{name}: there's no square")
  side = square.box.width()
  if rooms.any(room => min(room.width(), room.height()) > side) {
    panic("{name}: a square is larger")
  }

  nearest = scene.nearest(Point(0, 0), side, side) else panic("{name}: the square doesn't fit")
  if scene.place_captions([Caption(Point(0, 0), side, side)])[0]?.room != nearest.room {
    panic("{name}: a lone caption isn't in the nearest room")
  }

  // A room's corner is free, so a small box stays there, however many larger rooms are as near.
  room = rooms[rooms.size / 2]
  (x, y) = (room.left, room.top)
  if scene.nearest(Point(x, y), 1, 1)?.box != Rect(x, y, x + 1, y + 1) {
    panic("{name}: a box was pushed out of its centered place")
  }
}

fn scattered(frame: Rect, n: Int) -> Scene {
  var rng = random.new(1)
  of_points(frame, List.filled_by(n, _ => Point(rng.below(frame.right), rng.below(frame.bottom))))
}

fn line_chart(n: Int) -> Scene {
  var rng = random.new(2)
  samples = List.filled_by(n + 1, i => Point(i * screen.right / n, i * 700 / n + rng.below(300)))
  Scene(screen, List.filled_by(n, i => Obstacle.segment(samples[i], samples[i + 1])))
}

// Only two of its segments are on the screen.
fn zoomed_chart(n: Int) -> Scene {
  samples = List.filled_by(n + 1, i => Point(960 * (i - n / 2), 500 * (i % 2)))
  Scene(screen, List.filled_by(n, i => Obstacle.segment(samples[i], samples[i + 1])))
}

// Parallel diagonals across the whole frame, whose chains have the default thickness.
fn stripes(n: Int) -> Scene {
  gap = huge.right / (20 * (n + 1))  // Far apart, they would leave millions of rooms.
  Scene(
    huge,
    List.filled_by(
      n,
      i => Obstacle.segment(Point(0, i * gap), Point(huge.right - i * gap, huge.bottom)),
    ),
  )
}

// Many obstacles share each row and each column.
fn grid(side: Int) -> Scene {
  of_points(huge, List.filled_by(side * side, i => Point(1 + i % side, 1 + i / side)))
}

// There are n + 1 rooms above it, below it, across it and down it, and four of those are counted
// twice. The rooms on the frame's bottom nest n deep.
fn diagonal(n: Int) -> Scene { of_points(huge, List.filled_by(n, i => Point(1 + i, 1 + i))) }

// Each bar crosses every tooth, and hangs lower than the last without leaving a room.
fn comb(n: Int) -> Scene {
  teeth = List.filled_by(n, i => Obstacle.box(Rect(1 + i, 1, 1 + i, 3 * n)))
  bars = List.filled_by(n, i => Obstacle.box(Rect(0, 1 + i, huge.right, 2 + i)))
  Scene(huge, teeth + bars)
}

// Each step of one staircase makes a room with each step of the other.
fn staircases(n: Int) -> Scene {
  upper = List.filled_by(n, i => Point(1 + i, n - i))
  lower = List.filled_by(n, i => Point(n + 1 + i, 2 * n - i))
  of_points(huge, upper + lower)
}

fn of_points(frame: Rect, points: [Point]) -> Scene {
  Scene(frame, points.map(point => Obstacle.point(point)))
}
