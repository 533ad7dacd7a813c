// Asks for far more captions than fit, as someone does who labels every point. Each call has to be
// right, and to take under 10 seconds.

import emptyrect { Caption, Obstacle, PlacedCaption, Point, Rect, Scene }
import tasks

const screen = Rect(0, 0, 1920, 1080)
const gap = 2
const time_limit = 10s

fn main() -> u8 {
  passed = [zoomed_map(), full_chart(), dense_plot()]
  if passed.has(false) { 1 } else { 0 }
}

fn zoomed_map() -> Bool {
  points = scatter(100_000, 38_400, 21_600)
  captions = points.map(point => Caption(point, 40, 12, reach: 30))
  answers = label_in_time("a zoomed map", points, captions) else return false
  has_placed(
    answers,
    250,
    (982, Rect(572, 1066, 612, 1078)),
    (99_983, Rect(1422, 1066, 1462, 1078)),
  )
}

fn full_chart() -> Bool {
  points = scatter(20_000, 1920, 1080)
  captions = List.filled_by(3000, i => Caption(points[i], 40 + i % 7, 12 + i % 3, priority: -i))
  answers = label_in_time("a full chart", points, captions) else return false
  has_placed(answers, 156, (0, Rect(213, 450, 253, 462)), (315, Rect(489, 252, 529, 264)))
}

fn dense_plot() -> Bool {
  points = scatter(50_000, 1920, 1080)
  captions = points.map(point => Caption(point, 20, 8, reach: 10))
  answers = label_in_time("a dense plot", points, captions) else return false
  has_placed(answers, 366, (388, Rect(799, 251, 819, 259)), (49_917, Rect(1306, 474, 1326, 482)))
}

fn scatter(count: Size, width: Int, height: Int) -> List<Point> {
  var number = 1, points = List<Point>()
  for _ in 0..count {
    across = next_after(number)
    number = next_after(across)
    points.push(Point(across % width, number % height))
  }

  points
}

fn next_after(number: Int) -> Int { 48_271 * number % 2_147_483_647 }

// The limit is on CPU time, so that other work on the machine doesn't count against it.
fn label_in_time(name: Str, points: [Point], captions: [Caption]) -> List<PlacedCaption?>? {
  scene = Scene(screen, points.map(point => Obstacle.point(point)))
  (start, limits) = (Clock.monotonic(), tasks.Limits { cpu: :total(time_limit) })
  answers = tasks.isolated(
    limits: limits,
    () => scene.place_captions(captions, gap),
  ) catch tasks.StopReport(report) {
    Console.print("{name}: {report}")
    return none
  }

  placed = answers.count(answer => answer is not none)
  Console.print("{name}: {placed} placed in {(Clock.monotonic() - start).ms()} ms")
  answers
}

// Whether so many were placed, and the first and the last of them have these positions and boxes.
fn has_placed(
  answers: [PlacedCaption?],
  count: Int,
  first: (Int, Rect),
  last: (Int, Rect),
) -> Bool {
  var placed = List<(Int, Rect)>()
  for index, answer in answers {
    if answer is some(found) { placed.push((index, found.box)) }
  }

  is_right = placed.size == count and placed.first() == first and placed.last() == last
  if not is_right { Console.print("  expected {count}, from {first} to {last}") }
  is_right
}
