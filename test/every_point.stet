// Asks for far more captions than fit, as someone does who labels every point. Each call has to be
// right, and to take under 10 seconds. Most are drawn at random, and an argument sets their seed.

import emptyrect { Caption, Obstacle, PlacedCaption, Point, Rect, Scene }
import math { tau }
import random { Rng }
import tasks

const screen = Rect(0, 0, 1920, 1080)
const gap = 2
const time_limit = 10s

// The points are spread over `zoom` times the screen's width and height.
table Kind | points: Size | captions: Size | zoom: Int | reach: Size? {
  zoomed   | 100_000      | 100_000        | 20        | 30
  full     | 20_000       | 3000           | 1         | none
  dense    | 50_000       | 50_000         | 1         | 10
}

type Layout = even | cloud | clusters | trend | ring | lattice
type Sizes = alike | similar | mixed | shrinking | tiny | wide_or_tall
type Priorities = equal | listed | shuffled

fn main() -> u8 {
  seed = if Env.args() is [arg] { arg.to_u64() else panic("the seed is a number") } else { 1 }
  var rng = random.new(seed)
  var passed: List<Bool> = [zoomed_map(), full_chart(), dense_plot(), one_tiny_caption()]
  for kind in Kind.all {
    // Each kind of call meets every layout and every choice of sizes.
    var sizes = copy Sizes.all
    rng.shuffle(edit sizes)
    for i, layout in Layout.all { passed.push(drawn_call(edit rng, kind, layout, sizes[i])) }
  }

  if passed.has(false) { 1 } else { 0 }
}

fn zoomed_map() -> Bool {
  points = scatter(100_000, 38_400, 21_600)
  captions = points.map(point => Caption(point, 40, 12, reach: 30))
  answers = label_in_time("a zoomed map", points, captions) else return false
  has_placed(
    answers,
    250,
    (982, Rect(572, 1066, 612, 1078)),
    (99_983, Rect(1422, 1066, 1462, 1078)),
  )
}

fn full_chart() -> Bool {
  points = scatter(20_000, 1920, 1080)
  captions = List.filled_by(3000, i => Caption(points[i], 40 + i % 7, 12 + i % 3, priority: -i))
  answers = label_in_time("a full chart", points, captions) else return false
  has_placed(answers, 156, (0, Rect(213, 450, 253, 462)), (315, Rect(489, 252, 529, 264)))
}

fn dense_plot() -> Bool {
  points = scatter(50_000, 1920, 1080)
  captions = points.map(point => Caption(point, 20, 8, reach: 10))
  answers = label_in_time("a dense plot", points, captions) else return false
  has_placed(answers, 366, (388, Rect(799, 251, 819, 259)), (49_917, Rect(1306, 474, 1326, 482)))
}

// The last caption would fit in any room, but that mustn't make the rest look at them all.
fn one_tiny_caption() -> Bool {
  points = scatter(50_000, 1920, 1080)
  captions = points.map(point => Caption(point, 20, 8)) + [Caption(points[0], 0, 0)]
  answers = label_in_time("no reach, and one tiny caption", points, captions) else return false
  ends_as_nearest_would(points, captions, answers)
}

fn scatter(count: Size, width: Int, height: Int) -> List<Point> {
  var number = 1, points = List<Point>()
  for _ in 0..count {
    across = next_after(number)
    number = next_after(across)
    points.push(Point(across % width, number % height))
  }

  points
}

fn next_after(number: Int) -> Int { 48_271 * number % 2_147_483_647 }

fn drawn_call(edit rng: Rng, kind: Kind, layout: Layout, sizes: Sizes) -> Bool {
  points = List.filled_by(kind.points, _ => draw_point(edit rng, layout, kind.zoom))
  priorities = Priorities.all[rng.below(Priorities.all.size)]
  captions = List.filled_by(kind.captions, i => {
    (width, height) = draw_size(edit rng, sizes, i, kind.captions)
    priority = match priorities {
      :equal => 0
      :listed => -i
      :shuffled => rng.below(100)
    }

    Caption(points[i], width, height, priority, kind.reach)
  })

  name = "{kind.name}, {layout.name}, {sizes.name}, {priorities.name}"
  answers = label_in_time(name, points, captions) else return false
  ends_as_nearest_would(points, captions, answers)
}

// The screen is in the middle of the map.
fn draw_point(edit rng: Rng, layout: Layout, zoom: Int) -> Point {
  (u, v) = (rng.float() - 0.5, rng.float() - 0.5)
  (x, y) = match layout {
    :even => (u, v)
    :cloud => (bell(edit rng), bell(edit rng))
    :clusters => ((3.0 * u).round() / 3.0 + bell(edit rng) / 8.0, bell(edit rng) / 8.0)
    :trend => (u, u + v / 20.0)
    :ring => (0.4 * (tau * u).cos(), 0.4 * (tau * u).sin())
    :lattice => ((100.0 * u).round() / 100.0, (50.0 * v).round() / 50.0)
  }

  Point(position(x, screen.right, zoom), position(y, screen.bottom, zoom))
}

// A number between -0.5 and 0.5 that's usually near 0.
fn bell(edit rng: Rng) -> F64 { (rng.float() + rng.float() + rng.float()) / 3.0 - 0.5 }

fn position(from_middle: F64, extent: Int, zoom: Int) -> Int {
  extent / 2 + ((from_middle * F64(extent * zoom)).round().to_int() else panic("it's finite"))
}

fn draw_size(edit rng: Rng, sizes: Sizes, index: Int, count: Int) -> (Int, Int) {
  match sizes {
    :alike => (20, 8)
    :similar => (30 + rng.below(20), 10 + rng.below(4))
    :mixed => (rng.below(120), rng.below(40))
    :shrinking => (100 - 90 * index / count, 40 - 35 * index / count)
    :tiny => (1 + rng.below(6), 1 + rng.below(4))
    :wide_or_tall => {
      width = rng.below(80)
      (width, 80 - width)
    }
  }
}

// Whether the last caption to have its turn got what a separate pick among all the others gives.
fn ends_as_nearest_would(points: [Point], captions: [Caption], answers: [PlacedCaption?]) -> Bool {
  last = List.filled_by(captions.size, i => i).max_by(i => {
    c = captions[i]
    (-c.priority, -c.width, -c.height, c.anchor.y, c.anchor.x, i)
  }) else panic("there are captions")

  var obstacles = points.map(point => Obstacle.point(point))
  for index, answer in answers {
    if index != last and answer is some(placed) { obstacles.push(:box(placed.box)) }
  }

  Caption { anchor, width, height, reach, .. } = captions[last]
  var room = Scene(screen, obstacles).nearest(anchor, width + 2 * gap, height + 2 * gap)?.room
  if room?.closest_to(anchor) is some(near) and reach is some(limit) {
    if (near.x - anchor.x).pow(2) + (near.y - anchor.y).pow(2) > limit.pow(2) { room = none }
  }

  is_right = answers[last]?.room == room
  if not is_right {
    Console.print("  caption {last} isn't where a separate pick puts it")
  }

  is_right
}

// The limit is on CPU time, so that other work on the machine doesn't count against it.
fn label_in_time(name: Str, points: [Point], captions: [Caption]) -> List<PlacedCaption?>? {
  scene = Scene(screen, points.map(point => Obstacle.point(point)))
  (start, limits) = (Clock.monotonic(), tasks.Limits { cpu: :total(time_limit) })
  answers = tasks.isolated(
    limits: limits,
    () => scene.place_captions(captions, gap),
  ) catch tasks.StopReport(report) {
    Console.print("{name}: {report}")
    return none
  }

  placed = answers.count(answer => answer is not none)
  Console.print("{name}: {placed} placed in {(Clock.monotonic() - start).ms()} ms")
  answers
}

// Whether so many were placed, and the first and the last of them have these positions and boxes.
fn has_placed(
  answers: [PlacedCaption?],
  count: Int,
  first: (Int, Rect),
  last: (Int, Rect),
) -> Bool {
  var placed = List<(Int, Rect)>()
  for index, answer in answers {
    if answer is some(found) { placed.push((index, found.box)) }
  }

  is_right = placed.size == count and placed.first() == first and placed.last() == last
  if not is_right { Console.print("  expected {count}, from {first} to {last}") }
  is_right
}
