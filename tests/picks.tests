import emptyrect { Placement, Point, Rect, Scene, Stops }
import ../helpers { far }
import ./scenes { model_rooms, random_scene, shuffled }

const square = Rect(0, 0, 10, 10)

// Of rooms that are equally good, the one that README.md says is picked.
fn tie_winner(rooms: [Rect]) -> Rect? {
  rooms.min_by(r => ((r.left - r.right) * (r.bottom - r.top), r.top, r.left, r.bottom))
}

test "the largest room comes with its stops" {
  expect Scene(square, [:point(Point(3, 4))]).largest() == Placement {
    room: Rect(3, 0, 10, 10),
    box: Rect(3, 0, 10, 10),
    stops: Stops { left: :obstacles([0]), top: :frame, right: :frame, bottom: :frame },
  }
}

test "a frame that's flat or covered has no largest room" {
  expect Scene(square, [:box(square)]).largest() is none
  expect Scene(Rect(0, 0, 10, 0), []).largest() is none
}

test "a tie goes to the higher room, then the one further left, then the wider" {
  expect Scene(square, [:box(Rect(0, 5, 10, 5))]).largest()?.room == Rect(0, 0, 10, 5)
  expect Scene(square, [:box(Rect(5, 0, 5, 10))]).largest()?.room == Rect(0, 0, 5, 10)
  expect Scene(square, [:point(Point(5, 5))]).largest()?.room == Rect(0, 0, 10, 5)
}

test "the largest room is the model's, in any order of the obstacles" (seed: u64) {
  scene = random_scene(seed)
  expected = tie_winner(model_rooms(scene))
  expect scene.largest()?.room == expected
  expect shuffled(scene, seed).largest()?.room == expected
}

test "a banner and a tower go in different rooms" {
  scene = Scene(square, [:point(Point(3, 4))])
  banner = scene.largest_shaped(5, 1) else panic("there's a room")
  expect (banner.room, banner.box) == (Rect(0, 4, 10, 10), Rect(0, 6, 10, 8))
  tower = scene.largest_shaped(1, 5) else panic("there's a room")
  expect (tower.room, tower.box) == (Rect(3, 0, 10, 10), Rect(5, 0, 7, 10))
}

test "shaped boxes are compared before they're rounded" {
  // These hold boxes of 5 by 1.25 and 4 by 1. Both are 1 high when rounded, and the second room is
  // larger.
  scene = Scene(square, [:box(Rect(5, 0, 6, 10)), :box(Rect(0, 2, 5, 10))])
  expect scene.largest_shaped(4, 1)?.box == Rect(0, 1, 5, 2)
}

test "the most extreme proportions don't overflow in the largest frame" {
  scene = Scene(Rect(-far, -far, far, far), [])
  expect scene.largest_shaped(2 * far, 2 * far)?.box == scene.frame
  expect scene.largest_shaped(2 * far, 1)?.box == Rect(-far, 0, far, 1)
}

test "extreme proportions leave a box with no height or no width" {
  scene = Scene(Rect(0, 0, 100, 60), [])
  stops = Stops { left: :frame, top: :frame, right: :frame, bottom: :frame }
  expect scene.largest_shaped(200, 1)
    == Placement { room: scene.frame, box: Rect(0, 30, 100, 30), stops }
  expect scene.largest_shaped(1, 200)
    == Placement { room: scene.frame, box: Rect(50, 0, 50, 60), stops }
}

type Term = Int where 1 <= it <= 5

test "the shaped room is the model's, in any order" (seed: u64, width: Term, height: Term) {
  scene = random_scene(seed)

  // Shrinks a box in sixtieths, which every Term divides, until some room holds it.
  var holding = model_rooms(scene), sixtieths = 600
  while sixtieths > 0 and not holding.any(room => holds(room, width, height, sixtieths)) {
    sixtieths -= 1
  }

  holding.retain(room => holds(room, width, height, sixtieths))
  found = scene.largest_shaped(width, height)
  expect found?.room == tie_winner(holding)
  expect shuffled(scene, seed).largest_shaped(width, height)?.room == found?.room
  if found is some(Placement { room, box, .. }) {
    expect (box.width(), box.height()) == (width * sixtieths / 60, height * sixtieths / 60)
    expect ((box.left - room.left) - (room.right - box.right)).abs() <= 1
    expect ((box.top - room.top) - (room.bottom - box.bottom)).abs() <= 1
    middle = Point(room.left + room.width() / 2, room.top + room.height() / 2)
    expect box == best_centered(room, box.width(), box.height(), middle)
  }
}

fn holds(room: Rect, width: Int, height: Int, sixtieths: Int) -> Bool {
  width * sixtieths <= room.width() * 60 and height * sixtieths <= room.height() * 60
}

test "a caption goes in the nearest room that's big enough" {
  scene = Scene(square, [:box(Rect(2, 0, 6, 10))])
  expect scene.nearest(Point(3, 5), 2, 2)?.box == Rect(0, 4, 2, 6)
  expect scene.nearest(Point(3, 5), 3, 2)?.box == Rect(6, 4, 9, 6)
  expect scene.nearest(Point(3, 5), 4, 10)?.box == Rect(6, 0, 10, 10)
  expect scene.nearest(Point(3, 5), 5, 1) is none
}

// The room and the box that `nearest` picks.
fn room_and_box(scene: Scene, anchor: Point, width: Size, height: Size) -> (Rect, Rect) {
  found = scene.nearest(anchor, width, height) else panic("it fits")
  (found.room, found.box)
}

test "a box goes in its centered place if that's free, though a larger room is as near" {
  expect Scene(Rect(0, 0, 100, 100), [:point(Point(40, 5))]).nearest(Point(50, 5), 10, 10)
    == Placement {
      room: Rect(40, 0, 100, 100),
      box: Rect(45, 0, 55, 10),
      stops: Stops { left: :obstacles([0]), top: :frame, right: :frame, bottom: :frame },
    }
}

test "a wide caption goes above its data point, and not beside it" {
  scene = Scene(Rect(0, 0, 100, 60), [:point(Point(80, 30))])
  expect room_and_box(scene, Point(80, 30), 30, 12) == (Rect(0, 0, 100, 30), Rect(65, 18, 95, 30))
}

test "a nearer room wins, though another would shift the box less" {
  scene = Scene(Rect(0, 0, 100, 100), [:box(Rect(0, 0, 50, 52))])
  expect room_and_box(scene, Point(50, 50), 40, 4) == (Rect(50, 0, 100, 100), Rect(50, 48, 90, 52))
}

test "a shift of 3 across and 4 down is less than one of 6 down" {
  scene = Scene(Rect(0, 0, 40, 40), [:point(Point(26, 18)), :point(Point(18, 20))])
  expect room_and_box(scene, Point(20, 20), 10, 12) == (Rect(18, 18, 40, 40), Rect(18, 18, 28, 30))
}

test "a shift of 7 across is less than one of 6 across and 5 down" {
  scene = Scene(Rect(0, 0, 40, 40), [:point(Point(21, 17)), :point(Point(22, 28))])
  expect room_and_box(scene, Point(20, 20), 16, 16) == (Rect(0, 0, 21, 40), Rect(5, 12, 21, 28))
}

test "an odd size is shifted from a place that has its extra unit below or on the right" {
  wide = Scene(Rect(0, 0, 40, 40), [:point(Point(15, 20))])
  expect room_and_box(wide, Point(20, 20), 16, 5) == (Rect(0, 20, 40, 40), Rect(12, 20, 28, 25))
  tall = Scene(Rect(0, 0, 40, 40), [:point(Point(20, 15))])
  expect room_and_box(tall, Point(20, 20), 5, 16) == (Rect(20, 0, 40, 40), Rect(20, 12, 25, 28))
}

test "the shift decides between rooms that are equally far, at the limits of the coordinates" {
  scene = Scene(Rect(-far, -far, far, far), [:box(Rect(-far, -far, far - 100, far - 100))])
  expect room_and_box(scene, Point(-far, -far), 30, 12)
    == (Rect(-far, far - 100, far, far), Rect(-far, far - 100, -far + 30, far - 88))

  expect room_and_box(scene, Point(-far, -far), 12, 30)
    == (Rect(far - 100, -far, far, far), Rect(far - 100, -far, far - 88, -far + 30))
}

test "huge shifts are told apart when their squares differ by 1" {
  // Both rooms shift the box by 2 * far - 99 one way. The one on the right, which would win a tie,
  // also shifts it down by 1.
  scene = Scene(Rect(-far, -far, far, far - 50), [:box(Rect(-far, -far, far - 99, far - 100))])
  expect scene.largest()?.room == Rect(far - 99, -far, far, far - 50)
  expect scene.nearest(Point(1 - far, -far), 2, 2)?.room == Rect(-far, far - 100, far, far - 50)
}

test "a box may be as large as the largest frame, and a larger one doesn't fit" {
  scene = Scene(Rect(-far, -far, far, far), [])
  anchor = Point(each(-far, far), each(-far, far))
  expect scene.nearest(anchor, 2 * far, 2 * far)?.box == scene.frame
  expect scene.nearest(anchor, each(2 * far + 1, 1 << 56), 1) is none
}

test "the README's example gives what it says" {
  scene = Scene(Rect(0, 0, 100, 60), [
    :point(Point(80, 45)),
    :box(Rect(0, 0, 30, 10)),
    :segment(Point(0, 60), Point(100, 10)),
  ])

  caption = scene.nearest(Point(80, 45), 30, 12) else panic("it fits")
  expect caption.box == Rect(65, 45, 95, 57) and caption.stops.top == :obstacles([0, 2])

  // The segment passes through the top left corner.
  expect caption.room == Rect(30, 45, 100, 60)
}

test "the anchor may be as far from the room as coordinates go" {
  corner = Rect(far - 1, far - 1, far, far)
  expect Scene(corner, []).nearest(Point(-far, -far), 1, 1)?.box == corner
}

type Near = Int where -8 <= it <= 8
type Short = Int where 0 <= it <= 5

test "the nearest room is the model's, in any order" (
  seed: u64,
  at: (Near, Near),
  size: (Short, Short),
) {
  scene = random_scene(seed)
  anchor = Point(at.0, at.1)
  fitting = model_rooms(scene).filter(room => holds(room, size.0, size.1, 60))
  least = fitting.map(room => distance(anchor, room)).min()
  nearest = fitting.filter(room => distance(anchor, room) == least)
  least_shift = nearest.map(room => shift(room, size.0, size.1, anchor)).min()
  tied = nearest.filter(room => shift(room, size.0, size.1, anchor) == least_shift)

  found = scene.nearest(anchor, size.0, size.1)
  expect found?.room == tie_winner(tied)
  reordered = shuffled(scene, seed).nearest(anchor, size.0, size.1)
  expect reordered?.room == found?.room and reordered?.box == found?.box
  if found is some(Placement { room, box, .. }) {
    expect room.contains(box) and (box.width(), box.height()) == (size.0, size.1)
    expect distance(anchor, box) == least
    expect box == best_centered(room, size.0, size.1, anchor)
  }
}

test "a box of odd size has its extra unit to the right of the anchor and below it" {
  scene = Scene(Rect(-10, -10, 10, 10), [])
  (x, y) = (each(-4, 0, 5), each(-5, 0, 4))
  expect scene.nearest(Point(x, y), 3, 5)?.box == Rect(x - 1, y - 2, x + 2, y + 3)
  expect scene.nearest(Point(x, y), 1, 1)?.box == Rect(x, y, x + 1, y + 1)
}

test "a box that a side pushes off center is still centered the other way" {
  scene = Scene(square, [])
  expect scene.nearest(Point(1, 5), 5, 3)?.box == Rect(0, 4, 5, 7)
  expect scene.nearest(Point(5, 20), 5, 3)?.box == Rect(3, 7, 8, 10)
}

// Tries a box in every place in the room, and keeps the one whose middle is nearest to `center`. Of
// equals, that's the one further right, and then the lower.
fn best_centered(room: Rect, width: Int, height: Int, center: Point) -> Rect? {
  var boxes = List<Rect>()
  for left in room.left..=room.right - width {
    for top in room.top..=room.bottom - height {
      boxes.push(Rect(left, top, left + width, top + height))
    }
  }

  boxes.min_by(box => {
    (across, down) = (box.left + box.right - 2 * center.x, box.top + box.bottom - 2 * center.y)
    (across.pow(2) + down.pow(2), -box.left, -box.top)
  })
}

// The square of how far a room's box is from where it would go if nothing were in its way.
fn shift(room: Rect, width: Int, height: Int, anchor: Point) -> Int {
  open = Rect(anchor.x - width, anchor.y - height, anchor.x + width, anchor.y + height)
  centered = best_centered(open, width, height, anchor) else panic("that's twice the box's size")
  box = best_centered(room, width, height, anchor) else panic("the room holds the box")
  (box.left - centered.left).pow(2) + (box.top - centered.top).pow(2)
}

// The least squared distance to any grid point of the rectangle.
fn distance(from: Point, rect: Rect) -> Int {
  var least = Int.max_value()
  for x in rect.left..=rect.right {
    for y in rect.top..=rect.bottom {
      least = min(least, (x - from.x).pow(2) + (y - from.y).pow(2))
    }
  }

  least
}
