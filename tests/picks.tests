import emptyrect { Obstacle, Placement, Point, Rect, Scene }
import ./scenes { model_rooms, random_scene, shuffled }

const square = Rect(0, 0, 10, 10)

fn dot(x: Int, y: Int) -> Obstacle { :point(Point(x, y)) }

// Of rooms that are equally good, the one that README.md says is picked.
fn tie_winner(rooms: [Rect]) -> Rect? {
  rooms.min_by(r => ((r.left - r.right) * (r.bottom - r.top), r.top, r.left, r.bottom))
}

test "the largest room comes with its stops" {
  expect Scene(square, [dot(3, 4)]).largest() == Placement {
    room: Rect(3, 0, 10, 10),
    box: Rect(3, 0, 10, 10),
    stops: emptyrect.Stops { left: :obstacles([0]), top: :frame, right: :frame, bottom: :frame },
  }
}

test "a frame that's flat or covered has no largest room" {
  expect Scene(square, [:box(square)]).largest() is none
  expect Scene(Rect(0, 0, 10, 0), []).largest() is none
}

test "a tie goes to the higher room, then the one further left, then the wider" {
  expect Scene(square, [:box(Rect(0, 5, 10, 5))]).largest()?.room == Rect(0, 0, 10, 5)
  expect Scene(square, [:box(Rect(5, 0, 5, 10))]).largest()?.room == Rect(0, 0, 5, 10)
  expect Scene(square, [dot(5, 5)]).largest()?.room == Rect(0, 0, 10, 5)
}

test "the largest room is the model's, in any order of the obstacles" (seed: u64) {
  scene = random_scene(seed)
  expected = tie_winner(model_rooms(scene))
  expect scene.largest()?.room == expected
  expect shuffled(scene, seed).largest()?.room == expected
}

test "a banner and a tower go in different rooms" {
  scene = Scene(square, [dot(3, 4)])
  banner = scene.largest_shaped(5, 1) else panic("there's a room")
  expect (banner.room, banner.box) == (Rect(0, 4, 10, 10), Rect(0, 6, 10, 8))
  tower = scene.largest_shaped(1, 5) else panic("there's a room")
  expect (tower.room, tower.box) == (Rect(3, 0, 10, 10), Rect(5, 0, 7, 10))
}

test "shaped boxes are compared before they're rounded" {
  // These hold boxes of 5 by 1.25 and 4 by 1. Both are 1 high when rounded, and the second room is
  // larger.
  scene = Scene(square, [:box(Rect(5, 0, 6, 10)), :box(Rect(0, 2, 5, 10))])
  expect scene.largest_shaped(4, 1)?.box == Rect(0, 1, 5, 2)
}

test "the most extreme proportions don't overflow in the largest frame" {
  far = 1_000_000_000
  scene = Scene(Rect(-far, -far, far, far), [])
  expect scene.largest_shaped(2 * far, 2 * far)?.box == scene.frame
  expect scene.largest_shaped(2 * far, 1)?.box == Rect(-far, 0, far, 1)
}

type Term = Int where 1 <= it <= 5

test "the shaped room is the model's, in any order" (seed: u64, width: Term, height: Term) {
  scene = random_scene(seed)

  // Shrinks a box in sixtieths, which every Term divides, until some room holds it.
  var holding = model_rooms(scene), sixtieths = 600
  while sixtieths > 0 and not holding.any(room => holds(room, width, height, sixtieths)) {
    sixtieths -= 1
  }

  holding.retain(room => holds(room, width, height, sixtieths))
  found = scene.largest_shaped(width, height)
  expect found?.room == tie_winner(holding)
  expect shuffled(scene, seed).largest_shaped(width, height)?.room == found?.room
  if found is some(Placement { room, box, .. }) {
    expect (box.width(), box.height()) == (width * sixtieths / 60, height * sixtieths / 60)
    expect ((box.left - room.left) - (room.right - box.right)).abs() <= 1
    expect ((box.top - room.top) - (room.bottom - box.bottom)).abs() <= 1
    middle = Point(room.left + room.width() / 2, room.top + room.height() / 2)
    expect box == best_centered(room, box.width(), box.height(), middle)
  }
}

fn holds(room: Rect, width: Int, height: Int, sixtieths: Int) -> Bool {
  width * sixtieths <= room.width() * 60 and height * sixtieths <= room.height() * 60
}

test "a caption goes in the nearest room that's big enough" {
  scene = Scene(square, [:box(Rect(2, 0, 6, 10))])
  expect scene.nearest(Point(3, 5), 2, 2)?.box == Rect(0, 4, 2, 6)
  expect scene.nearest(Point(3, 5), 3, 2)?.box == Rect(6, 4, 9, 6)
  expect scene.nearest(Point(3, 5), 4, 10)?.box == Rect(6, 0, 10, 10)
  expect scene.nearest(Point(3, 5), 5, 1) is none
}

test "of rooms that touch the anchor the largest wins, though another would center the box" {
  scene = Scene(Rect(0, 0, 100, 100), [dot(40, 5)])
  expect scene.rooms().any(room => room.contains(Rect(45, 0, 55, 10)))
  expect scene.nearest(Point(50, 5), 10, 10)?.box == Rect(45, 5, 55, 15)
}

test "the README's example gives what it says" {
  scene = Scene(Rect(0, 0, 100, 60), [
    :point(Point(80, 45)),
    :box(Rect(0, 0, 30, 10)),
    :segment(Point(0, 60), Point(100, 10)),
  ])

  caption = scene.nearest(Point(80, 45), 30, 12) else panic("it fits")
  expect caption.box == Rect(65, 45, 95, 57) and caption.stops.top == :obstacles([0, 2])

  // The segment passes through the top left corner.
  expect caption.room == Rect(30, 45, 100, 60)
}

test "the anchor may be as far from the room as coordinates go" {
  far = 1_000_000_000
  corner = Rect(far - 1, far - 1, far, far)
  expect Scene(corner, []).nearest(Point(-far, -far), 1, 1)?.box == corner
}

type Near = Int where -8 <= it <= 8
type Short = Int where 0 <= it <= 5

test "the nearest room is the model's, in any order" (
  seed: u64,
  at: (Near, Near),
  size: (Short, Short),
) {
  scene = random_scene(seed)
  anchor = Point(at.0, at.1)
  fitting = model_rooms(scene).filter(room => holds(room, size.0, size.1, 60))
  least = fitting.map(room => distance(anchor, room)).min()

  found = scene.nearest(anchor, size.0, size.1)
  expect found?.room == tie_winner(fitting.filter(room => distance(anchor, room) == least))
  expect shuffled(scene, seed).nearest(anchor, size.0, size.1)?.room == found?.room
  if found is some(Placement { room, box, .. }) {
    expect room.contains(box) and (box.width(), box.height()) == (size.0, size.1)
    expect distance(anchor, box) == least
    expect box == best_centered(room, size.0, size.1, anchor)
  }
}

test "a box of odd size has its extra unit to the right of the anchor and below it" {
  scene = Scene(Rect(-10, -10, 10, 10), [])
  (x, y) = (each(-4, 0, 5), each(-5, 0, 4))
  expect scene.nearest(Point(x, y), 3, 5)?.box == Rect(x - 1, y - 2, x + 2, y + 3)
  expect scene.nearest(Point(x, y), 1, 1)?.box == Rect(x, y, x + 1, y + 1)
}

test "a box that a side pushes off center is still centered the other way" {
  scene = Scene(square, [])
  expect scene.nearest(Point(1, 5), 5, 3)?.box == Rect(0, 4, 5, 7)
  expect scene.nearest(Point(5, 20), 5, 3)?.box == Rect(3, 7, 8, 10)
}

// Tries a box in every place in the room, and keeps the one whose middle is nearest to `center`. Of
// equals, that's the one further right, and then the lower.
fn best_centered(room: Rect, width: Int, height: Int, center: Point) -> Rect? {
  var boxes = List<Rect>()
  for left in room.left..=room.right - width {
    for top in room.top..=room.bottom - height {
      boxes.push(Rect(left, top, left + width, top + height))
    }
  }

  boxes.min_by(box => {
    (across, down) = (box.left + box.right - 2 * center.x, box.top + box.bottom - 2 * center.y)
    (across.pow(2) + down.pow(2), -box.left, -box.top)
  })
}

// The least squared distance to any grid point of the rectangle.
fn distance(from: Point, rect: Rect) -> Int {
  var least = Int.max_value()
  for x in rect.left..=rect.right {
    for y in rect.top..=rect.bottom {
      least = min(least, (x - from.x).pow(2) + (y - from.y).pow(2))
    }
  }

  least
}
