import random { Rng }
import ./geometry { Point }
import ./helpers { BoxRange, dot }
import ./request { is_within }

const frame = Rect(0, 0, 40, 30)

// Many are just points or lines, and some are outside the frame.
const small_boxes = BoxRange { corners: Rect(-3, -3, 40, 30), max_width: 3, max_height: 2 }

fn random_rooms(edit rng: Rng) -> (List<Rect>, Rooms) {
  boxes = List.filled_by(rng.below(60), _ => small_boxes.draw(edit rng))
  least = Dimensions(rng.below(6), rng.below(6))
  (boxes, Rooms.among(frame, boxes, least, Int.max_value()) else panic("there's no limit"))
}

test "cutting a box out leaves just the rooms that a new sweep finds" (seed: u64) {
  var rng = random.new(seed)
  var (boxes, rooms) = random_rooms(edit rng)
  for _ in 0..30 {
    box = small_boxes.draw(edit rng)
    before = rooms.tree.touching(frame)
    added = rooms.cut_out(box, Int.max_value())
    boxes.push(box)
    swept = sweep.all_rooms(frame, boxes).filter(room => rooms.least.fits_in(room.size()))
    expect rooms.tree.touching(frame).sorted_by(r => (r.bottom, r.left, -r.top)) == swept
    expect added == swept.count(room => not before.has(room))
  }
}

test "the best room is the one that a sweep picks" (seed: u64) {
  var rng = random.new(seed)
  (boxes, rooms) = random_rooms(edit rng)
  for _ in 0..10 {
    (anchor, reach) = (Point(rng.below(50) - 5, rng.below(40) - 5), rng.below(8))
    label = goal.Label { anchor, size: Dimensions(5 + rng.below(6), 5 + rng.below(6)) }
    held = Rect(anchor.x, anchor.y, anchor.x + 5, anchor.y + 5)
    nearest = Goal.near(label).best_room(frame, boxes)
    is_near = nearest is some(room) and is_within(reach, room, anchor)
    expect rooms.best(:nearest(label, none)) == nearest
    expect rooms.best(:nearest(label, reach)) == if is_near { nearest } else { none }
    expect rooms.best(:holding(held)) == Goal.holding(held).best_room(frame, boxes)
  }
}

test "the limit counts every room, even one that's too small to keep" {
  least = Dimensions(each(0, 99), 0)
  expect Rooms.among(frame, [dot(9, 9)], least, 4) is not none
  expect Rooms.among(frame, [dot(9, 9)], least, 3) is none
}

test "cutting gives up if it would add more rooms than its limit" {
  var rooms = Rooms.among(frame, [], Dimensions(0, 0), 1) else panic("there's one")
  (limit, expected) = each((4, some(4)), (3, none))
  expect rooms.cut_out(dot(9, 9), limit) == expected
}
