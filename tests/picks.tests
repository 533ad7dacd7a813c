import emptyrect { Obstacle, Placement, Point, Rect, Scene }
import ./scenes { model_rooms, random_scene, shuffled }

const square = Rect(0, 0, 10, 10)

fn dot(x: Int, y: Int) -> Obstacle { :point(Point(x, y)) }

// Of rooms that are equally good, the one that README.md says is picked.
fn tie_winner(rooms: [Rect]) -> Rect? {
  rooms.min_by(r => ((r.left - r.right) * (r.bottom - r.top), r.top, r.left, r.bottom))
}

test "the largest room comes with its stops" {
  expect Scene(square, [dot(3, 4)]).largest() == Placement {
    room: Rect(3, 0, 10, 10),
    stops: emptyrect.Stops { left: :obstacles([0]), top: :frame, right: :frame, bottom: :frame },
  }
}

test "a frame that's flat or covered has no largest room" {
  expect Scene(square, [:box(square)]).largest() is none
  expect Scene(Rect(0, 0, 10, 0), []).largest() is none
}

test "a tie goes to the higher room, then the one further left, then the wider" {
  expect Scene(square, [:box(Rect(0, 5, 10, 5))]).largest()?.room == Rect(0, 0, 10, 5)
  expect Scene(square, [:box(Rect(5, 0, 5, 10))]).largest()?.room == Rect(0, 0, 5, 10)
  expect Scene(square, [dot(5, 5)]).largest()?.room == Rect(0, 0, 10, 5)
}

test "the largest room is the model's, in any order of the obstacles" (seed: u64) {
  scene = random_scene(seed)
  expected = tie_winner(model_rooms(scene))
  expect scene.largest()?.room == expected
  expect shuffled(scene, seed).largest()?.room == expected
}
