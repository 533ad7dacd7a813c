// Compares `place_captions` with a slow model that asks `rooms` or `nearest` for one caption at a
// time.

import emptyrect { Caption, CaptionStop, CaptionStops, PlacedCaption, Rect, Scene, Stop }
import ../model
import ./random_captions { each_kind_of_captions }
import ./scenes { crowded_scene, small_scene }

fn one_by_one(scene: Scene, captions: [Caption], gap: Int) -> List<PlacedCaption?> {
  var waiting = List.filled_by(captions.size, index => Size(index)).sorted_by(index => {
    last = captions[index].last_box else return (rank(captions[index]), (1, 0, 0, 0, 0))
    (rank(captions[index]), (0, Int(last.top), Int(last.left), Int(last.right), Int(last.bottom)))
  })

  var answers = List<PlacedCaption?>.filled(captions.size, none)
  var obstacles = copy scene.obstacles, placed = List<Size>()
  while waiting.first() is some(first) {
    // Of the captions that are tied for this turn, one that can stay gets it.
    so_far = Scene(scene.frame, obstacles, scene.thickness)
    staying = waiting.find_where(other => {
      rank(captions[other]) == rank(captions[first])
        and stay(so_far, captions[other], gap) is not none
    })

    index = waiting.remove(staying else 0)
    c = captions[index]
    (room, box) = (stay(so_far, c, gap) else place_afresh(so_far, c, gap)) else continue
    stops = so_far.stops(room)
    answers[index] = PlacedCaption {
      room,
      box,
      stops: CaptionStops {
        left: split(stops.left, scene.obstacles.size, placed),
        top: split(stops.top, scene.obstacles.size, placed),
        right: split(stops.right, scene.obstacles.size, placed),
        bottom: split(stops.bottom, scene.obstacles.size, placed),
      },
    }

    obstacles.push(:box(box))
    placed.push(index)
  }

  answers
}

fn rank(c: Caption) -> (Int, Int, Int, Int, Int, Int) {
  (-c.priority, -c.width, -c.height, c.anchor.y, c.anchor.x, c.reach else Int.max_value())
}

// The largest room that holds the caption's padded last box, and that box, if it stays.
fn stay(scene: Scene, c: Caption, gap: Int) -> (Rect, Rect)? {
  last = try c.last_box
  padded = Rect(last.left - gap, last.top - gap, last.right + gap, last.bottom + gap)
  if (last.right - last.left, last.bottom - last.top) != (c.width, c.height) { return none }
  if is_too_far(padded, c) { return none }

  around = scene.rooms().filter(room => model.is_in_frame(model.sides_of(padded), room))
  room = try around.min_by(r => ((r.left - r.right) * (r.bottom - r.top), r.top, r.left, -r.right))
  (room, last)
}

fn place_afresh(scene: Scene, c: Caption, gap: Int) -> (Rect, Rect)? {
  found = try scene.nearest(c.anchor, c.width + 2 * gap, c.height + 2 * gap)
  padded = found.box
  if is_too_far(padded, c) { return none }
  (found.room, Rect(padded.left + gap, padded.top + gap, padded.right - gap, padded.bottom - gap))
}

fn is_too_far(padded: Rect, c: Caption) -> Bool {
  across = max(max(padded.left - c.anchor.x, c.anchor.x - padded.right), 0)
  down = max(max(padded.top - c.anchor.y, c.anchor.y - padded.bottom), 0)
  c.reach is some(reach) and across.pow(2) + down.pow(2) > reach.pow(2)
}

// Tells the scene's own obstacles, which come first, from the captions that were added to them.
fn split(stop: Stop, own: Size, placed: [Size]) -> CaptionStop {
  :obstacles(indexes) = stop else return :frame
  captions = indexes.filter(index => index >= own).map(index => placed[index - own])
  :neighbors(indexes.filter(index => index < own), captions.sorted())
}

test "captions are placed just as they would be one by one" (seed: u64) {
  scene = small_scene(seed)
  captions = each_kind_of_captions(seed, scene.frame, 12)
  for gap in 0..3 {
    expect scene.place_captions(captions, gap) == one_by_one(scene, captions, gap)
  }
}

test "captions in a crowd are placed just as they would be one by one" (seed: u64) {
  (scene, gap) = (crowded_scene(seed), Int(seed % 3))
  captions = each_kind_of_captions(seed, scene.frame, 6)
  expect scene.place_captions(captions, gap) == one_by_one(scene, captions, gap)
}

// With this many, a call lists its rooms partway through, and puts its obstacles in a tree.
test "captions that fill a scene are placed just as they would be one by one" (seed: u64) {
  set_time_limit(120s)
  crowd = crowded_scene(seed)
  scene = Scene(Rect(5, 5, 35, 25), crowd.obstacles.first_items(100), crowd.thickness)
  (captions, gap) = (each_kind_of_captions(seed, scene.frame, 150), Int(seed % 4 / 3))
  expect scene.place_captions(captions, gap) == one_by_one(scene, captions, gap)
}
