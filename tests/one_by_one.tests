// Compares `place_captions` with a slow model that asks `rooms` or `nearest` for one caption at a
// time, and checks its promises on the answers themselves.

import emptyrect {
  Caption, CaptionStop, CaptionStops, Obstacle, PlacedCaption, Point, Rect, Scene, Stop,
}
import random
import ../model
import ./scenes { avoids, random_scene, shuffled }

fn one_by_one(scene: Scene, captions: [Caption], gap: Int) -> List<PlacedCaption?> {
  var waiting = List.filled_by(captions.size, index => Size(index)).sorted_by(index => {
    last = captions[index].last_box else return (rank(captions[index]), (1, 0, 0, 0, 0))
    (rank(captions[index]), (0, Int(last.top), Int(last.left), Int(last.right), Int(last.bottom)))
  })

  var answers = List<PlacedCaption?>.filled(captions.size, none)
  var obstacles = copy scene.obstacles, placed = List<Size>()
  while waiting.first() is some(first) {
    // Of the captions that are tied for this turn, one that can stay gets it.
    so_far = Scene(scene.frame, obstacles, scene.thickness)
    staying = waiting.find_where(other => {
      rank(captions[other]) == rank(captions[first])
        and stay(so_far, captions[other], gap) is not none
    })

    index = waiting.remove(staying else 0)
    c = captions[index]
    (room, box) = (stay(so_far, c, gap) else place_afresh(so_far, c, gap)) else continue
    stops = so_far.stops(room)
    answers[index] = PlacedCaption {
      room,
      box,
      stops: CaptionStops {
        left: split(stops.left, scene.obstacles.size, placed),
        top: split(stops.top, scene.obstacles.size, placed),
        right: split(stops.right, scene.obstacles.size, placed),
        bottom: split(stops.bottom, scene.obstacles.size, placed),
      },
    }

    obstacles.push(:box(box))
    placed.push(index)
  }

  answers
}

fn rank(c: Caption) -> (Int, Int, Int, Int, Int, Int) {
  (-c.priority, -c.width, -c.height, c.anchor.y, c.anchor.x, c.reach else Int.max_value())
}

// The largest room that holds the caption's padded last box, and that box, if it stays.
fn stay(scene: Scene, c: Caption, gap: Int) -> (Rect, Rect)? {
  last = try c.last_box
  padded = Rect(last.left - gap, last.top - gap, last.right + gap, last.bottom + gap)
  if (last.right - last.left, last.bottom - last.top) != (c.width, c.height) { return none }
  if is_too_far(padded, c) { return none }

  around = scene.rooms().filter(room => model.is_in_frame(model.sides_of(padded), room))
  room = try around.min_by(r => ((r.left - r.right) * (r.bottom - r.top), r.top, r.left, -r.right))
  (room, last)
}

fn place_afresh(scene: Scene, c: Caption, gap: Int) -> (Rect, Rect)? {
  found = try scene.nearest(c.anchor, c.width + 2 * gap, c.height + 2 * gap)
  padded = found.box
  if is_too_far(padded, c) { return none }
  (found.room, Rect(padded.left + gap, padded.top + gap, padded.right - gap, padded.bottom - gap))
}

fn is_too_far(padded: Rect, c: Caption) -> Bool {
  across = max(max(padded.left - c.anchor.x, c.anchor.x - padded.right), 0)
  down = max(max(padded.top - c.anchor.y, c.anchor.y - padded.bottom), 0)
  c.reach is some(reach) and across.pow(2) + down.pow(2) > reach.pow(2)
}

// Tells the scene's own obstacles, which come first, from the captions that were added to them.
fn split(stop: Stop, own: Size, placed: [Size]) -> CaptionStop {
  :obstacles(indexes) = stop else return :frame
  captions = indexes.filter(index => index >= own).map(index => placed[index - own])
  :neighbors(indexes.filter(index => index < own), captions.sorted())
}

// Up to `most` small captions in and around the frame. Many are alike, or nearly so.
fn random_captions(seed: u64, frame: Rect, most: Int) -> List<Caption> {
  var rng = random.new(~seed), captions = List<Caption>()
  for _ in 0..rng.below(most + 1) {
    x = frame.left - 2 + rng.below(frame.width() + 5)
    y = frame.top - 2 + rng.below(frame.height() + 5)
    reach = if rng.below(2) == 0 { none } else { rng.below(5) }
    fresh = Caption(Point(x, y), rng.below(4), rng.below(3), rng.below(3) - 1, reach)
    last = captions.last() else fresh
    captions.push(match rng.below(6) {
      0 => last
      1 => Caption { ..last, reach: fresh.reach }
      2 => Caption { ..last, anchor: fresh.anchor }
      else => fresh
    })
  }

  captions
}

// The same captions and some twins of them. Most give a last box, which is nearly always of the
// right size, and is either near the anchor or anywhere in the frame.
fn with_last_boxes(seed: u64, frame: Rect, captions: [Caption]) -> List<Caption> {
  var rng = random.new(seed ^ 1), given = List<Caption>()
  for c in captions + captions.filter(caption => caption.anchor.x % 2 == 0) {
    (left, top) = if rng.below(2) == 0 {
      (c.anchor.x - 3 + rng.below(5), c.anchor.y - 3 + rng.below(5))
    } else {
      (frame.left + rng.below(frame.width()), frame.top + rng.below(frame.height()))
    }

    box = Rect(left, top, left + c.width, top + c.height)
    given.push(Caption {
      ..c,
      last_box: match rng.below(10) {
        0 | 1 => none
        2 => Rect { ..box, right: box.right + 1 }
        3 => Rect { ..box, bottom: box.bottom + 1 }
        else => box
      },
    })
  }

  given
}

// A test that calls this runs twice: with no last boxes, and then with some.
fn each_kind_of_captions(seed: u64, frame: Rect, most: Int) -> List<Caption> {
  captions = random_captions(seed, frame, most)
  if each(false, true) { with_last_boxes(seed, frame, captions) } else { captions }
}

// A small scene, with its own thickness half of the time.
fn small_scene(seed: u64) -> Scene {
  scene = random_scene(seed)
  Scene(scene.frame, scene.obstacles, if seed % 2 == 0 { none } else { 3 })
}

test "captions are placed just as they would be one by one" (seed: u64) {
  scene = small_scene(seed)
  captions = each_kind_of_captions(seed, scene.frame, 12)
  for gap in 0..3 {
    expect scene.place_captions(captions, gap) == one_by_one(scene, captions, gap)
  }
}

// Enough obstacles that a caption's turn can end before it has swept them all.
fn crowded_scene(seed: u64) -> Scene {
  var rng = random.new(seed), obstacles = List<Obstacle>()
  for _ in 0..100 + rng.below(500) {
    a = Point(rng.below(64) - 2, rng.below(44) - 2)
    obstacles.push(match rng.below(12) {
      0 => :box(Rect(a.x, a.y, a.x + rng.below(8), a.y + rng.below(8)))
      1 => :segment(a, Point(a.x + rng.below(21) - 10, a.y + rng.below(21) - 10))
      else => :point(a)
    })
  }

  Scene(Rect(0, 0, 60, 40), obstacles, thickness: 1 + rng.below(2))
}

test "captions in a crowd are placed just as they would be one by one" (seed: u64) {
  (scene, gap) = (crowded_scene(seed), Int(seed % 3))
  captions = each_kind_of_captions(seed, scene.frame, 6)
  expect scene.place_captions(captions, gap) == one_by_one(scene, captions, gap)
}

// With this many, a call lists its rooms partway through, and puts its obstacles in a tree.
test "captions that fill a scene are placed just as they would be one by one" (seed: u64) {
  set_time_limit(120s)
  crowd = crowded_scene(seed)
  scene = Scene(Rect(5, 5, 35, 25), crowd.obstacles.first_items(100), crowd.thickness)
  (captions, gap) = (each_kind_of_captions(seed, scene.frame, 150), Int(seed % 4 / 3))
  expect scene.place_captions(captions, gap) == one_by_one(scene, captions, gap)
}

test "a padded box is in the frame, and has no obstacle and no other caption in it" (seed: u64) {
  scene = small_scene(seed)
  captions = each_kind_of_captions(seed, scene.frame, 12)
  for gap in 0..3 {
    boxes = scene.place_captions(captions, gap).filter_map(answer => answer?.box)
    for index, box in boxes {
      padded = model.padded(model.sides_of(box), gap, gap)
      expect model.is_in_frame(padded, scene.frame)
      expect scene.obstacles.all(obstacle => avoids(padded, obstacle))
      for at, other in boxes { expect at == index or model.avoids_box(padded, other) }
    }
  }
}

// The rooms and boxes of the captions that are just like this one, in the list's order.
fn places_for(
  caption: Caption,
  captions: [Caption],
  answers: [PlacedCaption?],
) -> List<(Rect?, Rect?)> {
  var places = List<(Rect?, Rect?)>()
  for index, answer in answers {
    if captions[index] == caption { places.push((answer?.room, answer?.box)) }
  }

  places
}

test "reordering the obstacles and the captions changes no room and no box" (seed: u64) {
  scene = small_scene(seed)
  captions = each_kind_of_captions(seed, scene.frame, 12)
  var rng = random.new(seed), reordered = copy captions
  rng.shuffle(edit reordered)
  for gap in 0..3 {
    answers = scene.place_captions(captions, gap)
    others = shuffled(scene, seed).place_captions(reordered, gap)
    for caption in captions {
      expect places_for(caption, captions, answers) == places_for(caption, reordered, others)
    }
  }
}

fn boxes_in(answers: [PlacedCaption?]) -> List<Rect?> { answers.map(answer => answer?.box) }

test "asking again with the boxes that were just given changes none of them" (seed: u64) {
  scene = if seed % 5 == 0 { crowded_scene(seed) } else { small_scene(seed) }
  captions = each_kind_of_captions(seed, scene.frame, 12)
  for gap in 0..3 {
    boxes = boxes_in(scene.place_captions(captions, gap))

    // A caption that was left out may forget its last box, or give it again.
    forgetful = List.filled_by(captions.size, i => Caption { ..captions[i], last_box: boxes[i] })
    hopeful = List.filled_by(captions.size, i => {
      Caption { ..captions[i], last_box: boxes[i] else captions[i].last_box }
    })

    expect boxes_in(scene.place_captions(forgetful, gap)) == boxes
    expect boxes_in(scene.place_captions(hopeful, gap)) == boxes
  }
}
