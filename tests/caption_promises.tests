// Checks the promises of `place_captions` on its own answers, with no model of how it gets them.

import emptyrect { Caption, PlacedCaption, Rect }
import random
import ../model
import ./random_captions { each_kind_of_captions }
import ./scenes { avoids, crowded_scene, shuffled, small_scene }

test "a padded box is in the frame, and has no obstacle and no other caption in it" (seed: u64) {
  scene = small_scene(seed)
  captions = each_kind_of_captions(seed, scene.frame, 12)
  for gap in 0..3 {
    boxes = scene.place_captions(captions, gap).filter_map(answer => answer?.box)
    for index, box in boxes {
      padded = model.padded(model.sides_of(box), gap, gap)
      expect model.is_in_frame(padded, scene.frame)
      expect scene.obstacles.all(obstacle => avoids(padded, obstacle))
      for at, other in boxes { expect at == index or model.avoids_box(padded, other) }
    }
  }
}

// The rooms and boxes of the captions that are just like this one, in the list's order.
fn places_for(
  caption: Caption,
  captions: [Caption],
  answers: [PlacedCaption?],
) -> List<(Rect?, Rect?)> {
  var places = List<(Rect?, Rect?)>()
  for index, answer in answers {
    if captions[index] == caption { places.push((answer?.room, answer?.box)) }
  }

  places
}

test "reordering the obstacles and the captions changes no room and no box" (seed: u64) {
  scene = small_scene(seed)
  captions = each_kind_of_captions(seed, scene.frame, 12)
  var rng = random.new(seed), reordered = copy captions
  rng.shuffle(edit reordered)
  for gap in 0..3 {
    answers = scene.place_captions(captions, gap)
    others = shuffled(scene, seed).place_captions(reordered, gap)
    for caption in captions {
      expect places_for(caption, captions, answers) == places_for(caption, reordered, others)
    }
  }
}

fn boxes_in(answers: [PlacedCaption?]) -> List<Rect?> { answers.map(answer => answer?.box) }

test "asking again with the boxes that were just given changes none of them" (seed: u64) {
  scene = if seed % 5 == 0 { crowded_scene(seed) } else { small_scene(seed) }
  captions = each_kind_of_captions(seed, scene.frame, 12)
  for gap in 0..3 {
    boxes = boxes_in(scene.place_captions(captions, gap))

    // A caption that was left out may forget its last box, or give it again.
    forgetful = List.filled_by(captions.size, i => Caption { ..captions[i], last_box: boxes[i] })
    hopeful = List.filled_by(captions.size, i => {
      Caption { ..captions[i], last_box: boxes[i] else captions[i].last_box }
    })

    expect boxes_in(scene.place_captions(forgetful, gap)) == boxes
    expect boxes_in(scene.place_captions(hopeful, gap)) == boxes
  }
}
