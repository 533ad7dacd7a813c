// Draws captions for the tests beside this file.

import emptyrect { Caption, Point, Rect }
import random

// Up to `most` small captions in and around the frame. Many are alike, or nearly so.
fn random_captions(seed: u64, frame: Rect, most: Int) -> List<Caption> {
  var rng = random.new(~seed), captions = List<Caption>()
  for _ in 0..rng.below(most + 1) {
    x = frame.left - 2 + rng.below(frame.width() + 5)
    y = frame.top - 2 + rng.below(frame.height() + 5)
    reach = if rng.below(2) == 0 { none } else { rng.below(5) }
    fresh = Caption(Point(x, y), rng.below(4), rng.below(3), rng.below(3) - 1, reach)
    last = captions.last() else fresh
    captions.push(match rng.below(6) {
      0 => last
      1 => Caption { ..last, reach: fresh.reach }
      2 => Caption { ..last, anchor: fresh.anchor }
      else => fresh
    })
  }

  captions
}

// The same captions and some twins of them. Most give a last box, which is nearly always of the
// right size, and is either near the anchor or anywhere in the frame.
fn with_last_boxes(seed: u64, frame: Rect, captions: [Caption]) -> List<Caption> {
  var rng = random.new(seed ^ 1), given = List<Caption>()
  for c in captions + captions.filter(caption => caption.anchor.x % 2 == 0) {
    (left, top) = if rng.below(2) == 0 {
      (c.anchor.x - 3 + rng.below(5), c.anchor.y - 3 + rng.below(5))
    } else {
      (frame.left + rng.below(frame.width()), frame.top + rng.below(frame.height()))
    }

    box = Rect(left, top, left + c.width, top + c.height)
    given.push(Caption {
      ..c,
      last_box: match rng.below(10) {
        0 | 1 => none
        2 => Rect { ..box, right: box.right + 1 }
        3 => Rect { ..box, bottom: box.bottom + 1 }
        else => box
      },
    })
  }

  given
}

// A test that calls this runs twice: with no last boxes, and then with some.
pub fn each_kind_of_captions(seed: u64, frame: Rect, most: Int) -> List<Caption> {
  captions = random_captions(seed, frame, most)
  if each(false, true) { with_last_boxes(seed, frame, captions) } else { captions }
}
