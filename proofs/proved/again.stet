// The lemmas that show that asking again changes no box. In each, `a` is the first call, and `b` is
// the second.

part of proved

spec fn is_second_call(a: Labeling, b: Labeling, gap: Length) -> Bool {
  a.is_right(gap)
    and b.is_right(gap)
    and a.scene.frame == b.scene.frame
    and identical(a.own, b.own)
    and is_asked_again(b.captions, a.captions, a.answers)
}

// Whether a caption stays the second time just if it was placed the first time.
spec fn stays_if_placed(a: Labeling, b: Labeling, index: Int) -> Bool {
  first = a.answers.get(index) else return false
  has_stayed(b.captions, b.answers, index) == (first is not none)
}

proof fn just_the_placed_stay(a: Labeling, b: Labeling, gap: Length, count: Int) {
  require is_second_call(a, b, gap), 0 <= count <= b.order.size
  decreases count

  claim every turn in 0..count { stays_if_placed(a, b, b.order[turn]) }

  if count > 0 {
    just_the_placed_stay(a, b, gap, count - 1)
    index = b.order[count - 1]
    prove every other in 0..b.captions.size {
      if is_earlier(b.captions, other, index) { stays_if_placed(a, b, other) }
    } by {
      prove b.order.has(other)
    }

    if a.answers[index] is none {
      is_still_blocked(a, b, gap, index)
    } else {
      prove every other in 0..b.captions.size {
        if has_gone_before(b.captions, b.answers, other, index, true) {
          b.answers[other]?.box == a.answers[other]?.box
        }
      } by {
        if b.captions[other].rank() < b.captions[index].rank() {
          has_the_same_box(a, b, gap, other)
        }
      }

      is_still_free(a, b, gap, index)
    }
  }
}

// A caption that was left out has at least the same boxes in its way, so it's left out again.
proof fn has_the_same_box(a: Labeling, b: Labeling, gap: Length, index: Int) {
  require is_second_call(a, b, gap), 0 <= index < b.captions.size
  require every other in 0..b.captions.size {
    if b.captions[other].rank() <= b.captions[index].rank() { stays_if_placed(a, b, other) }
  }

  claim b.answers[index]?.box == a.answers[index]?.box

  if a.answers[index] is none and b.answers[index] is some(placed) {
    prove a.scene.is_answered(a.own, a.captions, gap, a.answers, index, false)
    b.is_in_its_room(index, gap)
    earlier = answers_before(a.captions, a.answers, index, false)
    prove every other in 0..earlier.size {
      if earlier[other] is some(was) { not was.box.intrudes_on(placed.room) }
    } by {
      prove stays_if_placed(a, b, other) and went_before(b.captions, b.answers, other, index)
    }

    prove is_empty(placed.room, a.scene.frame, a.own + boxes_of(earlier))
  }
}

// Whatever kept a caption that was left out from its last box is there again before it's asked.
proof fn is_still_blocked(a: Labeling, b: Labeling, gap: Length, index: Int) {
  require is_second_call(a, b, gap), 0 <= index < b.captions.size, a.answers[index] is none
  require every other in 0..b.captions.size {
    if is_earlier(b.captions, other, index) { stays_if_placed(a, b, other) }
  }

  claim not has_stayed(b.captions, b.answers, index)

  if has_stayed(b.captions, b.answers, index) and b.answers[index] is some(placed) {
    prove b.captions[index] == a.captions[index]
    prove a.scene.is_answered(a.own, a.captions, gap, a.answers, index, true)
    b.is_in_its_room(index, gap)
    earlier = answers_before(a.captions, a.answers, index, true)
    prove every other in 0..earlier.size {
      if earlier[other] is some(was) { not was.box.intrudes_on(placed.room) }
    } by {
      prove is_earlier(b.captions, other, index)
    }
  }
}

// A caption's box is still free, even of twins that came after it the first time.
proof fn is_still_free(a: Labeling, b: Labeling, gap: Length, index: Int) {
  require is_second_call(a, b, gap), 0 <= index < b.captions.size, a.answers[index] is not none
  require every other in 0..b.captions.size {
    if has_gone_before(b.captions, b.answers, other, index, true) {
      b.answers[other]?.box == a.answers[other]?.box
    }
  }

  claim has_stayed(b.captions, b.answers, index)

  a.is_in_its_room(index, gap)
  if a.answers[index] is some(placed) and with_padding(placed.box, gap) is some(padded) {
    place = with_some_area(padded, placed.room)
    earlier = answers_before(b.captions, b.answers, index, true)
    prove every other in 0..earlier.size {
      if earlier[other] is some(was) { not was.box.intrudes_on(place) }
    } by {
      if not went_before(a.captions, a.answers, other, index) {
        prove a.captions[other].rank() == a.captions[index].rank()
        prove went_before(a.captions, a.answers, index, other)
        a.is_in_its_room(other, gap)
      }
    }

    prove is_empty(place, b.scene.frame, b.own + boxes_of(earlier))
    prove b.scene.is_answered(b.own, b.captions, gap, b.answers, index, true)
  }
}

// A box with a width or a height of 0 made 1, inside its room. A twin's box is just as thin, so it
// can't reach into that.
spec fn with_some_area(box: Rect, room: Rect) -> Rect {
  require room.has_area(), room.contains(box)

  (left, top) = (min(box.left, room.right - 1), min(box.top, room.bottom - 1))
  Rect(left, top, max(box.right, left + 1), max(box.bottom, top + 1))
}
