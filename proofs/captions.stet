// The lemmas that the proof of `place_captions` uses.

part of emptyrect

// A turn answers its own caption, and changes nothing that an earlier caption's answer depends on.
proof fn Scene.answers_one_more(
  self,
  own: [Rect],
  boxes: [Rect],
  captions: [Caption],
  gap: Length,
  order: [Size],
  turn: Int,
  before: [PlacedCaption?],
  after: [PlacedCaption?],
) {
  require 0 <= turn < order.size, before.size == captions.size, after.size == captions.size
  require turns.is_turn_order(order, captions)
  require every i in 0..turn { @is_answered(own, captions, gap, before, order[i]) }
  require every i in turn..order.size { before[order[i]] is none }
  require every box: Rect {
    boxes.has(box) == (own.has(box) or boxes_of(before).has(box))
  }

  spec index = order[turn]

  require every other in 0..after.size { other == index or after[other] == before[other] }
  require is_outcome(outcome_of(after[index]), captions[index], gap, @frame, boxes)
  require @names_its_stops(after[index], before)

  claim every i in 0..turn + 1 { @is_answered(own, captions, gap, after, order[i]) }
  claim every i in turn + 1..order.size { after[order[i]] is none }
  claim every box: Rect {
    boxes_of(after).has(box) == (boxes_of(before).has(box) or after[index]?.box == box)
  }

  prove every i in 0..turn { @is_answered(own, captions, gap, after, order[i]) } by {
    prove identical(
      answers_before(captions, after, order[i]),
      answers_before(captions, before, order[i]),
    )
  }

  prove identical(answers_before(captions, after, index), before)
  turns.same_boxes_same_outcome(
    outcome_of(after[index]),
    captions[index],
    gap,
    @frame,
    boxes,
    own + boxes_of(before),
  )
}
