// The lemmas that the proof of `place_captions` uses.

part of emptyrect

// Whether all is right once the first `asked` captions in `order` have been asked to stay, and the
// first `turn` of them have their answers. Those in between are twins.
spec fn Scene.has_reached(
  self,
  own: [Rect],
  boxes: [Rect],
  captions: [Caption],
  gap: Length,
  order: [Size],
  asked: Int,
  turn: Int,
  answers: [PlacedCaption?],
) -> Bool {
  0 <= turn <= asked <= order.size
    and answers.size == captions.size
    and (every i in 0..order.size { order[i] < captions.size })
    and (every i in 0..asked { @is_answered(own, captions, gap, answers, order[i], true) })
    and (every i in 0..turn { @is_answered(own, captions, gap, answers, order[i], false) })
    and (every i in turn..order.size {
      answers[order[i]] is none or (i < asked and has_stayed(captions, answers, order[i]))
    })
    and (every i in turn..asked { captions[order[i]].rank() == captions[order[turn]].rank() })
    and (turn == 0
      or asked == order.size
      or captions[order[turn - 1]].rank() < captions[order[asked]].rank())
    and every box: Rect {
      if box.intrudes_on(@frame) {
        boxes.has(box) == (own.has(box) or boxes_of(answers).has(box))
      }
    }
}

// Asking one more caption to stay changes nothing that an earlier answer depends on.
proof fn Scene.asks_one_more(
  self,
  own: [Rect],
  in_the_way: [Rect],
  boxes: [Rect],
  captions: [Caption],
  gap: Length,
  order: [Size],
  asked: Int,
  turn: Int,
  before: [PlacedCaption?],
  after: [PlacedCaption?],
) {
  require turns.is_turn_order(order, captions)
  require @has_reached(own, in_the_way, captions, gap, order, asked, turn, before)
  require asked < order.size, captions[order[asked]].rank() == captions[order[turn]].rank()

  spec index = order[asked]

  require differs_only_at(before, after, index)
  require is_outcome(outcome_of(after[index]), captions[index], true, gap, @frame, in_the_way)
  require @names_its_stops(after[index], before)
  require every box: Rect {
    boxes.has(box) == (in_the_way.has(box) or after[index]?.box == box)
  }

  claim @has_reached(own, boxes, captions, gap, order, asked + 1, turn, after)

  prove after[index] is none or has_stayed(captions, after, index)
  prove every i in 0..turn { captions[order[i]].rank() < captions[index].rank() }
  prove every i in 0..asked { @is_answered(own, captions, gap, after, order[i], true) } by {
    @stays_answered(own, captions, gap, before, after, index, order[i], true)
  }

  prove every i in 0..turn { @is_answered(own, captions, gap, after, order[i], false) } by {
    @stays_answered(own, captions, gap, before, after, index, order[i], false)
  }

  prove every other in 0..before.size {
    before[other] is none or has_gone_before(captions, after, other, index, true)
  } by {
    prove order.has(other)
  }

  @becomes_answered(own, in_the_way, captions, gap, before, after, index, true)
}

// Nor does placing one more afresh, once all its twins have been asked to stay.
proof fn Scene.answers_one_more(
  self,
  own: [Rect],
  in_the_way: [Rect],
  boxes: [Rect],
  captions: [Caption],
  gap: Length,
  order: [Size],
  asked: Int,
  turn: Int,
  before: [PlacedCaption?],
  after: [PlacedCaption?],
) {
  require turns.is_turn_order(order, captions), turn < order.size
  require @has_reached(own, in_the_way, captions, gap, order, asked, turn, before)
  require asked == order.size or captions[order[asked]].rank() != captions[order[turn]].rank()

  spec index = order[turn]

  require differs_only_at(before, after, index)
  require if before[index] is none {
    is_outcome(outcome_of(after[index]), captions[index], false, gap, @frame, in_the_way)
      and @names_its_stops(after[index], before)
  } else {
    after[index] == before[index]
  }

  require every box: Rect {
    boxes.has(box) == (in_the_way.has(box) or (before[index] is none and after[index]?.box == box))
  }

  claim @has_reached(own, boxes, captions, gap, order, asked, turn + 1, after)

  if before[index] is none {
    // It can't get its last box now, or it would have stayed there when it was asked to.
    prove @is_answered(own, captions, gap, before, index, true)
    if after[index] is some(placed) {
      turns.an_outcome_is_in_a_room(
        placed.room,
        placed.box,
        captions[index],
        false,
        gap,
        @frame,
        in_the_way,
      )
      prove is_empty(
        placed.room,
        @frame,
        own + boxes_of(answers_before(captions, before, index, true)),
      )
    }

    prove not has_stayed(captions, after, index)
    prove every i in 0..asked { @is_answered(own, captions, gap, after, order[i], true) } by {
      @stays_answered(own, captions, gap, before, after, index, order[i], true)
    }

    prove every i in 0..turn { @is_answered(own, captions, gap, after, order[i], false) } by {
      @stays_answered(own, captions, gap, before, after, index, order[i], false)
    }

    prove every other in 0..before.size {
      before[other] is none or has_gone_before(captions, after, other, index, false)
    } by {
      prove order.has(other)
    }

    @becomes_answered(own, in_the_way, captions, gap, before, after, index, false)
  } else {
    prove identical(after, before)
  }
}

spec fn differs_only_at(before: [PlacedCaption?], after: [PlacedCaption?], index: Int) -> Bool {
  after.size == before.size
    and 0 <= index < after.size
    and every other in 0..after.size { other == index or after[other] == before[other] }
}

// An answer is still right after a later caption has got its own.
proof fn Scene.stays_answered(
  self,
  own: [Rect],
  captions: [Caption],
  gap: Length,
  before: [PlacedCaption?],
  after: [PlacedCaption?],
  later: Int,
  index: Int,
  to_stay: Bool,
) {
  require differs_only_at(before, after, later), before[later] is none
  require @is_answered(own, captions, gap, before, index, to_stay)
  require after[later] is none or not has_gone_before(captions, after, later, index, to_stay)
  require later != index or (to_stay and not has_stayed(captions, after, index))

  claim @is_answered(own, captions, gap, after, index, to_stay)

  prove identical(
    answers_before(captions, after, index, to_stay),
    answers_before(captions, before, index, to_stay),
  )
}

// A new answer is right if it's right among all the others, and they all came before it.
proof fn Scene.becomes_answered(
  self,
  own: [Rect],
  boxes: [Rect],
  captions: [Caption],
  gap: Length,
  before: [PlacedCaption?],
  after: [PlacedCaption?],
  index: Int,
  to_stay: Bool,
) {
  require before.size == captions.size, differs_only_at(before, after, index), before[index] is none
  require every box: Rect {
    if box.intrudes_on(@frame) {
      boxes.has(box) == (own.has(box) or boxes_of(before).has(box))
    }
  }

  require every other in 0..before.size {
    before[other] is none or has_gone_before(captions, after, other, index, to_stay)
  }

  require after[index] is none or has_stayed(captions, after, index) == to_stay
  require is_outcome(outcome_of(after[index]), captions[index], to_stay, gap, @frame, boxes)
  require @names_its_stops(after[index], before)

  claim @is_answered(own, captions, gap, after, index, to_stay)
  claim every box: Rect {
    boxes_of(after).has(box) == (boxes_of(before).has(box) or after[index]?.box == box)
  }

  prove identical(answers_before(captions, after, index, to_stay), before)

  turns.same_boxes_same_outcome(
    outcome_of(after[index]),
    captions[index],
    to_stay,
    gap,
    @frame,
    boxes,
    own + boxes_of(before),
  )
}
