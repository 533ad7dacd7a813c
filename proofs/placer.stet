// The terms and lemmas that the proof of `place_captions` uses.

part of placer

// What's true of a placer between any two steps.
spec fn Placer.is_consistent(self) -> Bool {
  @progress().is_right() and @has_its_space() and @has_its_stoppers()
}

// Whether the space is the scene's, and keeps every room that one of the captions could use.
spec fn Placer.has_its_space(self) -> Bool {
  @space.frame == @scene.frame
    and every caption in @captions { is_no_smaller_than(caption, @gap, @space.least) }
}

// Whether the stoppers have the scene's own boxes, and the captions that have been placed.
spec fn Placer.has_its_stoppers(self) -> Bool {
  @stoppers.has_obstacles_of(@scene) and @stoppers.has_captions_of(@answers)
}

// What the lemmas need of a placer. Of its space, that's just the boxes that are in the way.
spec data Progress {
  scene: Scene,
  own: List<Rect>,
  captions: List<Caption>,
  gap: Length,
  order: List<Size>,
  asked: Int,
  turn: Int,
  answers: List<PlacedCaption?>,
  boxes: List<Rect>,
}

spec fn Placer.progress(self) -> Progress {
  Progress {
    scene: @scene,
    own: @own,
    captions: @captions,
    gap: @gap,
    order: @order,
    asked: @asked,
    turn: @turn,
    answers: @answers,
    boxes: @space.boxes,
  }
}

// Whether all is right once the first `asked` captions in `order` have been asked to stay, and the
// first `turn` of them have their answers. Those in between are twins.
spec fn Progress.is_right(self) -> Bool {
  0 <= @turn <= @asked <= @order.size
    and turns.is_turn_order(@order, @captions)
    and @answers.size == @captions.size
    and (every i in 0..@order.size { @order[i] < @captions.size })
    and (every i in 0..@asked { @is_answered(@answers, @order[i], true) })
    and (every i in 0..@turn { @is_answered(@answers, @order[i], false) })
    and (every i in @turn..@order.size {
      @answers[@order[i]] is none or (i < @asked and has_stayed(@captions, @answers, @order[i]))
    })
    and (every i in @turn..@asked {
      @captions[@order[i]].rank() == @captions[@order[@turn]].rank()
    })
    and (@turn == 0
      or @asked == @order.size
      or @captions[@order[@turn - 1]].rank() < @captions[@order[@asked]].rank())
    and are_alike_in(@scene.frame, @boxes, @own + boxes_of(@answers))
}

spec fn Progress.is_answered(self, answers: [PlacedCaption?], index: Int, to_stay: Bool) -> Bool {
  @scene.is_answered(@own, @captions, @gap, answers, index, to_stay)
}

// Whether an answer is right for the caption at `index`, among the boxes that are in the way now.
spec fn Progress.is_due(self, answer: PlacedCaption?, index: Int, to_stay: Bool) -> Bool {
  @captions.get(index) is some(caption)
    and is_outcome(outcome_of(answer), caption, to_stay, @gap, @scene.frame, @boxes)
    and @scene.names_its_stops(answer, @answers)
}

// Asking one more caption to stay changes nothing that an earlier answer depends on. Here and
// below, `after` is the answers after the step, and `boxes` is what's then in the way.
proof fn Progress.asks_one_more(self, after: [PlacedCaption?], boxes: [Rect]) {
  require @is_right(), @asked < @order.size
  require @captions[@order[@asked]].rank() == @captions[@order[@turn]].rank()

  spec index = @order[@asked]

  require differs_only_at(@answers, after, index), @is_due(after[index], index, true)
  require every box: Rect {
    boxes.has(box) == (@boxes.has(box) or after[index]?.box == box)
  }

  claim Progress { ..self, asked: @asked + 1, answers: after, boxes }.is_right()

  prove after[index] is none or has_stayed(@captions, after, index)
  prove every i in 0..@turn { @captions[@order[i]].rank() < @captions[index].rank() }
  prove every i in 0..@asked { @is_answered(after, @order[i], true) } by {
    @is_still_answered(after, index, @order[i], true)
  }

  prove every i in 0..@turn { @is_answered(after, @order[i], false) } by {
    @is_still_answered(after, index, @order[i], false)
  }

  prove every other in 0..@answers.size {
    @answers[other] is none or has_gone_before(@captions, after, other, index, true)
  } by {
    prove @order.has(other)
  }

  @becomes_answered(after, index, true)
}

// Nor does placing one more afresh, once all its twins have been asked to stay.
proof fn Progress.answers_one_more(self, after: [PlacedCaption?], boxes: [Rect]) {
  require @is_right(), @turn < @order.size
  require @asked == @order.size
    or @captions[@order[@asked]].rank() != @captions[@order[@turn]].rank()

  spec index = @order[@turn]

  require differs_only_at(@answers, after, index)
  require if @answers[index] is none {
    @is_due(after[index], index, false)
  } else {
    after[index] == @answers[index]
  }

  require every box: Rect {
    boxes.has(box) == (@boxes.has(box) or (@answers[index] is none and after[index]?.box == box))
  }

  claim Progress { ..self, turn: @turn + 1, answers: after, boxes }.is_right()

  if @answers[index] is none {
    // It can't get its last box now, or it would have stayed there when it was asked to.
    prove @is_answered(@answers, index, true)
    if after[index] is some(placed) {
      (caption, frame) = (@captions[index], @scene.frame)
      turns.an_outcome_is_in_a_room(placed.room, placed.box, caption, false, @gap, frame, @boxes)
      earlier = answers_before(@captions, @answers, index, true)
      prove is_empty(placed.room, frame, @own + boxes_of(earlier))
    }

    prove not has_stayed(@captions, after, index)
    prove every i in 0..@asked { @is_answered(after, @order[i], true) } by {
      @is_still_answered(after, index, @order[i], true)
    }

    prove every i in 0..@turn { @is_answered(after, @order[i], false) } by {
      @is_still_answered(after, index, @order[i], false)
    }

    prove every other in 0..@answers.size {
      @answers[other] is none or has_gone_before(@captions, after, other, index, false)
    } by {
      prove @order.has(other)
    }

    @becomes_answered(after, index, false)
  } else {
    prove identical(after, @answers)
  }
}

spec fn differs_only_at(before: [PlacedCaption?], after: [PlacedCaption?], index: Int) -> Bool {
  after.size == before.size
    and 0 <= index < after.size
    and every other in 0..after.size { other == index or after[other] == before[other] }
}

// An answer is still right after a later caption has got its own.
proof fn Progress.is_still_answered(
  self,
  after: [PlacedCaption?],
  later: Int,
  index: Int,
  to_stay: Bool,
) {
  require differs_only_at(@answers, after, later), @answers[later] is none
  require @is_answered(@answers, index, to_stay)
  require after[later] is none or not has_gone_before(@captions, after, later, index, to_stay)
  require later != index or (to_stay and not has_stayed(@captions, after, index))

  claim @is_answered(after, index, to_stay)

  prove identical(
    answers_before(@captions, after, index, to_stay),
    answers_before(@captions, @answers, index, to_stay),
  )
}

// A new answer is right if it's right among all the others, and they all came before it.
proof fn Progress.becomes_answered(self, after: [PlacedCaption?], index: Int, to_stay: Bool) {
  require @answers.size == @captions.size, differs_only_at(@answers, after, index)
  require @answers[index] is none, @is_due(after[index], index, to_stay)
  require are_alike_in(@scene.frame, @boxes, @own + boxes_of(@answers))
  require every other in 0..@answers.size {
    @answers[other] is none or has_gone_before(@captions, after, other, index, to_stay)
  }

  require after[index] is none or has_stayed(@captions, after, index) == to_stay

  claim @is_answered(after, index, to_stay)
  claim every box: Rect {
    boxes_of(after).has(box) == (boxes_of(@answers).has(box) or after[index]?.box == box)
  }

  // So the answers that went before it are just those that there were before the step.
  prove identical(answers_before(@captions, after, index, to_stay), @answers)

  (outcome, caption, all) = (outcome_of(after[index]), @captions[index], @own + boxes_of(@answers))
  turns.same_boxes_same_outcome(outcome, caption, to_stay, @gap, @scene.frame, @boxes, all)
}
