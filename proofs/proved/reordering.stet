// The lemmas that show that reordering the obstacles or the captions changes no answer.

part of proved

proof fn has_same_rooms(a: Scene, b: Scene) {
  require is_reordering(a, b)

  claim if a.boxes() returns x and b.boxes() returns y {
    every rect: Rect { is_room(rect, a.frame, x) == is_room(rect, b.frame, y) }
  }

  a.shares_its_boxes(b)
  b.shares_its_boxes(a)
}

// Two lists that are in order and have the same rooms are equal.
proof fn has_one_order(a: [Rect], b: [Rect]) {
  require is_in_order(a), is_in_order(b), every rect: Rect { a.has(rect) == b.has(rect) }
  decreases a.size

  claim a == b

  if a.size > 0 { has_one_order(a[1..], b[1..]) }
}

// The rest compare two calls of `place_captions`, one turn at a time.

spec fn Labeling.outcome_at(self, turn: Int) -> (Rect, Rect)? {
  outcome_of(try @answers.get(try @order.get(turn)))
}

spec fn Labeling.stayed_at(self, turn: Int) -> Bool {
  @order.get(turn) is some(index) and has_stayed(@captions, @answers, index)
}

// What a caption got when it was asked to stay.
spec fn Labeling.stay_at(self, turn: Int) -> (Rect, Rect)? {
  if @stayed_at(turn) { @outcome_at(turn) } else { none }
}

spec fn Labeling.caption_at(self, turn: Int) -> Caption? { @captions.get(try @order.get(turn)) }

spec fn Labeling.are_twins_at(self, turn: Int, other: Int) -> Bool {
  @caption_at(turn) is some(a) and @caption_at(other) is some(b) and a.rank() == b.rank()
}

// The box of the caption at `past`, if it's there when the one at `turn` is asked to stay, or else
// when it's placed afresh.
spec fn Labeling.box_before(self, past: Int, turn: Int, to_stay: Bool) -> Rect? {
  stayed = @stayed_at(past)
  is_there = if @are_twins_at(past, turn) and stayed != to_stay { stayed } else { past < turn }
  if is_there { @outcome_at(past)?.1 } else { none }
}

// The boxes that are in the way at that moment.
spec fn Labeling.boxes_at(self, turn: Int, to_stay: Bool, gap: Length) -> [Rect] {
  require @is_right(gap), 0 <= turn < @order.size

  spec caption = @captions[@order[turn]]
  claim if to_stay {
    is_outcome(@stay_at(turn), caption, true, gap, @scene.frame, result)
  }

  claim if not to_stay and not @stayed_at(turn) {
    is_outcome(@outcome_at(turn), caption, false, gap, @scene.frame, result)
  }

  claim every box: Rect {
    result.has(box)
      == (@own.has(box) or any past in 0..@order.size { @box_before(past, turn, to_stay) == box })
  }

  earlier = answers_before(@captions, @answers, @order[turn], to_stay)
  prove @scene.is_answered(@own, @captions, gap, @answers, @order[turn], to_stay)
  prove every past in 0..@order.size {
    is_earlier(@captions, @order[past], @order[turn]) == (past < turn)
  }

  prove every past in 0..@order.size {
    @box_before(past, turn, to_stay) == earlier[@order[past]]?.box
  }

  prove every other in 0..earlier.size {
    if earlier[other] is some(placed) {
      any past in 0..@order.size { @box_before(past, turn, to_stay) == placed.box }
    }
  } by {
    prove @order.has(other)
    if @order.find(other) is some(past) {
      prove @box_before(past, turn, to_stay) == earlier[other]?.box
    }
  }

  @own + boxes_of(earlier)
}

// Whether two calls have the same boxes to start with, and the same captions in the same order.
spec fn are_alike(a: Labeling, b: Labeling, gap: Length) -> Bool {
  a.is_right(gap)
    and b.is_right(gap)
    and a.scene.frame == b.scene.frame
    and (every box: Rect { a.own.has(box) == b.own.has(box) })
    and a.order.size == b.order.size
    and every turn in 0..a.order.size { a.captions[a.order[turn]] == b.captions[b.order[turn]] }
}

// A caption that has the same boxes in its way as in the other call has the same outcome.
proof fn a_turn_agrees(a: Labeling, b: Labeling, gap: Length, turn: Int, to_stay: Bool) {
  require are_alike(a, b, gap), 0 <= turn < a.order.size
  require to_stay or not (a.stayed_at(turn) or b.stayed_at(turn))
  require every past in 0..a.order.size {
    a.box_before(past, turn, to_stay) == b.box_before(past, turn, to_stay)
  }

  spec first = if to_stay { a.stay_at(turn) } else { a.outcome_at(turn) }
  spec second = if to_stay { b.stay_at(turn) } else { b.outcome_at(turn) }
  claim first == second

  (caption, frame) = (a.captions[a.order[turn]], a.scene.frame)
  (x, y) = (a.boxes_at(turn, to_stay, gap), b.boxes_at(turn, to_stay, gap))
  turns.same_boxes_same_outcome(first, caption, to_stay, gap, frame, x, y)
  turns.has_one_outcome(first, second, caption, to_stay, gap, frame, y)
}

// The same captions stay in both calls, in the same rooms.
proof fn stays_agree(a: Labeling, b: Labeling, gap: Length, count: Int) {
  require are_alike(a, b, gap), 0 <= count <= a.order.size
  decreases count

  claim every turn in 0..count { a.stay_at(turn) == b.stay_at(turn) }

  if count > 0 {
    last = count - 1
    stays_agree(a, b, gap, last)
    prove every past in 0..a.order.size {
      a.box_before(past, last, true) == b.box_before(past, last, true)
    } by {
      if past < last and not a.are_twins_at(past, last) { fresh_places_agree(a, b, gap, past + 1) }
    }

    a_turn_agrees(a, b, gap, last, true)
  }
}

// The others agree too, as far as their twins' stays do.
proof fn fresh_places_agree(a: Labeling, b: Labeling, gap: Length, count: Int) {
  require are_alike(a, b, gap), 0 <= count <= a.order.size
  require every turn in 0..a.order.size {
    if turn < count or a.are_twins_at(turn, count - 1) { a.stay_at(turn) == b.stay_at(turn) }
  }

  decreases count

  claim every turn in 0..count { a.outcome_at(turn) == b.outcome_at(turn) }

  if count > 0 {
    last = count - 1
    fresh_places_agree(a, b, gap, last)
    prove a.stay_at(last) == b.stay_at(last)
    if not a.stayed_at(last) { a_turn_agrees(a, b, gap, last, false) }
  }
}
