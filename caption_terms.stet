// The terms that say what `place_captions` has to answer, for its claims and those in proved.stet.
// None of this runs. What one caption gets among given boxes is `is_outcome`, in turns.stet.

part of emptyrect

// Whether what the caption at `index` got is right, given the scene's own boxes and the earlier
// answers. With `to_stay`, that's when it was asked to stay, and otherwise when it was placed
// afresh.
internal spec fn Scene.is_answered(
  self,
  own: [Rect],
  captions: [Caption],
  gap: Length,
  answers: [PlacedCaption?],
  index: Int,
  to_stay: Bool,
) -> Bool {
  if not (0 <= index < min(captions.size, answers.size)) { return false }
  stayed = has_stayed(captions, answers, index)
  if stayed and not to_stay { return true }

  answer = if stayed == to_stay { answers[index] } else { none }
  earlier = answers_before(captions, answers, index, to_stay)
  is_outcome(outcome_of(answer), captions[index], to_stay, gap, @frame, own + boxes_of(earlier))
    and @names_its_stops(answer, earlier)
}

internal spec fn has_stayed(captions: [Caption], answers: [PlacedCaption?], index: Int) -> Bool {
  0 <= index < min(captions.size, answers.size)
    and answers[index] is some(placed)
    and captions[index].last_box == placed.box
}

// Whether the caption at `other` has had its turn when the one at `index` is asked to stay, or else
// when it's placed afresh.
internal spec fn has_gone_before(
  captions: [Caption],
  answers: [PlacedCaption?],
  other: Int,
  index: Int,
  to_stay: Bool,
) -> Bool {
  a = captions.get(other) else return false
  b = captions.get(index) else return false
  stayed = has_stayed(captions, answers, other)
  if a.rank() == b.rank() and stayed != to_stay {
    stayed
  } else {
    is_earlier(captions, other, index)
  }
}

// The answers as they were at that moment.
internal spec fn answers_before(
  captions: [Caption],
  answers: [PlacedCaption?],
  index: Int,
  to_stay: Bool,
) -> [PlacedCaption?] {
  claim result.size == answers.size
  claim every other in 0..answers.size {
    result[other]
      == if has_gone_before(captions, answers, other, index, to_stay) {
        answers[other]
      } else {
        none
      }
  }

  range_list(0, answers.size).map(other => {
    if has_gone_before(captions, answers, other, index, to_stay) { answers[other] } else { none }
  })
}

internal spec fn boxes_of(answers: [PlacedCaption?]) -> [Rect] {
  claim every box: Rect {
    result.has(box) == any index in 0..answers.size { answers[index]?.box == box }
  }

  answers.filter_map(answer => answer?.box)
}

internal spec fn outcome_of(answer: PlacedCaption?) -> (Rect, Rect)? {
  placed = answer else return none
  (placed.room, placed.box)
}

// Whether each side names the obstacles that `stops` does, and the earlier captions against it.
internal spec fn Scene.names_its_stops(
  self,
  answer: PlacedCaption?,
  earlier: [PlacedCaption?],
) -> Bool {
  placed = answer else return true
  every side: Side {
    @is_stop_among(placed.stops.on(side), earlier, placed.room, side)
  }
}

// Whether a side's stop names just the obstacles and the answered captions that are against it.
internal spec fn Scene.is_stop_among(
  self,
  stop: CaptionStop,
  answers: [PlacedCaption?],
  room: Rect,
  side: Side,
) -> Bool {
  :neighbors(obstacles, captions) = stop else return @stop(room, side) == :frame
  @stop(room, side) == :obstacles(obstacles)
    and (every i in 1..captions.size { captions[i - 1] < captions[i] })
    and (every index in captions { index < answers.size })
    and every index, answer in answers {
      captions.has(index) == (answer is some(placed) and placed.box.stops(room, side))
    }
}
