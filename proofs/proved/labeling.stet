// One finished call of `place_captions` as a value, which the lemmas about captions share.

part of proved

// One call of `place_captions`, with its scene's own boxes and the order of its turns.
spec data Labeling {
  scene: Scene,
  own: List<Rect>,
  captions: List<Caption>,
  order: List<Size>,
  answers: List<PlacedCaption?>,
}

spec fn Labeling.is_right(self, gap: Length) -> Bool {
  is_turn_order(@order, @captions)
    and (every turn in 0..@order.size { @order[turn] < @captions.size })
    and @answers.size == @captions.size
    and every index in 0..@captions.size {
      every to_stay: Bool {
        @scene.is_answered(@own, @captions, gap, @answers, index, to_stay)
      }
    }
}

// Whether or not a caption stayed, its room avoids the scene's boxes and the earlier captions.
proof fn Labeling.is_in_its_room(self, index: Int, gap: Length) {
  require @is_right(gap), 0 <= index < @captions.size

  spec caption = @captions[index]
  claim if @answers[index] is some(placed) {
    (placed.box.width(), placed.box.height()) == (caption.width, caption.height)
      and with_padding(placed.box, gap) is some(padded)
      and placed.room.contains(padded)
      and is_in_reach(padded, caption.anchor, caption.reach)
      and is_empty(placed.room, @scene.frame, @own)
      and every other in 0..@captions.size {
        if went_before(@captions, @answers, other, index) and @answers[other] is some(earlier) {
          not earlier.box.intrudes_on(placed.room)
        }
      }
  }

  if @answers[index] is some(placed) {
    stayed = has_stayed(@captions, @answers, index)
    boxes = @own + boxes_of(answers_before(@captions, @answers, index, stayed))
    prove @scene.is_answered(@own, @captions, gap, @answers, index, stayed)
    turns.an_outcome_is_in_a_room(
      placed.room, placed.box, caption, stayed, gap, @scene.frame, boxes,
    )
    prove every other in 0..@captions.size {
      if went_before(@captions, @answers, other, index) and @answers[other] is some(earlier) {
        boxes.has(earlier.box)
      }
    }
  }
}
