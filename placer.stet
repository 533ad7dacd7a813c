// Takes the captions through their turns, for `Scene.place_captions`.
//
// Each caption is first asked to stay in its last box, and is placed afresh if it didn't. All of a
// caption's twins are asked to stay before any is placed afresh. Otherwise one that was left out
// last time could take the place that another has just got.

import ./emptyrect {
  PlacedCaption, Scene, answers_before, boxes_of, has_gone_before, has_stayed, outcome_of,
}
import ./geometry { Rect, are_alike_in, is_empty }
import ./space { Space }
import ./stoppers { Stoppers }
import ./turns { Caption, Length, are_twins, is_no_smaller_than, is_outcome }

part proofs/placer

// One call, partway through.
type Placer {
  scene: read Scene,
  own: ProofOnly<List<Rect>>,  // These are the scene's own boxes, without the captions'.
  captions: [Caption],
  gap: Length,
  order: List<Size>,
  asked: Size = 0,  // How many of the captions in `order` have been asked to stay.
  turn: Size = 0,   // How many of them have their final answers.
  answers: List<PlacedCaption?>,
  space: Space,
  stoppers: Stoppers,
}

pub fn place_all(scene: Scene, captions: [Caption], gap: Length) -> List<PlacedCaption?> {
  claim terminates
  claim result.size == captions.size
  claim scene.boxes() returns _ and turns.turn_order(captions) returns _
  claim if scene.boxes() returns own {
    every index in 0..captions.size {
      every to_stay: Bool {
        scene.is_answered(own, captions, gap, result, index, to_stay)
      }
    }
  }

  boxes = scene.boxes()
  var placer = Placer {
    scene,
    own: proof_only(boxes),
    captions,
    gap,
    order: turns.turn_order(captions),
    answers: List.filled(captions.size, none),
    space: turns.space_for(captions, gap, scene.frame, boxes),
    stoppers: Stoppers(),
  }

  while placer.turn < captions.size {
    invariant placer.is_consistent()
    decreases 2 * captions.size - placer.asked - placer.turn

    if placer.has_twin_to_ask() { placer.ask_next_to_stay() } else { placer.finish_turn() }
  }

  placer.answers
}

// Whether the caption whose turn it is, or a twin of it, has yet to be asked to stay.
fn Placer.has_twin_to_ask(self) -> Bool {
  proved require @is_consistent(), @turn < @order.size

  @order.get(@asked) is some(next) and are_twins(@captions[next], @captions[@order[@turn]])
}

fn Placer.ask_next_to_stay(edit self) {
  proved require @is_consistent(), @turn < @order.size, @has_twin_to_ask()

  claim terminates
  claim @is_consistent() and @asked == old @asked + 1

  spec before = @progress()
  index = @order[@asked]
  if turns.try_to_stay(@captions[index], @gap, edit @space) is some((room, box)) {
    @record(index, room, box)
  }

  proof before.asks_one_more(@answers, @space.boxes)
  @asked += 1
}

// Places the caption whose turn it is afresh, unless it stayed.
fn Placer.finish_turn(edit self) {
  proved require @is_consistent(), @turn < @order.size, not @has_twin_to_ask()

  claim terminates
  claim @is_consistent() and @turn == old @turn + 1

  spec before = @progress()
  index = @order[@turn]
  if @answers[index] is none
      and turns.take_turn(@captions[index], @gap, edit @space) is some((room, box)) {
    @record(index, room, box)
  }

  proof before.answers_one_more(@answers, @space.boxes)
  @turn += 1
}

// Answers the caption that has got this room and box, and puts it in the way of later ones.
fn Placer.record(edit self, index: Size, room: Rect, box: Rect) {
  proved require index < @answers.size and @answers[index] is none
  proved require @has_its_stoppers(), @has_its_space()

  claim terminates
  claim @has_its_stoppers() and @has_its_space()
  claim differs_only_at(old @answers, @answers, index)
  claim @answers[index]?.room == room and @answers[index]?.box == box
  claim @scene.names_its_stops(@answers[index], old @answers)
  claim every other: Rect {
    @space.boxes.has(other) == (other == box or (old @space.boxes).has(other))
  }

  @answers[index] = PlacedCaption { room, box, stops: @stoppers.stops(@scene, room) }
  @stoppers.add_caption(index, box)
  @space.add(box)
}
