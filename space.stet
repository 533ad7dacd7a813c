// The free space in a frame as captions fill it, which finds each one's room in one of two ways.
//
// A search of the nearby boxes needs no preparation, but each one sorts all the boxes, and may
// sweep them all. A list of the rooms takes one whole sweep, and usually makes every later turn
// quick. Both give the same room, so the choice between them only affects the speed.

import ./budget { Budget }
import ./geometry { Point, Rect }
import ./goal { Goal, Label }
import ./nearby
import ./rooms { LeastSize, Rooms }

// Facing staircases have too many rooms to list. Scattered points have under 30 for each box.
const max_rooms_per_box = 64

pub type Space {
  pub readonly frame: Rect,
  pub readonly least: LeastSize,
  pub readonly all_boxes: ProofOnly<List<Rect>>,
  boxes: List<Rect>,  // Those that miss the frame are left out.
  rooms: Rooms? = none,
  too_large: List<Label> = [],  // These fit nowhere, and never will, since the space only shrinks.
  budget: Budget,
}

// `lookups` is how many rooms will be asked for at most, which only affects the speed.
pub fn Space.new(frame: Rect, take boxes: List<Rect>, least: LeastSize, lookups: Int) -> Space {
  boxes.retain(box => box.intrudes_on(frame))
  Space { frame, least, all_boxes: proof_only(old boxes), boxes, budget: Budget(lookups) }
}

pub fn Space.add(edit self, box: Rect) {
  @boxes.push(box)
  @all_boxes = proof_only(@all_boxes + [box])
  edit rooms = @rooms else return
  if rooms.cut_out(box, @budget.rooms_allowed()) is some(added) {
    @budget.note_rooms_added(added)
  } else {
    @rooms = none
  }
}

// The room that `nearest` would pick, or none if there's none or it's out of reach.
pub fn Space.nearest_room(edit self, label: Label, reach: Int?) -> Rect? {
  if @too_large.any(other => is_as_large(label, other)) { return none }

  found = @best_room(:near(label), label.anchor, reach)
  if found is none and reach is none {
    @too_large.retain(other => not is_as_large(other, label))

    // A longer list could take more time to check than a search does.
    if @too_large.size < @boxes.size { @too_large.push(label) }
  }

  found
}

fn is_as_large(label: Label, other: Label) -> Bool {
  label.width >= other.width and label.height >= other.height
}

// The largest room that holds `held`, or none if no room does.
pub fn Space.room_holding(edit self, held: Rect) -> Rect? {
  middle = Point((held.left + held.right) / 2, (held.top + held.bottom) / 2)
  @best_room(:holding(held), middle, none)
}

fn Space.best_room(edit self, wanted: Goal, anchor: Point, reach: Int?) -> Rect? {
  if @rooms is none and @budget.favors_list(@boxes.size) {
    @rooms = Rooms.among(@frame, @boxes, @least, max_rooms_per_box * @boxes.size)
    @budget.note_listing()
  }

  if @rooms is some(rooms) {
    @budget.note_lookup()
    return rooms.best(wanted, anchor, reach)
  }

  (room, swept) = nearby.search(wanted, anchor, reach, @frame, @boxes)
  @budget.note_search(@boxes.size, swept)
  room
}
