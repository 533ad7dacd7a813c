// The free space in a frame as captions fill it, which finds each one's room in one of two ways.
//
// A search of the nearby boxes needs no preparation, but each one sorts all the boxes, and may
// sweep them all. A list of the rooms takes one whole sweep, and usually makes every later turn
// quick. Both give the same room, so the choice between them only affects the speed.

import ./budget { Budget }
import ./geometry { Dimensions, Rect, are_alike_in, is_empty }
import ./goal { Goal, Label }
import ./nearby
import ./request { Request }
import ./rooms { Rooms, needs_at_least }

// Facing staircases have too many rooms to list. Scattered points have under 30 for each box.
const max_rooms_per_box = 64

pub type Space {
  pub readonly frame: Rect,
  pub readonly least: Dimensions,
  pub readonly boxes: List<Rect>,  // Those that miss the frame are left out.
  rooms: Rooms? = none,
  // These fit nowhere, and never will, since the space only shrinks.
  too_large: List<Dimensions> = [],
  budget: Budget,
}
  claim if @rooms is some(rooms) { rooms.least == @least and rooms.is_for(@frame, @boxes) }
  claim every size in @too_large { fits_nowhere(size, @frame, @boxes) }

spec fn fits_nowhere(size: Dimensions, frame: Rect, boxes: [Rect]) -> Bool {
  every rect: Rect {
    if is_empty(rect, frame, boxes) { not size.fits_in(rect.size()) }
  }
}

// Looking for a room may change how the space is kept, but not what's in it.
pub spec fn Space.is_like(self, other: Space) -> Bool {
  @frame == other.frame and @least == other.least and identical(@boxes, other.boxes)
}

// `lookups` is how many rooms will be asked for at most, which only affects the speed.
pub fn Space.new(frame: Rect, take boxes: List<Rect>, least: Dimensions, lookups: Int) -> Space {
  claim result.frame == frame
    and result.least == least
    and are_alike_in(frame, result.boxes, old boxes)

  boxes.retain(box => box.intrudes_on(frame))
  Space { frame, least, boxes, budget: Budget(lookups) }
}

pub fn Space.add(edit self, box: Rect) {
  claim terminates
  claim @frame == old @frame and @least == old @least
  claim every other: Rect {
    @boxes.has(other) == (other == box or (old @boxes).has(other))
  }

  @boxes.push(box)
  edit rooms = @rooms else return
  if rooms.cut_out(box, @budget.rooms_allowed()) is some(added) {
    @budget.note_rooms_added(added)
  } else {
    @rooms = none
  }
}

// The room that `nearest` would pick, or none if there's none or it's out of reach.
pub fn Space.nearest_room(edit self, label: Label, reach: Int?) -> Rect? {
  proved require @least.fits_in(label.size)

  claim terminates
  claim @is_like(old self)
  claim Request.nearest(label, reach).has_answer(result, @frame, @boxes)

  if @too_large.any(size => size.fits_in(label.size)) { return none }

  found = @best_room(:nearest(label, reach))
  if found is none and reach is none {
    @too_large.retain(size => not label.size.fits_in(size))

    // A longer list could take more time to check than a search does.
    if @too_large.size < @boxes.size { @too_large.push(label.size) }
  }

  found
}

// The largest room that holds `held`, or none if no room does.
pub fn Space.room_holding(edit self, held: Rect) -> Rect? {
  proved require @least.fits_in(held.size())

  claim terminates
  claim @is_like(old self)
  claim if result is some(room) {
    Goal.holding(held).is_best(room, @frame, @boxes)
  } else {
    every rect: Rect { not (is_empty(rect, @frame, @boxes) and rect.contains(held)) }
  }

  @best_room(:holding(held))
}

fn Space.best_room(edit self, request: Request) -> Rect? {
  proved require needs_at_least(request.goal(), @least)

  claim terminates
  claim @is_like(old self)
  claim request.has_answer(result, @frame, @boxes)

  if @rooms is none and @budget.favors_list(@boxes.size) {
    @rooms = Rooms.among(@frame, @boxes, @least, max_rooms_per_box * @boxes.size)
    @budget.note_listing()
  }

  if @rooms is some(rooms) {
    found = rooms.best(request)
    proof rooms.settles_it(request, found, @frame, @boxes)
    @budget.note_lookup()
    return found
  }

  (found, swept) = nearby.search(request, @frame, @boxes)
  @budget.note_search(@boxes.size, swept)
  found
}
