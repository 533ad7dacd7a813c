// The free space in a frame as captions fill it. It answers each request for a room in the first of
// three ways that applies. All give the same answer, so the choice only affects the speed.
//
// 1. A label that's as large as one that fit nowhere is refused at once (misfits.stet).
// 2. If there's a list of the rooms, the best is looked up there (rooms.stet). The list takes a
//    whole sweep to make, and usually makes every later turn quick.
// 3. Otherwise the nearby boxes are searched (nearby.stet). That needs no preparation, but each
//    search sorts all the boxes, and may sweep them all.
//
// budget.stet decides when the list is made, and when it's given up.

import ./budget { Budget }
import ./geometry { Dimensions, Rect, are_alike_in }
import ./misfits { Misfits }
import ./nearby
import ./request { Request }
import ./rooms { Rooms, needs_at_least }

// Facing staircases have too many rooms to list. Scattered points have under 30 for each box.
const max_rooms_per_box = 64

pub type Space {
  pub readonly frame: Rect,
  pub readonly least: Dimensions,
  pub readonly boxes: List<Rect>,  // Those that miss the frame are left out.
  rooms: Rooms? = none,
  // These fit nowhere, and never will, since the space only shrinks.
  misfits: Misfits,
  budget: Budget,
}
  claim if @rooms is some(rooms) { rooms.least == @least and rooms.is_for(@frame, @boxes) }
  claim @misfits.is_for(@frame, @boxes)

// Looking for a room may change how the space is kept, but not what's in it.
pub spec fn Space.is_like(self, other: Space) -> Bool {
  @frame == other.frame and @least == other.least and identical(@boxes, other.boxes)
}

// `lookups` is how many rooms will be asked for at most, which only affects the speed.
pub fn Space.new(frame: Rect, take boxes: List<Rect>, least: Dimensions, lookups: Int) -> Space {
  claim result.frame == frame
    and result.least == least
    and are_alike_in(frame, result.boxes, old boxes)

  boxes.retain(box => box.intrudes_on(frame))
  Space { frame, least, boxes, misfits: Misfits(), budget: Budget(lookups) }
}

pub fn Space.add(edit self, box: Rect) {
  claim terminates
  claim @frame == old @frame and @least == old @least
  claim every other: Rect {
    @boxes.has(other) == (other == box or (old @boxes).has(other))
  }

  @boxes.push(box)
  edit rooms = @rooms else return
  if rooms.cut_out(box, @budget.rooms_allowed()) is some(added) {
    @budget.note_rooms_added(added)
  } else {
    @rooms = none
  }
}

// The best room for the request, or none if there's none or it's out of reach.
pub fn Space.best_room(edit self, request: Request) -> Rect? {
  proved require needs_at_least(request.goal(), @least)

  claim terminates
  claim @is_like(old self)
  claim request.has_answer(result, @frame, @boxes)

  if @misfits.rules_out(request) { return none }

  if @rooms is none and @budget.favors_list(@boxes.size) {
    @rooms = Rooms.among(@frame, @boxes, @least, max_rooms_per_box * @boxes.size)
    @budget.note_listing()
  }

  found = if @rooms is some(rooms) {
    listed = rooms.best(request)
    proof rooms.settles_it(request, listed, @frame, @boxes)
    @budget.note_lookup()
    listed
  } else {
    (searched, swept) = nearby.search(request, @frame, @boxes)
    @budget.note_search(@boxes.size, swept)
    searched
  }

  // More misfits than boxes could take longer to check than a search does.
  if found is none { @misfits.note_failure(request, limit: @boxes.size) }
  found
}
