// Remembers the sizes that fit nowhere in a frame. They never will, since the free space only
// shrinks, so a label that's at least as large as one of them needs no search.

import ./geometry { Dimensions, Rect, is_empty }
import ./request { Request }

pub type Misfits { sizes: List<Dimensions> }

pub fn Misfits.new() -> Misfits { Misfits { sizes: [] } }

// Whether it's already known that no room will do.
pub fn Misfits.rules_out(self, request: Request) -> Bool {
  request is :nearest(label, _) and @sizes.any(size => size.fits_in(label.size))
}

// Learns from a request that found no room, and keeps at most `limit` sizes. One that had a reach
// shows nothing, since its label may fit further away.
pub fn Misfits.note_failure(edit self, request: Request, limit: Size) {
  :nearest(label, none) = request else return
  @sizes.retain(size => not label.size.fits_in(size))
  if @sizes.size < limit { @sizes.push(label.size) }
}

// Whether none of the sizes fits in a rectangle that's empty of these boxes.
pub spec fn Misfits.is_for(self, frame: Rect, boxes: [Rect]) -> Bool {
  every size in @sizes {
    every rect: Rect {
      if is_empty(rect, frame, boxes) { not size.fits_in(rect.size()) }
    }
  }
}
