// All the rooms of at least a certain size, kept up to date as boxes are added.
//
// A new box only changes the rooms that it intrudes on. Any empty rectangle that was in one of
// those is now to the left of the box, above it, to its right or below it, so each leaves up to
// four pieces.

import ./geometry { Point, Rect }
import ./goal { Goal }
import ./sweep { Sweep }
import ./tree { Tree }

// No narrower or shorter room will be asked for. A size with its padding may not fit in an Int.
pub data LeastSize { width: i128, height: i128 }

pub fn LeastSize.fits_in(self, rect: Rect) -> Bool {
  @width <= rect.width() and @height <= rect.height()
}

pub type Rooms { pub readonly least: LeastSize, tree: Tree<Rect> }

// Sweeps the boxes, or gives up and returns none once it has passed more than `limit` rooms.
pub fn Rooms.among(frame: Rect, take boxes: List<Rect>, least: LeastSize, limit: Int) -> Rooms? {
  var sweep = Sweep(frame, boxes), kept = List<Rect>(), allowed = limit
  while sweep.next_rooms() is some(row) {
    decreases frame.bottom - sweep.y

    if row.size > allowed { return none }
    allowed -= row.size
    kept.extend(row.filter(room => least.fits_in(room)))
  }

  Rooms { least, tree: Tree(kept) }
}

// The best room for the goal of those that are within reach.
pub fn Rooms.best(self, wanted: Goal, anchor: Point, reach: Int?) -> Rect? {
  @tree.best(wanted, anchor, reach, none)
}

// Takes a box's space out of the rooms, and returns how many new ones that left. If that would be
// more than `limit`, it stops partway and returns none, and the list mustn't be used again.
pub fn Rooms.cut_out(edit self, box: Rect, limit: Int) -> Size? {
  var cut = List<Rect>()
  @tree.remove_around(box, edit cut)

  // A piece that's inside another isn't a room, so the larger ones have to be added first.
  var pieces = cut.flat_map(room => pieces_of(room, box)).filter(piece => @least.fits_in(piece))
  pieces.sort_by_int(piece => -piece.area())
  var added = 0
  for piece in pieces {
    if @tree.holds(piece) { continue }
    if added >= limit { return none }
    @tree.add(piece)
    added += 1
  }

  added
}

fn pieces_of(room: Rect, box: Rect) -> List<Rect> {
  var pieces = List<Rect>()
  if room.left < box.left { pieces.push(Rect { ..room, right: box.left }) }
  if room.top < box.top { pieces.push(Rect { ..room, bottom: box.top }) }
  if box.right < room.right { pieces.push(Rect { ..room, left: box.right }) }
  if box.bottom < room.bottom { pieces.push(Rect { ..room, top: box.bottom }) }
  pieces
}
