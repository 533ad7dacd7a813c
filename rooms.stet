// All the rooms of at least a certain size, kept up to date as boxes are added.
//
// A new box only changes the rooms that it intrudes on. Any empty rectangle that was in one of
// those is now to the left of the box, above it, to its right or below it, so each leaves up to
// four pieces.

import ./geometry { Dimensions, Rect, grown_to_a_room, is_empty, is_room }
import ./goal { Goal }
import ./request { Request }
import ./sweep { Sweep }
import ./tree { Tree }

part proofs/rooms

// No room that's narrower or shorter than `least` will be asked for, so those aren't kept.
pub type Rooms { pub readonly least: Dimensions, tree: Tree<Rect> }
  claim every room: Rect {
    if @tree.has(room) { room.has_area() }
  }

// Sweeps the boxes, or gives up and returns none once it has passed more than `limit` rooms.
pub fn Rooms.among(frame: Rect, take boxes: List<Rect>, least: Dimensions, limit: Int) -> Rooms? {
  claim terminates
  claim if result is some(rooms) { rooms.least == least and rooms.is_for(frame, old boxes) }

  var sweep = Sweep(frame, boxes), kept = List<Rect>(), allowed = limit
  while sweep.next_rooms() is some(row) {
    invariant every rect: Rect {
      kept.has(rect)
        == (is_room(rect, frame, old boxes)
          and rect.bottom <= sweep.y
          and least.fits_in(rect.size()))
    }

    decreases frame.bottom - sweep.y

    if row.size > allowed { return none }
    allowed -= row.size
    kept.extend(row.filter(room => least.fits_in(room.size())))
  }

  prove every rect: Rect {
    if is_empty(rect, frame, old boxes) and least.fits_in(rect.size()) {
      any room in kept { room.contains(rect) }
    }
  } by {
    prove kept.has(grown_to_a_room(rect, frame, old boxes))
  }

  Rooms { least, tree: Tree(kept) }
}

// The best room for the goal of those that are within reach.
pub fn Rooms.best(self, request: Request) -> Rect? {
  claim terminates
  claim @has_none_better(result, request)

  // So the tree may skip all that's inside a rectangle that isn't preferred.
  prove every inner: Rect, outer: Rect, rival: Rect? {
    if inner.has_area() and outer.contains(inner) and request.prefers(inner, rival) {
      request.prefers(outer, rival)
    }
  } by {
    request.more_space_is_no_worse(inner, outer, rival)
  }

  @tree.best(request, none)
}

// Takes a box's space out of the rooms, and returns how many new ones that left. If that would be
// more than `limit`, it stops partway and returns none, and the list mustn't be used again.
pub fn Rooms.cut_out(edit self, box: Rect, limit: Int) -> Size? {
  claim terminates
  claim if result is not none { @is_cut_from(old self, box) }

  var cut = List<Rect>()
  @tree.remove_around(box, edit cut)

  // A piece that's inside another isn't a room, and is skipped because the larger comes first.
  pieces = largest_pieces_first(cut, box, @least)
  var added = 0
  spec uncut = @tree
  for at, piece in pieces {
    invariant every room: Rect {
      if uncut.has(room) { @tree.has(room) }
    }

    invariant every i in 0..at { is_held(pieces[i], @tree) }

    if @tree.holds(piece) { continue }
    if added >= limit { return none }
    @tree.add(piece)
    added += 1
  }

  added
}

fn largest_pieces_first(cut: [Rect], box: Rect, least: Dimensions) -> List<Rect> {
  proved require every room in cut { box.intrudes_on(room) and room.has_area() }

  claim are_pieces(result, cut, box, least)

  var pieces = List<Rect>()
  for at, room in cut {
    invariant are_pieces(pieces, cut[..at], box, least)

    pieces.extend(pieces_of(room, box).filter(piece => least.fits_in(piece.size())))
  }

  pieces.sort_by_int(piece => -piece.area())
  pieces
}

fn pieces_of(room: Rect, box: Rect) -> List<Rect> {
  proved require box.intrudes_on(room), room.has_area()

  claim every piece in result {
    piece.has_area() and room.contains(piece) and not box.intrudes_on(piece)
  }

  claim every rect: Rect {
    if rect.has_area() and room.contains(rect) and not box.intrudes_on(rect) {
      any piece in result { piece.contains(rect) }
    }
  }

  var pieces = List<Rect>()
  if room.left < box.left { pieces.push(Rect { ..room, right: box.left }) }
  if room.top < box.top { pieces.push(Rect { ..room, bottom: box.top }) }
  if box.right < room.right { pieces.push(Rect { ..room, left: box.right }) }
  if box.bottom < room.bottom { pieces.push(Rect { ..room, top: box.bottom }) }
  pieces
}

// The terms that the claims use.

// Whether nothing that's narrower or shorter than `least` serves the goal.
pub spec fn needs_at_least(wanted: Goal, least: Dimensions) -> Bool {
  every rect: Rect {
    if wanted.score(rect) is not none { least.fits_in(rect.size()) }
  }
}

// Whether each rectangle in the list is empty, and each empty one that's large enough is in one.
pub spec fn Rooms.is_for(self, frame: Rect, boxes: [Rect]) -> Bool {
  (every rect: Rect {
    if @tree.has(rect) { is_empty(rect, frame, boxes) }
  })
    and every rect: Rect {
      if is_empty(rect, frame, boxes) and @least.fits_in(rect.size()) { is_held(rect, @tree) }
    }
}

spec fn is_held(rect: Rect, rooms: Tree<Rect>) -> Bool {
  any room: Rect { rooms.has(room) and room.contains(rect) }
}

// Whether the pieces hold what the rooms did, apart from what the box intrudes on.
spec fn are_pieces(pieces: [Rect], rooms: [Rect], box: Rect, least: Dimensions) -> Bool {
  (every piece in pieces {
    piece.has_area() and not box.intrudes_on(piece) and is_in_one(piece, rooms)
  })
    and every rect: Rect {
      if rect.has_area()
          and least.fits_in(rect.size())
          and not box.intrudes_on(rect)
          and is_in_one(rect, rooms) {
        is_in_one(rect, pieces)
      }
    }
}

spec fn is_in_one(rect: Rect, rooms: [Rect]) -> Bool {
  any room in rooms { room.contains(rect) }
}

// Whether this list holds what the one before did, apart from what the box intrudes on.
pub spec fn Rooms.is_cut_from(self, before: Rooms, box: Rect) -> Bool {
  @least == before.least
    and (every room: Rect {
      if @tree.has(room) { is_held(room, before.tree) and not box.intrudes_on(room) }
    })
    and every rect: Rect {
      if rect.has_area()
          and @least.fits_in(rect.size())
          and is_held(rect, before.tree)
          and not box.intrudes_on(rect) {
        is_held(rect, @tree)
      }
    }
}

// Whether what was found is the best in the list that's within reach.
pub spec fn Rooms.has_none_better(self, found: Rect?, request: Request) -> Bool {
  (if found is some(room) { @tree.has(room) and request.accepts(room) }) and every other: Rect {
    if @tree.has(other) { not request.prefers(other, found) }
  }
}
