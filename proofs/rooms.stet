// What the list of rooms shows about the boxes that it's for.

part of rooms

// The best in the list is a room, or a larger one would be listed, and no other room is better.
pub proof fn Rooms.settles_it(self, request: Request, found: Rect?, frame: Rect, boxes: [Rect]) {
  spec wanted = request.goal()

  require @is_for(frame, boxes), needs_at_least(wanted, @least), @has_none_better(found, request)

  claim request.has_answer(found, frame, boxes)

  prove every rect: Rect {
    if is_empty(rect, frame, boxes) and request.accepts(rect) { not wanted.prefers(rect, found) }
  } by {
    prove every room: Rect {
      if @tree.has(room) and room.contains(rect) { not wanted.prefers(rect, found) }
    } by {
      request.more_space_is_no_worse(rect, room, found)
    }
  }

  if found is some(room) {
    grown = grown_to_a_room(room, frame, boxes)
    wanted.prefers_more_space(room, grown)

    // No empty rectangle within reach is better, so this one can't grow.
    prove grown == room
  }
}
