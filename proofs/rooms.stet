// What the list of rooms shows about the boxes that it's for.

part of rooms

// The best in the list is a room, or a larger one would be listed, and no other room is better.
pub proof fn Rooms.settles_it(
  self,
  found: Rect?,
  wanted: Goal,
  anchor: Point,
  reach: Int?,
  frame: Rect,
  boxes: [Rect],
) {
  require reach is none or (wanted is :near(label) and label.anchor == anchor)
  require @is_for(frame, boxes),
    @least.suits(wanted),
    @has_none_better(found, wanted, anchor, reach)

  claim is_answer(found, wanted, anchor, reach, frame, boxes)

  prove every rect: Rect {
    if is_empty(rect, frame, boxes)
        and wanted.score(rect) is not none
        and is_in_reach(rect, anchor, reach) {
      not wanted.prefers(rect, found)
    }
  } by {
    prove every room: Rect {
      if @tree.has(room) and room.contains(rect) { not wanted.prefers(rect, found) }
    } by {
      nearby.more_space_is_no_worse(rect, room, found, wanted, anchor, reach)
    }
  }

  if found is some(room) {
    grown = grown_to_a_room(room, frame, boxes)
    wanted.prefers_more_space(room, grown)

    // No empty rectangle within reach is better, so this one can't grow.
    prove grown == room
  }
}
