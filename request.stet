// What a caption asks of the free space at its turn, and what the right answer is. Each way of
// finding a room takes a Request, and is proved to give that answer.

import ./geometry { Point, Rect, is_empty, squared_distance }
import ./goal { Goal, Label }
import ./tree { Judge }

// The nearest room that a label fits in, or the largest that holds a box. Only the first has a
// reach, since only if nearness comes first does a best room that's out of reach rule out the rest.
pub type Request = nearest(label: Label, reach: Int?) | holding(Rect)

pub fn Request.goal(self) -> Goal {
  match self {
    :nearest(label, _) => :near(label)
    :holding(box) => :holding(box)
  }
}

// Whether a rectangle is within reach. A request that has no reach reaches them all.
pub fn Request.reaches(self, rect: Rect) -> Bool {
  :nearest(label, reach) = self else return true
  is_within(reach, rect, label.anchor)
}

pub Request is Judge {
  // Whether a rectangle is within reach, and serves the goal better than its rival.
  fn prefers(self, rect: Rect, rival: Rect?) -> Bool {
    // Most rooms are too small, and the first test rules those out soonest.
    wanted = @goal()
    wanted.score(rect) is not none and @reaches(rect) and wanted.prefers(rect, rival)
  }
}

pub fn is_within(reach: Int?, rect: Rect, anchor: Point) -> Bool {
  claim result == is_in_reach(rect, anchor, reach)

  limit = reach else return true
  squared_distance(rect.closest_to(anchor), anchor) <= i128(limit) * limit
}

// The terms that the claims use.

// Whether some point of a rectangle is no further from the anchor than the reach, if there is one.
pub spec fn is_in_reach(rect: Rect, anchor: Point, reach: Int?) -> Bool {
  limit = reach else return true
  any point: Point {
    rect.has_point(point) and squared_distance(point, anchor) <= limit * limit
  }
}

// Whether a rectangle serves the goal and is within reach.
pub spec fn Request.accepts(self, rect: Rect) -> Bool {
  @goal().score(rect) is not none and @reaches(rect)
}

// Whether what was found is the best room and is within reach, or is none because no place is.
pub spec fn Request.has_answer(self, found: Rect?, frame: Rect, boxes: [Rect]) -> Bool {
  room = found else return @has_no_place(frame, boxes)
  @goal().is_best(room, frame, boxes) and @reaches(room)
}

// Whether each empty rectangle that serves the goal is out of reach.
pub spec fn Request.has_no_place(self, frame: Rect, boxes: [Rect]) -> Bool {
  every rect: Rect {
    if is_empty(rect, frame, boxes) { not @accepts(rect) }
  }
}

// A rectangle is within reach and beats a rival if one that's inside it does.
pub proof fn Request.more_space_is_no_worse(self, inner: Rect, outer: Rect, rival: Rect?) {
  require inner.has_area(), outer.contains(inner)

  claim if @reaches(inner) { @reaches(outer) }
  claim if @goal().prefers(inner, rival) { @goal().prefers(outer, rival) }

  if @goal().score(inner) is not none { @goal().prefers_more_space(inner, outer) }
}
