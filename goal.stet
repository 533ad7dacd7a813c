// What a caller wants from a room, and which of two rooms serves that better.

import ./geometry { Rect }
import ./sweep { Sweep }

pub type Goal = largest

// How well a room serves the goal, where more is better, or none if it doesn't serve it at all.
fn Goal.score(self, room: Rect) -> Int? {
  match self {
    :largest => room.area()
  }
}

// Of two rooms with the same score, the larger wins, then the higher, then the one further left,
// and then the wider. No two rooms are equal in all of those, so it can't matter which was found
// first.
fn Goal.prefers(self, room: Rect, other: Rect?) -> Bool {
  score = @score(room) else return false
  rival = other else return true
  rival_score = @score(rival) else return true
  if score != rival_score { return score > rival_score }
  if room.area() != rival.area() { return room.area() > rival.area() }
  (room.top, room.left, -room.right) < (rival.top, rival.left, -rival.right)
}

// Only the best room so far is kept, since n boxes can leave about n * n / 4 rooms.
pub fn Goal.best_room(self, frame: Rect, take boxes: List<Rect>) -> Rect? {
  var sweep = Sweep(frame, boxes), best: Rect? = none
  while sweep.next_rooms() is some(rooms) {
    for room in rooms {
      if @prefers(room, best) { best = room }
    }
  }

  best
}
