// Finds the boxes that stop a side of a room, without looking at all of them.

import ./geometry { Rect, Side }
import ./tree { Bounded, Tree }

// A box, and the position of the obstacle or the caption that it belongs to.
pub data Neighbor { box: Rect, index: Size }

pub Neighbor is Bounded {
  fn bounds(self) -> Rect { @box }
}

// The positions that have a box against this side, in increasing order and with no repeats.
pub fn stopping(neighbors: Tree<Neighbor>, room: Rect, side: Side) -> List<Size> {
  claim every i in 1..result.size { result[i - 1] < result[i] }
  claim every index: Size {
    result.has(index) == any box: Rect {
      neighbors.has(Neighbor { box, index }) and box.stops(room, side)
    }
  }

  line = match side {
    :left => Rect { ..room, right: room.left }
    :top => Rect { ..room, bottom: room.top }
    :right => Rect { ..room, left: room.right }
    :bottom => Rect { ..room, top: room.bottom }
  }

  against = neighbors.touching(line).filter(neighbor => neighbor.box.stops(room, side))
  var indexes = against.map(neighbor => neighbor.index)
  indexes.sort_by_int(index => index)
  indexes.dedup()
  indexes
}
