// What a line that sweeps down a frame has passed, seen from below. Each box that it has reached
// hangs down as far as that box's bottom, which may be below the line itself.

import ./geometry { Coordinate, Rect, max_coordinate }
import ./levels { Levels }

// A cell's level is the ceiling's depth there.
pub type Ceiling { levels: Levels }
  claim @levels.start == line(-max_coordinate) and @levels.end == column_after(max_coordinate)
  claim every cell in @levels.start..@levels.end { @levels.at(cell) <= max_coordinate }

  // A box that hangs over a column hangs over the lines on both sides of it.
  claim every x in -max_coordinate..max_coordinate { @column_depth(x) <= @line_depth(x) }
  claim every x in -max_coordinate..max_coordinate { @column_depth(x) <= @line_depth(x + 1) }

// A stretch of x, without its two ends.
pub data Opening { left: Coordinate, right: Coordinate }

// A point blocks the line that it's on and neither of the columns beside it, so lines and columns
// are separate cells.
fn line(x: Coordinate) -> Int { 2 * x }

fn column_after(x: Coordinate) -> Int { 2 * x + 1 }

pub spec fn Ceiling.line_depth(self, x: Int) -> Int { @levels.at(2 * x) }

pub spec fn Ceiling.column_depth(self, x: Int) -> Int { @levels.at(2 * x + 1) }

// Whether nothing strictly between `left` and `right` hangs below `y`.
pub spec fn Ceiling.clears(self, left: Int, right: Int, y: Int) -> Bool {
  (every x in left..right { @column_depth(x) <= y })
    and every x in left + 1..right { @line_depth(x) <= y }
}

// Whether a box can be hung on the ceiling.
pub spec fn Ceiling.is_made_for(self, box: Rect) -> Bool {
  @levels.is_cut(2 * box.left) and @levels.is_cut(2 * box.right + 1)
}

// A flat ceiling at `depth`, which has room for these boxes to be hung on it later.
pub fn Ceiling.new(depth: Coordinate, boxes: [Rect]) -> Ceiling {
  claim every x: Coordinate {
    result.line_depth(x) == depth and result.column_depth(x) == depth
  }

  claim every box in boxes { result.is_made_for(box) }

  var cuts: List<Int> = [line(-max_coordinate), column_after(max_coordinate)]
  for box in boxes {
    invariant every cut in cuts { line(-max_coordinate) <= cut <= column_after(max_coordinate) }

    cuts.extend([line(box.left), column_after(box.right)])
  }

  cuts.sort()
  cuts.dedup()
  prove every box in boxes {
    cuts.has(line(box.left)) and cuts.has(column_after(box.right))
  }

  Ceiling { levels: Levels(cuts, depth) }
}

// Hangs one of the boxes that the ceiling was made for.
pub fn Ceiling.hang(edit self, box: Rect) {
  proved require @is_made_for(box)

  claim every other: Rect { @is_made_for(other) == (old self).is_made_for(other) }
  claim every x: Coordinate {
    spec was = (old self).line_depth(x)
    @line_depth(x) == if box.left <= x <= box.right { max(was, box.bottom) } else { was }
  }

  claim every x in -max_coordinate..max_coordinate {
    spec was = (old self).column_depth(x)
    @column_depth(x) == if box.left <= x < box.right { max(was, box.bottom) } else { was }
  }

  @levels.raise(line(box.left), column_after(box.right), box.bottom)
}

// The first stretch between `left` and `right` where the ceiling is above `y`, widened as far as it
// goes, even past those two.
pub fn Ceiling.first_opening(self, left: Coordinate, right: Coordinate, y: Int) -> Opening? {
  claim every x in left..(result?.left else right) { @column_depth(x) >= y }
  claim if result is some(found) {
    max(found.left, left) < min(found.right, right)
      and @clears(found.left, found.right, y - 1)
      and (found.left == -max_coordinate or @line_depth(found.left) >= y)
      and (found.right == max_coordinate or @line_depth(found.right) >= y)
  }

  inside = try @levels.first_below(column_after(left), line(right), y)
  before = @levels.last_reaching(@levels.start, inside, y) else @levels.start
  after = @levels.first_reaching(inside, @levels.end, y) else @levels.end - 1

  // The cells that end the opening are lines, so they halve exactly, and it has a column in it.
  proof @line_is_deepest(inside)
  Opening { left: before / 2, right: after / 2 }
}

// The y of the lowest thing that hangs over an opening.
pub fn Ceiling.depth_over(self, opening: Opening) -> Coordinate {
  claim @clears(opening.left, opening.right, result)
  claim result == -max_coordinate or not @clears(opening.left, opening.right, result - 1)

  @levels.highest(column_after(opening.left), line(opening.right), -max_coordinate)
}

// The type's claims, in terms of cells.
proof fn Ceiling.line_is_deepest(self, cell: Int) {
  require @levels.start <= cell < @levels.end
  claim if cell.floor_mod(2) == 0 {
    (cell == @levels.start or @levels.at(cell - 1) <= @levels.at(cell))
      and (cell == @levels.end - 1 or @levels.at(cell + 1) <= @levels.at(cell))
  } else {
    @levels.at(cell) <= @levels.at(cell - 1) and @levels.at(cell) <= @levels.at(cell + 1)
  }
}
