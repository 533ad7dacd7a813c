// What a line that sweeps down a frame has passed, seen from below. Each box that it has reached
// hangs down as far as that box's bottom, which may be below the line itself.

import ./geometry { Coordinate, Rect, max_coordinate }
import ./levels { Levels }

// A cell's level is the ceiling's depth there.
pub type Ceiling { levels: Levels }

// A stretch of x, without its two ends.
pub data Opening { left: Coordinate, right: Coordinate }

// A point blocks the line that it's on and neither of the columns beside it, so lines and columns
// are separate cells.
fn line(x: Coordinate) -> Int { 2 * x }

fn column_after(x: Coordinate) -> Int { 2 * x + 1 }

// A flat ceiling at `depth`, which has room for these boxes to be hung on it later.
pub fn Ceiling.new(depth: Coordinate, boxes: [Rect]) -> Ceiling {
  var cuts: List<Int> = [line(-max_coordinate), column_after(max_coordinate)]
  for box in boxes { cuts.extend([line(box.left), column_after(box.right)]) }
  cuts.sort()
  cuts.dedup()
  Ceiling { levels: Levels(cuts, depth) }
}

// Hangs one of the boxes that the ceiling was made for.
pub fn Ceiling.hang(edit self, box: Rect) {
  @levels.raise(line(box.left), column_after(box.right), box.bottom)
}

// The first stretch between `left` and `right` where the ceiling is above `y`, widened as far as it
// goes, even past those two.
pub fn Ceiling.first_opening(self, left: Coordinate, right: Coordinate, y: Int) -> Opening? {
  inside = try @levels.first_below(column_after(left), line(right), y)
  before = @levels.last_reaching(@levels.start, inside, y) else @levels.start
  after = @levels.first_reaching(inside, @levels.end, y) else @levels.end - 1
  Opening { left: before / 2, right: after / 2 }
}

// The y of the lowest thing that hangs over an opening.
pub fn Ceiling.depth_over(self, opening: Opening) -> Coordinate {
  @levels.highest(column_after(opening.left), line(opening.right), -max_coordinate)
}
