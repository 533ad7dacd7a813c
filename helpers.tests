// Values and generators that tests in several files use.

import random { Rng }
import ./geometry { Coordinate, Rect }

// As far as a coordinate goes.
pub const far = 1_000_000_000

// A point, as the box with no size that stands in for it.
pub fn dot(x: Coordinate, y: Coordinate) -> Rect { Rect(x, y, x, y) }

// The boxes that a test draws from. Each has its top left corner in `corners` or on its border, and
// may have no width or no height.
pub data BoxRange { corners: Rect, max_width: Size, max_height: Size }

pub fn BoxRange.draw(self, edit rng: Rng) -> Rect {
  left = @corners.left + rng.below(@corners.width() + 1)
  top = @corners.top + rng.below(@corners.height() + 1)
  Rect(left, top, left + rng.below(@max_width + 1), top + rng.below(@max_height + 1))
}
