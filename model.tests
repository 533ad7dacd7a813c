// A slow, plain version of the package, written from SPEC.md's words. It tries every rectangle in
// the frame, and calls none of the code that it checks.

import ./geometry { Point, Rect }

// Four numbers that may not make a Rect, since a side can be moved out of range.
pub data Sides { left: Int, top: Int, right: Int, bottom: Int }

pub fn sides_of(rect: Rect) -> Sides {
  Sides { left: rect.left, top: rect.top, right: rect.right, bottom: rect.bottom }
}

// The rectangle with its left, top, right or bottom moved out by one.
pub fn grown(r: Sides) -> List<Sides> {
  [
    Sides { ..r, left: r.left - 1 },
    Sides { ..r, top: r.top - 1 },
    Sides { ..r, right: r.right + 1 },
    Sides { ..r, bottom: r.bottom + 1 },
  ]
}

// The rectangle with its left and right moved out by `across`, and its top and bottom by `down`.
pub fn padded(r: Sides, across: Int, down: Int) -> Sides {
  Sides {
    left: r.left - across,
    top: r.top - down,
    right: r.right + across,
    bottom: r.bottom + down,
  }
}

pub fn rectangles_in(within: Rect) -> List<Rect> {
  var found = List<Rect>()
  for left in within.left..within.right {
    for top in within.top..within.bottom {
      for right in left + 1..=within.right {
        for bottom in top + 1..=within.bottom { found.push(Rect { left, top, right, bottom }) }
      }
    }
  }

  found
}

pub fn is_in_frame(r: Sides, frame: Rect) -> Bool {
  r.left >= frame.left
    and r.top >= frame.top
    and r.right <= frame.right
    and r.bottom <= frame.bottom
}

pub fn avoids_box(r: Sides, box: Rect) -> Bool {
  box.right <= r.left or box.left >= r.right or box.bottom <= r.top or box.top >= r.bottom
}

// A segment misses a rectangle's interior if its bounds do, or if no two corners are on opposite
// sides of its line.
pub fn avoids_segment(r: Sides, a: Point, b: Point) -> Bool {
  bounds = Rect {
    left: min(a.x, b.x),
    top: min(a.y, b.y),
    right: max(a.x, b.x),
    bottom: max(a.y, b.y),
  }

  if avoids_box(r, bounds) { return true }
  if a == b { return false }

  corners = [(r.left, r.top), (r.right, r.top), (r.left, r.bottom), (r.right, r.bottom)]
  turns = corners.map(((x, y)) => i128(b.x - a.x) * (y - a.y) - i128(b.y - a.y) * (x - a.x))
  turns.all(turn => turn >= 0) or turns.all(turn => turn <= 0)
}

// The rectangles that are empty and can't grow, in the order that the package promises.
pub fn maximal_rectangles(frame: Rect, is_empty: fn(Sides) -> Bool) -> List<Rect> {
  var found = List<Rect>()
  for bottom in frame.top..=frame.bottom {
    for left in frame.left..frame.right {
      for right in reverse left + 1..frame.right + 1 {
        for top in frame.top..bottom {
          r = Sides { left, top, right, bottom }
          if is_empty(r) and not grown(r).any(g => is_in_frame(g, frame) and is_empty(g)) {
            found.push(Rect { left, top, right, bottom })
          }
        }
      }
    }
  }

  found
}
