# Notes

## Open questions
SPEC.md leaves these open. Each says what the package does today.
- **Nearest to what?** To a point that the caller gives, by the straight line to the closest part of
  the rectangle. It isn't measured from center to center. So every room that holds the box and
  touches the anchor is equally near, and the largest wins, even if a smaller one would center the
  box better. Should the better centered one win instead?
- **How small is a segment's box?** The caller may say how thick the boxes are. Otherwise they're as
  thin as can be in a frame of up to 4096 units a side, and grow in proportion in a larger one,
  across with its width and down with its height. A thickness that's given applies both ways.
  In the rules below, a thicker chain counts as its segment, so a side may rest on the chain, less
  than the thickness from the segment, and a rectangle that close to a segment may be missed.
  Is that acceptable by default? The alternative is always 1, and up to two billion boxes a segment.
- **How large is a coordinate?** At most a billion either way, so that every area and squared
  distance is an exact Int.

## Rules that must always hold
1. A rectangle that I'm given covers none of my points, boxes or segments, and stays in my frame.
2. It can't grow: each of its sides rests on an obstacle or on the frame.
3. The list has every such rectangle, and has none twice.
4. The one that's picked is the best there is, and I'm told that nothing fits only if nothing does.
5. Giving the same obstacles in another order never changes which rectangle I get.
6. The obstacles that are named for a side are just those that stop it.

## Other rules
- A room has some width and some height, so a frame with no area has no rooms.
- A box with no width or no height is still an obstacle, like a line or a point.
- A point or a box that only touches a room's corner doesn't stop either side there. A slanted
  segment that passes through the corner stops both, since either side would run into it.
- A side that's on the frame is reported as `:frame`, even if an obstacle outside touches it too.
- Shaped boxes are compared exactly. The one that's returned is then rounded down to whole units, so
  extreme proportions can leave it with no width or no height.
- A box of odd width or height that's centered on an anchor has its extra unit on the right or
  below. A shaped box is centered in that way on its room's middle, rounded to the left and up.
- An anchor may be inside an obstacle or outside the frame, and the box that's asked for may have no
  width or no height.
- If `stops` is given a rectangle that isn't a room, a side that rests on nothing has an empty list.
