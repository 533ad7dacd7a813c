# Notes

## Open questions
None.

## Rules that must always hold
1. A rectangle that I'm given covers none of my points, boxes or segments, and stays in my frame.
2. It can't grow: each of its sides rests on an obstacle or on the frame.
3. The list has every such rectangle, and has none twice.
4. The one that's picked is the best there is, and I'm told that nothing fits only if nothing does.
5. Giving the same obstacles in another order never changes the room or the box that I get.
6. The obstacles that are named for a side are just those that stop it.
7. If the centered place is well clear, in README.md's sense, that's the box that `nearest` gives me.
8. No place for my box that's well clear is nearer to the anchor than the one I get, or is as near
   with a smaller shift.
9. Every caption's padded box is in the frame, and has no obstacle and no other caption's box in its
   interior, whichever was placed first.
10. A caption is left out only if, at its turn, no well clear place for its padded box was within
    reach.
11. Reordering my obstacles or my captions never changes a caption's room or box, except that
    captions that are alike in everything may trade answers.
12. If I ask again with the same scene, gap and captions, and each that was placed gives the box that
    it just got, then every box is the same, and the same captions are left out.
13. A call in which no caption gives a last box has the answers and the speed that it had before
    there were last boxes.
14. A caption whose padded last box is no longer free is placed as if it had given none.
15. Of twins, which are captions that differ only in their last boxes, those that can stay go first.
    Otherwise their last boxes decide, even one that's the wrong size or is no longer free.
16. Labeling every point of a chart of 1920 by 1080 takes under 10 seconds. That goes for a zoomed
    map of 100,000 places, 3,000 captions with no reach among 20,000 points, and 50,000 points whose
    captions have a short reach.

## Other rules
- Nearness is measured by the straight line from the anchor to a rectangle's closest part.
- The *centered place* is the box of the asked size that's centered on the anchor, whether or not
  it's free or in the frame. A box's *shift* is how far it has been moved from there, in a straight
  line. Of the rooms that hold the box and are equally near, at any distance, `nearest` picks the one
  with the smallest shift. Shifts are compared exactly, and area only settles equal ones.
- The caller may say how thick a segment's boxes are, and that applies both ways. Otherwise they're
  as thin as can be in a frame of up to 4096 units a side, and grow in proportion in a larger one,
  across with its width and down with its height.
- In rules 1 to 6, a thicker chain counts as its segment, so a side may rest on the chain, less than
  the thickness from the segment, and a rectangle that close to a segment may be missed. So in a
  frame over 4096 a side, the default may hide a tight fit. A thickness of 1 finds every fit.
- Coordinates go up to a billion either way, so that every area and squared distance is an exact Int.
- A room has some width and some height, so a frame with no area has no rooms.
- A box with no width or no height is still an obstacle, like a line or a point.
- A point or a box that only touches a room's corner doesn't stop either side there. A slanted
  segment that passes through the corner stops both, since either side would run into it.
- A side that's on the frame is reported as `:frame`, even if an obstacle outside touches it too.
- Shaped boxes are compared exactly. The one that's returned is then rounded down to whole units, so
  extreme proportions can leave it with no width or no height.
- A box of odd width or height that's centered on an anchor has its extra unit on the right or
  below. A shaped box is centered in that way on its room's middle, rounded to the left and up.
- An anchor may be inside an obstacle or outside the frame, and the box that's asked for may have no
  width or no height.
- If `stops` is given a rectangle that isn't a room, a side that rests on nothing has an empty list.
- A caption's width, height and reach, and the gap, may be any Int from 0 up, and its priority any
  Int at all. A reach that's longer than any distance still has its turn before no reach.
- A caption with no width or no height is placed like any other, and its box is then in the way of
  later ones, like a line or a point.
- A side of a caption's room names only captions that had been placed by its turn, and is stopped by
  their boxes and not by their padding.
- A caption stays only if a room holds its padded last box at its turn. So a thicker chain counts as
  its segment here too, and a padded box with no area doesn't stay inside an obstacle.
- A last box holds no space before its caption's turn, so an earlier caption may take its place.
- In rule 11, a last box is part of "everything", even one that its caption can't stay in.
- Rule 12 holds whether a caption that was left out gives its old last box again or gives none. It's
  about boxes, so a room and its stops may differ the second time.
