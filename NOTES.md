# Notes

## Open questions
None.

## Rules that must always hold
README.md explains the terms, such as *well clear*, *shift* and *padded box*. Above a thickness of 1,
a segment's chain counts as the segment in these rules. So a side may rest on the chain, less than
the thickness from the segment, and a rectangle that's so close to a segment may be missed.

1. A rectangle that I'm given stays in my frame, and covers none of my points, boxes or segments.
   That goes for each caption's padded box too, which also has no other caption's box in its
   interior, whichever was placed first.
2. A room can't grow: each of its sides rests on an obstacle or on the frame. The obstacles that are
   named for a side are just those that stop it.
3. The list has every room, and has none twice.
4. The room that's picked is the best there is, and I'm told that nothing fits only if nothing does.
5. Reordering my obstacles or my captions never changes a room or a box that I get, except that
   captions that are alike in everything, including their last boxes, may trade answers.
6. No place for my box that's well clear is nearer to the anchor than the one that `nearest` gives
   me, or is as near with a smaller shift. So if the centered place is well clear, I get it.
7. A caption is left out only if, at its turn, no well clear place for its padded box was within
   reach.
8. If I ask again with the same scene, gap and captions, and each that was placed gives the box that
   it just got, then every box is the same, and the same captions are left out.
9. A caption whose padded last box is no longer free is placed as if it had given none.
10. Of twins, which are captions that differ only in their last boxes, those that can stay go first.
    Otherwise their last boxes decide, even one that's the wrong size or is no longer free.
11. Labeling every point of a chart of 1920 by 1080 takes under 10 seconds. That goes for a zoomed
    map of 100,000 places, 3,000 captions with no reach among 20,000 points, and 50,000 points whose
    captions have a short reach.

## Other rules
- A room has some width and some height, so a frame with no area has no rooms.
- A box with no width or no height is still an obstacle, like a line or a point.
- A point or a box that only touches a room's corner doesn't stop either side there. A slanted
  segment that passes through the corner stops both, since either side would run into it.
- A side that's on the frame is reported as `:frame`, even if an obstacle outside touches it too.
- If `stops` is given a rectangle that isn't a room, a side that rests on nothing has an empty list.
- Shifts and shaped boxes are compared exactly, before any rounding. The shaped box that's returned
  is rounded down, so extreme proportions can leave it with no width or no height.
- A shaped box is centered on its room's middle, rounded to the left and up. If its width or height
  is odd, the extra unit is on the right or below.
- An anchor may be inside an obstacle or outside the frame, and the box that's asked for may have no
  width or no height.
- A caption with no width or no height is placed like any other, and its box is then in the way of
  later ones, like a line or a point. Even with no gap, it doesn't stay inside an obstacle.
