# Reviews

## 2027-01-08, at 4135a8d
I found no wrong answer, and one call that takes minutes where seconds would do.

### Bug: labeling a crowded chart takes minutes once it's full
**Input.** The scene of test/captions.stet, with more and larger captions, and no reach, which is
the default:

```stet
var rng = random.new(1)
points = List.filled_by(20_000, _ => Point(rng.below(1920), rng.below(1080)))
scene = Scene(Rect(0, 0, 1920, 1080), points.map(point => Obstacle.point(point)))
captions = List.filled_by(3000, i => Caption(points[i], 40, 12, priority: -i))
answers = scene.place_captions(captions, gap: 2)
```

**The right answer** is the first 150 placed and the rest left out, in seconds. The first 151
captions alone take 3 s, and a loop of `nearest` that stops at its first none gives the same 150
boxes in 11 s. With `reach: 30`, all 3,000 take 4 s.

**What it did.** It gave that answer after 179 s. With 1,000 captions it took 59 s, and I stopped it
after 15 minutes with one for each of the 20,000 points. README.md does warn that a caption that
fits nowhere needs a whole sweep. I count it anyway, since labeling as many points as will fit is an
ordinary use.

### For the owner to decide
README.md, NOTES.md or an earlier note names each of these, and each could hurt a user.
1. **A move of one unit can still make a caption jump.** In the ticket's case 1, move the point and
   the anchor to (50, 31). The point is then in the padding, though not in the box, so the caption
   goes from (35, 32, 65, 42) to (35, 19, 65, 29), on the point's other side. On ten random plots of
   60 points, each moved by up to a unit, 208 of 600 captions moved and 16 by more than 10. Without
   last boxes that was 529 and 47. This is the first open question in NOTES.md.
2. **The default thickness can leave out a caption that fits.** Take the frame (0, 0, 8192, 8192), a
   segment from (0, 8192) to (8192, 0), gap 2, and a caption of 10 by 4 with a reach of 0, anchored
   on the segment at (4095, 4097). It's left out, and at a thickness of 1 it gets
   (4083, 4091, 4093, 4095). README.md's box of 4095 by 4097 is missed too, as it says.
3. **A thickness of 1, which is the cure for that, is costly in a large frame.** In a square of
   20,000 with just two segments, (0, 10000) to (10000, 0) and (10000, 20000) to (20000, 10000),
   `largest` took 34 s. At twice the size I stopped it after 100 s. One diagonal of a square of
   4,000,000 took 1 GB. Even by default, those two segments scaled to a square of 4096 make 4 million
   rooms, and 200 captions between them took 32 s.
4. **Very many captions are slow even with a reach.** One of 20 by 8, with a reach of 10, for each
   scattered point in 1920 by 1080 took 4 s for 5,000 points, 20 s for 20,000 and 105 s for 50,000.
5. **One kind of old caller no longer builds.** The pattern
   `Caption { anchor, width, height, priority, reach } = caption` built before last boxes, and now
   needs `..`. The ticket asks that programs that use today's calls build as they are.

### What I tried
- 10,000 random scenes through a separate caller, against a model of my own. It compared the three
  picks, and captions with their rooms and stops, over three rounds of shuffled captions and moved
  anchors, and asked again each time. It checked the list of rooms too, except in the 1,000 scenes
  of 100 or more obstacles. They had ties, twins, repeats, sizes of 0, frames with no area, obstacles
  outside the frame, and coordinates, gaps, reaches and priorities at their limits. All agreed.
  Segments were at a thickness of 1 there, and I only tried thicker ones by hand.
- About 200 captions, afresh and then staying, on scatter plots, line charts, a network and a circle.
  Staying took at most 1.6 times as long.
- Numbers out of range and swapped sides, which panic where they're passed.
- README.md's three examples, which print what it says, and the demo, whose SVG is well formed.
