# Reviews

## 2027-01-08, at 4135a8d
I found no wrong answer, and one call that takes minutes where seconds would do.

### Bug: labeling a crowded chart takes minutes once it's full
**Input.** The scene of test/captions.stet, with more and larger captions, and no reach, which is
the default:

```stet
var rng = random.new(1)
points = List.filled_by(20_000, _ => Point(rng.below(1920), rng.below(1080)))
scene = Scene(Rect(0, 0, 1920, 1080), points.map(point => Obstacle.point(point)))
captions = List.filled_by(3000, i => Caption(points[i], 40, 12, priority: -i))
answers = scene.place_captions(captions, gap: 2)
```

**The right answer** is the first 150 placed and the rest left out, in seconds. The first 151
captions alone take 3 s, and a loop of `nearest` that stops at its first none gives the same 150
boxes in 11 s. With `reach: 30`, all 3,000 take 4 s.

**What it did.** It gave that answer after 179 s. With 1,000 captions it took 59 s, and I stopped it
after 15 minutes with one for each of the 20,000 points. README.md does warn that a caption that
fits nowhere needs a whole sweep. I count it anyway, since labeling as many points as will fit is an
ordinary use.

### For the owner to decide
README.md, NOTES.md or an earlier note names each of these, and each could hurt a user.
1. **A move of one unit can still make a caption jump.** In the ticket's case 1, move the point and
   the anchor to (50, 31). The point is then in the padding, though not in the box, so the caption
   goes from (35, 32, 65, 42) to (35, 19, 65, 29), on the point's other side. On ten random plots of
   60 points, each moved by up to a unit, 208 of 600 captions moved and 16 by more than 10. Without
   last boxes that was 529 and 47. This is the first open question in NOTES.md.
2. **The default thickness can leave out a caption that fits.** Take the frame (0, 0, 8192, 8192), a
   segment from (0, 8192) to (8192, 0), gap 2, and a caption of 10 by 4 with a reach of 0, anchored
   on the segment at (4095, 4097). It's left out, and at a thickness of 1 it gets
   (4083, 4091, 4093, 4095). README.md's box of 4095 by 4097 is missed too, as it says.
3. **A thickness of 1, which is the cure for that, is costly in a large frame.** In a square of
   20,000 with just two segments, (0, 10000) to (10000, 0) and (10000, 20000) to (20000, 10000),
   `largest` took 34 s. At twice the size I stopped it after 100 s. One diagonal of a square of
   4,000,000 took 1 GB. Even by default, those two segments scaled to a square of 4096 make 4 million
   rooms, and 200 captions between them took 32 s.
4. **Very many captions are slow even with a reach.** One of 20 by 8, with a reach of 10, for each
   scattered point in 1920 by 1080 took 4 s for 5,000 points, 20 s for 20,000 and 105 s for 50,000.
5. **One kind of old caller no longer builds.** The pattern
   `Caption { anchor, width, height, priority, reach } = caption` built before last boxes, and now
   needs `..`. The ticket asks that programs that use today's calls build as they are.

### What I tried
- 10,000 random scenes through a separate caller, against a model of my own. It compared the three
  picks, and captions with their rooms and stops, over three rounds of shuffled captions and moved
  anchors, and asked again each time. It checked the list of rooms too, except in the 1,000 scenes
  of 100 or more obstacles. They had ties, twins, repeats, sizes of 0, frames with no area, obstacles
  outside the frame, and coordinates, gaps, reaches and priorities at their limits. All agreed.
  Segments were at a thickness of 1 there, and I only tried thicker ones by hand.
- About 200 captions, afresh and then staying, on scatter plots, line charts, a network and a circle.
  Staying took at most 1.6 times as long.
- Numbers out of range and swapped sides, which panic where they're passed.
- README.md's three examples, which print what it says, and the demo, whose SVG is well formed.

## 2027-01-08, a second review, at c2a88bf
I looked where the first review didn't. I found no wrong answer, and one more call that takes
minutes where seconds would do.

### Bug: labeling a zoomed map takes minutes, even with a reach
**Input.** A map of 100,000 places, each with a caption, in a frame that shows a 400th of it:

```stet
var rng = random.new(1)
points = List.filled_by(100_000, _ => Point(rng.below(38_400), rng.below(21_600)))
scene = Scene(Rect(0, 0, 1920, 1080), points.map(point => Obstacle.point(point)))
answers = scene.place_captions(points.map(point => Caption(point, 40, 12, reach: 30)), gap: 2)
```

**The right answer** is 296 placed and the rest left out, in seconds. Only 297 anchors have
x <= 1950 and y <= 1110, and from the others the whole frame is out of reach. Those 297 captions
alone get the same boxes in 3 s, or in 0.2 s if the other points are dropped too.

**What it did.** It gave that answer after 421 s. A map of 20,000 places took 14 s to place 222.
README.md does say that each turn looks at every box, but also that "a `reach` ends a hopeless
search early". I count it, since obstacles and anchors may be outside the frame, and zooming is an
ordinary use. Unlike the bug above, these captions have a reach. Unlike item 4 above, the frame holds
fewer than 300 points.

### For the owner to decide
README.md or NOTES.md allows each of these, and each could hurt a user. Unless it's given, the frame
is (0, 0, 100, 60), with no obstacles and no gap.
1. **One new caption can move many that were staying, or make them vanish.** A caption of 20 by 10 at
   (50, 30), with a reach of 0 and the last box (40, 25, 60, 35), is left out once one of 21 by 10
   with no reach is added at (50, 32). I also added one widest caption to each of 100 random plots in
   800 by 500, with gap 2 and a reach of 20, and changed nothing else. With 200 points each, 151 old
   captions moved in all, and 11 vanished. With 400 points, 333 moved and 117 vanished, and one plot
   had 13 changes.
2. **A last box of the wrong size still decides between twins.** Of two captions of 30 by 10 at
   (50, 30), with a reach of 0, caption 0 gets (35, 25, 65, 35) and caption 1 is left out. Give
   caption 1 the last box (0, 0, 5, 5), and they trade answers. The ticket says that it's "placed as
   if it had given no last box". This is the second open question in NOTES.md.
3. **With no reach, a point that's far outside the frame still gets a caption in it.** One of 30 by 10
   anchored at (5000, 30) takes (70, 25, 100, 35), and so pushes one of 20 by 10 off its own anchor
   at (90, 30).
4. **An empty caption pushes real ones aside.** With gap 2, one of 0 by 10 at (50, 30), with priority
   1, sends one of 30 by 10 with the same anchor to (18, 25, 48, 35).
5. **A thickness of 8, as README.md suggests, can hide a long place.** In (0, 0, 1000, 20), with a
   segment from (0, 6) to (1000, 14), `nearest(Point(0, 0), 400, 10)` is none. At a thickness of 1
   it's (0, 10, 400, 20).

### What I tried
- 10,000 random scenes with thick chains, 500 of them at the default in a long, thin frame. They had
  frames of up to 2 billion a side, and segments that end far outside. A model of my own worked out
  the rooms, the picks and the captions from `boxes()`, and then the captions again with last boxes,
  after a segment had changed and often the gap. I checked rooms, stops and sampled well clear places
  against the segments themselves, in exact fractions. All agreed.
- Rule 13 in NOTES.md, against a build of 4345777. 5,000 scenes with many twins gave the same answers,
  and two calls with 3,000 captions took about the same time.
- Other kinds of chart, with a reach of 30: bars, a pie, a dial, a chord diagram, a Gantt chart of
  10,000 rows, a fan of lines, a dense blob and repeated points. Each took at most 13 s. A network of
  2,000 edges took 24 s for 500 captions, and parallel coordinates with 10,000 segments took 40 s
  for 200.
- Adding the package to a new project, `stet prove deps` there, and `stet release` in a clone. All
  passed.
