# emptyrect
This Stet package finds where a chart's legend or a picture's caption can go without covering
anything. You give it a frame, and the points, boxes and line segments to keep clear. It can find
the largest empty place, find the nearest one that holds a box, or label many points at once.

## Finding a place for one box
Add the package with `stet add PATH_TO_THIS_FOLDER local/emptyrect`.

Coordinates are whole numbers, and y grows downward. A point is `Point(x, y)`, and an upright
rectangle is `Rect(left, top, right, bottom)`. A `Scene` is a frame, which is a `Rect`, and a list
of *obstacles* to keep clear. This program finds a place for a box of 30 by 12 near the point (80,
45).

```stet
import local/emptyrect { Point, Rect, Scene }

fn main() {
  scene = Scene(Rect(0, 0, 100, 60), [
    :point(Point(80, 45)),
    :box(Rect(0, 0, 30, 10)),
    :segment(Point(0, 60), Point(100, 10)),
  ])

  if scene.nearest(Point(80, 45), 30, 12) is some(caption) {
    Console.print("{caption.box}")  // Rect { left: 65, top: 45, right: 95, bottom: 57 }
    if caption.stops.top is :obstacles(indexes) { Console.print("{indexes}") }  // [0, 2]
  }
}
```

A *room* is an empty rectangle that can't grow in any direction, because an obstacle or the frame
*stops* each of its sides. The point that a box belongs beside is its *anchor*. A scene has these
calls.

| Call | What it returns |
|-|-|
| `nearest(anchor, width, height)` | The nearest room to the anchor that holds a box of that size. |
| `largest()` | The room with the greatest area. |
| `largest_shaped(16, 9)` | The room that holds the biggest box of those proportions. |
| `place_captions(captions, gap)` | For each caption, a place near its anchor, or none. |
| `rooms()` | Every room. |
| `stops(room)` | For each side, `:frame`, or `:obstacles` with their positions in your list. |
| `boxes()` | The boxes that stand in for the obstacles. A segment becomes a *chain* of small ones. |

The first three are the *picks*. A pick returns none if nothing fits. Otherwise you get the `room`,
its `stops`, and the `box` in it to draw in. So the example's `[0, 2]` says that obstacles 0 and 2
stop the top of its room.

demo/main.stet draws a chart as SVG, with a legend, a caption for its peak, and five more for
neighboring points. To try it, run
`stet build demo/main.stet -o tmp/demo && tmp/demo > tmp/chart.svg`.

## Labeling many points
`place_captions` labels a whole chart in one call, and keeps the captions off each other. Each
`Caption` has an anchor, a width and a height. You may also give it a `priority`, which is 0 by
default, and a `reach`, which is how far from its anchor it may go.

```stet
import local/emptyrect { Caption, Point, Rect, Scene }

fn main() {
  (a, b) = (Point(50, 30), Point(60, 30))
  scene = Scene(Rect(0, 0, 100, 60), [:point(a), :point(b)])
  captions = [Caption(a, 30, 10), Caption(b, 20, 10, priority: 1), Caption(b, 90, 40, reach: 5)]

  for answer in scene.place_captions(captions, gap: 2) {
    if answer is some(placed) { Console.print("{placed.box}") } else { Console.print("left out") }
  }

  // Rect { left: 35, top: 32, right: 65, bottom: 42 }
  // Rect { left: 50, top: 18, right: 70, bottom: 28 }
  // left out
}
```

The captions take turns, with the highest priority first, and one that's placed never moves. The
`gap` is kept clear around each, and is 0 unless you give one. A caption's box with that gap around
it is its *padded box*. If that fits nowhere within reach, the caption is left out and takes no
space.

The answers are in your list's order, with none for a caption that's left out. Each of the others
has the `box` to draw in, without its padding.

## Keeping captions still
To label a live chart without its captions jumping about, give each one the box that it got last
time as its `last_box`. It then *stays* in that very box, even if there's now a nearer place, so
long as the box is the right size, and is still free and within reach.

```stet
import local/emptyrect { Caption, Point, Rect, Scene }

fn main() {
  var last_boxes: List<Rect?> = [none, none]
  for y in [30, 31, 45] {
    points = [Point(25, y), Point(75, 30)]
    scene = Scene(Rect(0, 0, 100, 60), [:point(points[0]), :point(points[1])])
    captions = List.filled_by(2, i => Caption(points[i], 30, 10, reach: 5, last_box: last_boxes[i]))
    last_boxes = scene.place_captions(captions, gap: 2).map(answer => answer?.box)
    if last_boxes[0] is some(box) { Console.print("{box}") }
  }

  // Rect { left: 10, top: 18, right: 40, bottom: 28 }
  // Rect { left: 10, top: 18, right: 40, bottom: 28 }, since it stays
  // Rect { left: 10, top: 33, right: 40, bottom: 43 }, since its point went out of reach
}
```

## What to watch for
- **A box may touch an obstacle,** since sides are lines and not pixels, and a point has no size.
  For a margin, or a marker that has a size, pass a box as the obstacle.
- **A number that's out of range panics** as you pass it, and so does a `Rect` whose sides are
  swapped. For outside data, use `Coordinate.of(n)`, `Length.of(n)` and `Rect.between(a, b)`. The
  limits are under [Ranges](#ranges).
- **Taking turns may leave out a caption for which another arrangement has space.** Give the ones
  that matter most a higher priority.
- **With no reach, an anchor far outside the frame still gets a caption,** which may push aside one
  whose anchor is in view. Give each caption a reach.
- **With no reach, a caption stays however far its anchor goes.** Give a reach, which keeps it from
  being left behind by a moving point.
- **A new caption can displace ones that were staying,** if its turn is earlier, as a wider one's
  is. They then move or are left out, and may displace others. To prevent that, give the captions
  that have a last box a higher priority than the new ones. On a crowded chart, a new one is then
  usually left out.
- **A thick chain can hide a place beside its segment.** A chain's *thickness* is 1 by default in a
  frame of up to 4096 a side, and that loses nothing. In a larger frame, or if you ask for a thicker
  chain, a pick may be none, and a caption may move or be left out, although the box would fit.
  `Scene(frame, obstacles, thickness: 1)` finds every fit, for any box that has some area.
- **A thin chain in a huge frame takes a lot of memory.** Keep the default thickness there, or scale
  your coordinates to pixels first.
- **A few kinds of scene take minutes.** They're under [What's slow](#whats-slow), with what to do.

## What's proved
The compiler proves these for every scene. The claims are on the calls in emptyrect.stet, and in
proved.stet. A thick chain uses up some space beside its segment, so several of them speak of a
rectangle that's *well clear*. That's one that has some area, is in the frame, has no obstacle in
its interior, and keeps at least the thickness less 1 from every segment, across or down. At a
thickness of 1, or with no segments, any empty rectangle that has some area is well clear.

- **Nothing is covered.** A room that's listed or picked stays in the frame, and no part of any
  obstacle is in its interior.
- **Each side rests on something.** It's on the frame, a point or a box, or a segment passes less
  than the thickness from it, both across and down.
- **Nothing is missed.** Every rectangle that's well clear is inside a room. The list has each
  maximal rectangle that avoids the scene's `boxes()` exactly once, in the order given under
  [Order and ties](#order-and-ties). At a thickness of 1, or with no segments, those are exactly the
  maximal rectangles that avoid your obstacles.
- **Each pick is the best** of all the rooms and all the well clear rectangles. None has more area
  than `largest`'s room. None holds a bigger box of the shape than `largest_shaped`'s room. None
  that holds your box comes nearer to the anchor than `nearest`'s box. A pick is none only if none
  of them will do. Ties between rooms are broken as [Order and ties](#order-and-ties) says.
- **A box isn't pushed aside for nothing.** If your box would be well clear when centered on the
  anchor, that's the box that `nearest` gives. No place for it that's well clear is nearer to the
  anchor than the one you get, or is as near and closer to being centered.
- **Each box is where it belongs,** inside its room. `nearest`'s has the size that you asked for,
  and no place in that room is better centered on the anchor. A shaped box is the biggest that the
  room holds, rounded down, and is centered in the room to within a unit.
- **Order doesn't matter.** Reordering the obstacles, repeating one or swapping a segment's ends
  never changes the list, or the room and the box that are picked.
- **The stops are right.** A room's side that isn't on the frame names at least one obstacle. It
  names exactly those that have one of the `boxes()` against it, in increasing order. That's every
  obstacle that it would run into if it moved out by 1, and perhaps also a segment that passes less
  than the thickness from it.
- **Chains are thin and short.** No box of a chain is thicker than the thickness. By default that's
  1 in a frame of up to 4096 a side, and no chain has more than 4096 boxes in any frame. No obstacle
  has more than one box that misses the frame.
- **The default loses little,** whatever the frame's proportions. A rectangle in the frame that has
  some area is inside a room if it would still be empty with its sides moved out by a 4096th of the
  frame's width, and its top and bottom by a 4096th of the frame's height.
- **Captions cover nothing.** Each has the size that you asked for. Its padded box is in the frame
  and within reach, and has no obstacle and no other caption's box in its interior, whichever was
  placed first.
- **A caption stays if it can.** It gets its last box again if that's the right size, and its padded
  box is within reach and in a well clear rectangle that no earlier caption is in. Its room is then
  the largest that holds the padded box at its turn, with ties broken as for `largest`. The padding
  has to be free too, so a point that moves one unit into it is enough to move the caption.
- **A caption that doesn't stay goes where `nearest` would put its padded box,** with the earlier
  captions as obstacles too, unless that's out of reach.
- **No caption is left out for nothing.** If one is left out, then every well clear place for its
  padded box was out of reach, or had an earlier caption in it.
- **A caption's stops are right,** whether or not it stayed. A side of its room that isn't on the
  frame names the obstacles that `stops` does, and exactly the earlier captions whose boxes are
  against it, in increasing order.
- **Asking again changes no box.** Keep the scene, the gap and the captions, and give each placed
  caption the box that it just got. Then every box is the same, though its room and stops may
  differ. The same captions are left out, whether they give their old last box or none.
- **The captions' order doesn't matter.** Reordering your captions or your obstacles never changes a
  caption's room or box, except that captions that are alike in everything, including their last
  boxes, may trade answers.
- **Each call ends, and doesn't panic, if your numbers are in range.** That goes for `rooms`, the
  three picks, `place_captions`, `stops` and `boxes`, so no sum overflows inside them.

## What's only tested
- The proofs use the code's own definitions of a few terms, such as a rectangle's width, area and
  edges, squared distance, and which field of `Stops` or `CaptionStops` is which side. Those are
  only tested. The proofs also rely on the claims of Stet's standard library.
- Time and memory are only measured, so a call can still take minutes or run out of memory.
- It isn't proved that the package's trees fit the stack. The one that lists the rooms is never more
  than 64 deep, and those that `place_captions` keeps are only tested to stay shallow.
- That a segment is cut the way that makes fewer boxes is only tested, and so is the demo.

The tests also compare small scenes with a plain model that tries every rectangle and uses no
chains. For thicker chains, including a large frame's default, they measure the answers against the
segments. Captions are compared with a model that calls `rooms` or `nearest` for one at a time.

## Fine points

### Ranges
- Coordinates go up to a billion either way.
- A thickness and each of `largest_shaped`'s proportions go from 1 to 2 billion, so 0 panics.
- `nearest`'s sizes go from 0 to 2^56.
- A caption's width, height and reach, and the gap, may be any Int from 0 up. A priority may be any
  Int.

### Order and ties
`rooms()` lists the rooms by their bottoms, then their left sides, and then the shortest first.

Of equally good rooms, a pick takes the larger, then the higher, then the one further left, and then
the wider.

`nearest` measures in a straight line from the anchor to a room's closest part, and has one more
rule for ties, which comes before those. The *centered place* is your box centered on the anchor,
with an odd extra unit on the right or below, whether or not it's free or in the frame. A box's
*shift* is how far it has been moved from there, in a straight line. Of the rooms that are equally
near, the one with the smallest shift wins.

### Segments and thickness
A segment is covered by a chain of boxes. The chain has a box for each `thickness` of the shorter
extent of the part that's in the frame, so a thicker one is faster. With
`Scene(frame, obstacles, thickness: 8)`, space within 7 of a segment may go unused, across or down.
Along a segment that's nearly level or upright, that can shorten a room by much more than 7. With a
thickness as large as the frame's shorter side, one segment can block the whole frame.

The default thickness is a 4096th of the frame's width across and a 4096th of its height down,
rounded up, as if the frame were drawn on a screen of that size. So beside the diagonal of a square
of 8192, it hides the place for a box of 4095 by 4097. `scene.grain()` has the two numbers, and
`scene.thickness` is what you passed, or none.

### A caption's turn
- **The order of the turns.** The higher `priority` goes first, then the wider, the taller, the one
  with the higher anchor, the one whose anchor is further left, and the shorter `reach`, with no
  reach last. Captions that are alike in all of those go in your list's order, unless their last
  boxes differ.
- **Where it goes.** Its padded box goes where `nearest` would put it if the captions placed so far
  were obstacles too. Those count without their padding, so two captions have one gap between them
  and not two. The padding stays in the frame.
- **Its reach** is measured from the anchor to the padded box's closest part, and exactly that far
  is near enough. With no reach, any distance will do.
- **Its answer** also has its `room` and `stops` as they were at its turn, so later captions may be
  in that room too. A side's stop is `:frame` or `:neighbors(obstacles, captions)`, which has their
  positions in your two lists, in increasing order.

### Last boxes
- **When it doesn't stay.** A caption is placed as if it had given no last box if its width or
  height isn't that box's, or if the padded last box is out of reach or is no longer free. It's free
  if a room holds it at the caption's turn, so it's in the frame, and has no obstacle and no earlier
  caption in it. A caption never stays on top of something.
- **Its room** is the largest that holds its padded box at its turn. Of equally large ones, the
  higher wins, then the one further left, and then the wider.
- **It waits for its turn,** so an earlier caption may take its place. Later ones treat its box like
  any other.
- **Twins** are captions that differ only in their last boxes. So that your list's order can't
  matter, they're ordered by those: by top, left, right and then bottom, with no last box last. Each
  is asked to stay in that order, and then the rest are placed in that order, even if their last
  boxes are the wrong size.

## Speed
Each call finds the rooms afresh, by sweeping a line down the frame. With n boxes and k rooms it
takes O((n + k) log n) time, and only `rooms()` keeps all k in memory. For scattered points k grows
as n log n, but two facing staircases make it n² / 4. These are the best times seen for one call,
from test/large.stet. On a busy machine they were up to twice as long.

| Scene | Rooms | Time |
|-|-:|-:|
| A line chart of 100,000 segments, 1920 by 1080 | 6,708 | 0.03 s |
| 100,000 scattered points, 1920 by 1080 | 300,019 | 0.12 s |
| 1,000,000 scattered points, 1920 by 1080 | 548,458 | 0.44 s |
| 100,000 scattered points, a billion a side | 2,317,395 | 1.1 s |
| 1,000,000 scattered points, a billion a side | 27,782,310 | 20 s |

You can give every point a caption, and let `place_captions` leave out those that don't fit. There's
no need to crop your lists to the frame. It starts by sweeping only the boxes near each caption.
Once that has cost about ten whole sweeps, it lists the rooms and keeps them up to date. These times
are for scattered points in a frame of 1920 by 1080, from test/captions.stet and
test/every_point.stet.

| Points | Captions | Placed | Time |
|-|-|-:|-:|
| 20,000 | 200 of 20 by 8, with no reach | 200 | 0.2 s |
| 100,000, on a map 400 times the frame's area | One each, 40 by 12, with a reach of 30 | 250 | 0.2 s |
| 20,000 | 3,000 of about 43 by 13, with no reach | 156 | 0.5 s |
| 50,000 | One each, 20 by 8, with a reach of 10 | 366 | 0.6 s |

Some 200 calls like those in the last three rows, with other layouts of points, caption sizes and
priorities, each took under 2 s. A caption that stays takes about as long as one that's placed
afresh, and one whose last box is no longer free pays for both searches.

### What's slow
- **Two long, slanted lines side by side.** A slanted segment's chain is a staircase, so two
  parallel ones are the facing staircases above. They leave too many rooms to list, and each caption
  between them needs a whole sweep. In a square of 4096, with just (0, 2048) to (2048, 0) and
  (2048, 4096) to (4096, 2048), 200 captions between them take about a minute. **Give the scene a
  thickness.** At 8 they take under 2 s, though space within 7 of a line may then go unused.
- **Many long segments that cross,** as in a drawing of a network. Among 2,000 that join 500
  scattered points in 1920 by 1080, a caption of 40 by 12 on each point, with a reach of 30 and a
  gap of 2, took 16 s. **Give the scene a thickness.** At 8, such a call was about ten times as
  fast, and placed 45 captions where a thickness of 1 placed 55.
- **Thousands of captions in a huge frame,** where points leave far more rooms than on a screen. At
  a billion a side, a tiny caption on each of 20,000 points took 21 s. For 100,000 it took 5
  minutes, and over 500 MB. Scale your coordinates to pixels first.
- **A long reach on a full chart, if some captions are tiny.** Each caption that's left out then
  looks at the small rooms within its reach. With one caption of no size added to the 50,000 points
  above, a reach of 100 took 3 s, and one of 1,000 took 41 s. Give a short reach, or none.
- **Very many boxes.** Each of the first few hundred turns sorts all the boxes in the frame, which
  for a million takes about 12 s in all. Where obstacles are crowded, cover each crowd with one box.
