# emptyrect
A Stet package that finds where a legend or a caption can go without covering anything. You give it
an integer frame and the points, boxes and segments to keep clear. It lists the *rooms*, which are
the empty upright rectangles that can't grow in any direction, or picks the best one.

Add it with `stet add PATH_TO_THIS_FOLDER local/emptyrect`, and then:

```stet
import local/emptyrect { Point, Rect, Scene }

fn main() {
  scene = Scene(Rect(0, 0, 100, 60), [
    :point(Point(80, 45)),
    :box(Rect(0, 0, 30, 10)),
    :segment(Point(0, 60), Point(100, 10)),
  ])

  if scene.nearest(Point(80, 45), 30, 12) is some(caption) {
    Console.print("{caption.box}")  // Rect { left: 65, top: 45, right: 95, bottom: 57 }
    if caption.stops.top is :obstacles(indexes) { Console.print("{indexes}") }  // [0, 2]
  }
}
```

demo/main.stet draws a chart as SVG, with a legend and a caption placed on it. To try it, run
`stet build demo/main.stet -o tmp/demo && tmp/demo > tmp/chart.svg`.

| Call | What it returns |
|-|-|
| `rooms()` | Every room, by its bottom, then its left side, and then the shortest first. |
| `largest()` | The room with the greatest area. |
| `largest_shaped(16, 9)` | The room that holds the biggest box of those proportions. |
| `nearest(anchor, width, height)` | The nearest room to a point that holds a box of that size. |
| `stops(room)` | For each side, `:frame`, or `:obstacles` with their positions in your list. |
| `boxes()` | The boxes that stand in for the obstacles, including the segments' chains. |

The three picks return none if nothing fits. Otherwise you get the `room`, its `stops`, and the
`box` in it to draw in. Of equally good rooms, the larger wins, then the higher, then the one
further left, and then the wider.

- **Rectangles** are `Rect(left, top, right, bottom)`, and y grows downward. Sides are lines and not
  pixels, so a room may touch an obstacle. For a margin, or a marker that has a size, pass a box.
- **Coordinates** go up to a billion either way. One that's out of range panics, as does a `Rect`
  whose sides are swapped. For outside data, use `Coordinate.of(n)` and `Rect.between(a, b)`.
- **Segments** are covered by chains of boxes. At a thickness of 1 that loses nothing, and it's the
  default for frames of up to 4096 a side. `Scene(frame, obstacles, thickness: 8)` is faster, but
  space within 7 of a segment may then go unused. Along a segment that's nearly level or upright,
  that can shorten a room by much more than 7. A chain has a box for each `thickness` of the
  segment's shorter extent, so a small thickness in a huge frame takes a lot of memory.

## Speed
Each call sweeps the scene afresh. With n boxes and k rooms it takes O((n + k) log n) time, and only
`rooms()` keeps all k in memory. For scattered points k grows as n log n, but two facing staircases
make it n² / 4. These are the best times seen for one call, from test/large.stet. On a busy machine
they were up to twice as long.

| Scene | Rooms | Time |
|-|-:|-:|
| A line chart of 100,000 segments, 1920 by 1080 | 6,708 | 0.03 s |
| 100,000 scattered points, 1920 by 1080 | 300,019 | 0.12 s |
| 1,000,000 scattered points, 1920 by 1080 | 548,458 | 0.44 s |
| 100,000 scattered points, a billion a side | 2,317,395 | 1.1 s |
| 1,000,000 scattered points, a billion a side | 27,782,310 | 20 s |

## What's proved
- A room stays in the frame, and no part of any point, box or segment is in its interior.
- Each side of a room rests on the frame or on one of the scene's `boxes()`, so no larger empty
  rectangle contains it. The list has every such rectangle exactly once, in the order above.
- No room has more area than `largest`'s, or holds a bigger box of the shape than
  `largest_shaped`'s. `nearest`'s box has the size that you asked for, and comes as near to the
  anchor as any room that could hold it. Each box is inside its room, and a pick is none only if no
  room will do.
- Reordering the obstacles never changes the list, or the room and the box that are picked.
- The obstacles named for a side are exactly those that have a box against it. If the side isn't on
  the frame, there's at least one.
- Each call ends, no sum overflows and no index is out of range.

These are only tested, against a plain model that tries every rectangle and uses no chains:
- That a chain hugs its segment: exactly at a thickness of 1, and otherwise to within the thickness.
- Which of equally good rooms wins, the size of a shaped box, and how boxes are centered.
- That it doesn't matter which end of a segment comes first.

The running times are only measured. One rule is checked at run time and would panic if it broke:
that the sweep's tree has a division at each box's sides.
