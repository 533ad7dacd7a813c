// Draws a chart as SVG on standard output, with its legend and captions placed where they cover
// nothing. What stops each side of the legend's room goes to standard error.

import emptyrect { Caption, Obstacle, PlacedCaption, Point, Rect, Scene, Stop }
import markup

const frame = Rect(0, 0, 640, 400)
const title = Rect(200, 10, 440, 40)
const forecast = [(0, 350), (110, 300), (210, 320), (340, 150), (450, 200), (640, 70)]
const readings = [(50, 310), (130, 340), (200, 270), (280, 250), (335, 110), (440, 240), (560, 90)]
const peak = Point(335, 110)
const dot_radius = 5

// Daily readings, which are too close together for each to have its caption in the same place.
const dailies: List<(Text, Point)> = [
  ("Mon", Point(120, 205)),
  ("Tue", Point(145, 190)),
  ("Wed", Point(170, 200)),
  ("Thu", Point(195, 175)),
  ("Fri", Point(220, 185)),
]

fn dots() -> List<(Int, Int)> { readings + dailies.map(((_, at)) => (Int(at.x), Int(at.y))) }

fn obstacles() -> List<Obstacle> {
  var all: List<Obstacle> = [:box(title)]
  for i in 1..forecast.size {
    (from, to) = (forecast[i - 1], forecast[i])
    all.push(:segment(Point(from.0, from.1), Point(to.0, to.1)))
  }

  // A point has no size, so a marker that has one is a box.
  for (x, y) in dots() {
    all.push(:box(Rect(x - dot_radius, y - dot_radius, x + dot_radius, y + dot_radius)))
  }

  all
}

fn main() {
  scene = Scene(frame, obstacles())
  legend = scene.largest_shaped(5, 2) else panic("the chart is full")

  // What has been placed is an obstacle for whatever comes next.
  with_legend = Scene(frame, scene.obstacles + [:box(legend.box)])
  caption = with_legend.nearest(peak, 130, 28) else panic("the caption doesn't fit")

  // One call labels all the days, and keeps their captions apart.
  with_caption = Scene(frame, with_legend.obstacles + [:box(caption.box)])
  wanted = dailies.map(((_, at)) => Caption(at, 44, 22, reach: 20))
  days = with_caption.place_captions(wanted, gap: 3)

  Log.line("left: {describe(legend.stops.left)}, top: {describe(legend.stops.top)}")
  Log.line("right: {describe(legend.stops.right)}, bottom: {describe(legend.stops.bottom)}")
  Console.print(picture(legend.room, legend.box, caption.box, days).text())
}

fn describe(stop: Stop) -> LogLine {
  match stop {
    :frame => "the frame"
    :obstacles(indexes) => "obstacles {indexes}"
  }
}

fn picture(room: Rect, legend: Rect, caption: Rect, days: [PlacedCaption?]) -> Html {
  line = forecast.map(((x, y)) => "{x},{y}").join(" ")
  var shapes: List<Html> = [outline(frame, "white"), outline(room, "honeydew")]
  for (x, y) in dots() {
    shapes.push("<circle cx='{x}' cy='{y}' r='{dot_radius}' fill='chocolate'/>")
  }

  shapes.push(labeled(title, "River level"))
  shapes.push(labeled(legend, "Line: forecast. Dots: readings."))
  shapes.push(labeled(caption, "Spring flood"))
  for index, day in days {
    if day is some(placed) { shapes.push(labeled(placed.box, dailies[index].0)) }
  }

  """
    <svg xmlns="http://www.w3.org/2000/svg" width="{frame.width()}" height="{frame.height()}">
    {shapes}
    <polyline points="{line}" fill="none" stroke="steelblue" stroke-width="2"/>
    </svg>
    """
}

fn outline(rect: Rect, fill: Str) -> Html {
  """
    <rect x="{rect.left}" y="{rect.top}" width="{rect.width()}" height="{rect.height()}"
      fill="{fill}" stroke="silver"/>
    """
}

fn labeled(rect: Rect, words: Str) -> Html {
  """
    {outline(rect, "ivory")}
    <text x="{(rect.left + rect.right) / 2}" y="{(rect.top + rect.bottom) / 2 + 5}"
      text-anchor="middle" font-family="sans-serif">{words}</text>
    """
}
