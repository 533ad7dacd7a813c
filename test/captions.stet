// Labels 200 of 20,000 scattered points. One call has to give the rooms and the boxes that separate
// picks do, in at most a quarter of their time. Asked again with those boxes, it has to keep them
// all, within the same limit.

import emptyrect { Caption, Obstacle, Point, Rect, Scene }
import random

const screen = Rect(0, 0, 1920, 1080)

fn main() {
  var rng = random.new(1)
  points = List.filled_by(20_000, _ => Point(rng.below(screen.right), rng.below(screen.bottom)))
  scene = Scene(screen, points.map(point => Obstacle.point(point)))
  captions = List.filled_by(200, i => Caption(points[i], 20, 8, priority: -i))

  start = Clock.monotonic()
  answers = scene.place_captions(captions)
  placed = Clock.monotonic()
  var obstacles = copy scene.obstacles
  for i, caption in captions {
    pick = Scene(screen, copy obstacles).nearest(caption.anchor, 20, 8) else panic("it's full")
    if answers[i]?.room != pick.room or answers[i]?.box != pick.box {
      panic("caption {i} isn't where a separate pick puts it")
    }

    obstacles.push(:box(pick.box))
  }

  (together, apart) = (placed - start, Clock.monotonic() - placed)
  Console.print("200 captions: {together.ms()} ms in one call, {apart.ms()} ms one by one")
  if together * 4 > apart {
    panic("one call took over a quarter of the time of separate picks")
  }

  again = List.filled_by(200, i => Caption { ..captions[i], last_box: answers[i]?.box })
  restart = Clock.monotonic()
  kept = scene.place_captions(again)
  staying = Clock.monotonic() - restart
  Console.print("200 captions that stay: {staying.ms()} ms")
  if kept.map(answer => answer?.box) != answers.map(answer => answer?.box) {
    panic("a caption moved when nothing had changed")
  }

  if staying * 4 > apart {
    panic("staying took over a quarter of the time of separate picks")
  }
}
