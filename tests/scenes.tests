// Random scenes for the tests beside this file, and what the model makes of them.

import emptyrect { Obstacle, Point, Rect, Scene }
import random
import ../model { Sides }

pub const frame = Rect(-4, -3, 5, 4)

// Up to ten obstacles of every kind, some of them outside the frame.
pub fn random_scene(seed: u64) -> Scene {
  var rng = random.new(seed), obstacles = List<Obstacle>()
  for _ in 0..rng.below(11) {
    a = Point(rng.below(12) - 5, rng.below(10) - 4)
    obstacles.push(match rng.below(4) {
      0 => :box(Rect(a.x, a.y, a.x + rng.below(4), a.y + rng.below(4)))
      1 => :segment(a, Point(a.x + rng.below(13) - 6, a.y + rng.below(13) - 6))
      else => :point(a)
    })
  }

  Scene(frame, obstacles)
}

// A small scene, with its own thickness half of the time.
pub fn small_scene(seed: u64) -> Scene {
  scene = random_scene(seed)
  Scene(scene.frame, scene.obstacles, if seed % 2 == 0 { none } else { 3 })
}

// Enough obstacles that a caption's turn can end before it has swept them all.
pub fn crowded_scene(seed: u64) -> Scene {
  var rng = random.new(seed), obstacles = List<Obstacle>()
  for _ in 0..100 + rng.below(500) {
    a = Point(rng.below(64) - 2, rng.below(44) - 2)
    obstacles.push(match rng.below(12) {
      0 => :box(Rect(a.x, a.y, a.x + rng.below(8), a.y + rng.below(8)))
      1 => :segment(a, Point(a.x + rng.below(21) - 10, a.y + rng.below(21) - 10))
      else => :point(a)
    })
  }

  Scene(Rect(0, 0, 60, 40), obstacles, thickness: 1 + rng.below(2))
}

// The same obstacles in another order, with each segment drawn from its other end.
pub fn shuffled(scene: Scene, seed: u64) -> Scene {
  var rng = random.new(seed)
  var obstacles = scene.obstacles.map(obstacle => {
    if obstacle is :segment(a, b) { Obstacle.segment(b, a) } else { obstacle }
  })

  rng.shuffle(edit obstacles)
  Scene(scene.frame, obstacles, scene.thickness)
}

pub fn avoids(r: Sides, obstacle: Obstacle) -> Bool {
  match obstacle {
    :point(p) => not (r.left < p.x < r.right and r.top < p.y < r.bottom)
    :box(box) => model.avoids_box(r, box)
    :segment(a, b) => model.avoids_segment(r, a, b)
  }
}

// This uses the segments themselves and no chains, which is the same at a thickness of 1.
pub fn model_rooms(scene: Scene) -> List<Rect> {
  model.maximal_rectangles(scene.frame, r => scene.obstacles.all(obstacle => avoids(r, obstacle)))
}
