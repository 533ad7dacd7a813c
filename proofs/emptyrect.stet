// What proved.stet needs to know of a scene's private functions.

part of emptyrect

// The same obstacle, with a segment's ends swapped.
internal spec fn Obstacle.reversed(self) -> Obstacle {
  if self is :segment(a, b) { :segment(b, a) } else { self }
}

// Whether each of this scene's obstacles is in `other`, in one direction or the other.
internal spec fn Scene.is_part_of(self, other: Scene) -> Bool {
  @frame == other.frame and @thickness == other.thickness and every obstacle in @obstacles {
    other.obstacles.has(obstacle) or other.obstacles.has(obstacle.reversed())
  }
}

internal proof fn Scene.shares_its_boxes(self, other: Scene) {
  require @is_part_of(other)

  claim if @boxes() returns own and other.boxes() returns theirs {
    every box in own { theirs.has(box) }
  }

  prove every obstacle in @obstacles {
    obstacle.cover(@frame, @grain()) == obstacle.reversed().cover(@frame, @grain())
  } by {
    // Only a segment has a direction.
    if obstacle is :segment(a, b) { chain.cover_ignores_direction(a, b, @frame, @grain()) }
  }
}

// Whether this scene is `base` with some boxes as obstacles too.
internal spec fn Scene.adds_to(self, base: Scene, added: [Rect]) -> Bool {
  @frame == base.frame and @thickness == base.thickness and every obstacle: Obstacle {
    @obstacles.has(obstacle)
      == (base.obstacles.has(obstacle) or (obstacle is :box(box) and added.has(box)))
  }
}

internal proof fn Scene.has_the_added_boxes(self, base: Scene, added: [Rect]) {
  require @adds_to(base, added)

  claim if @boxes() returns all and base.boxes() returns own {
    every box: Rect { all.has(box) == (own.has(box) or added.has(box)) }
  }

  prove @grain() == base.grain()
  prove every box in added {
    @obstacles.has(:box(box)) and Obstacle.box(box).cover(@frame, @grain()).has(box)
  }
}
