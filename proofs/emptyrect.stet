// What proved.stet needs to know of a scene's private functions.

part of emptyrect

// The same obstacle, with a segment's ends swapped.
internal spec fn Obstacle.reversed(self) -> Obstacle {
  if self is :segment(a, b) { :segment(b, a) } else { self }
}

// Whether each of this scene's obstacles is in `other`, in one direction or the other.
internal spec fn Scene.is_part_of(self, other: Scene) -> Bool {
  @frame == other.frame and @thickness == other.thickness and every obstacle in @obstacles {
    other.obstacles.has(obstacle) or other.obstacles.has(obstacle.reversed())
  }
}

internal proof fn Scene.shares_its_boxes(self, other: Scene) {
  require @is_part_of(other)

  claim if @boxes() returns own and other.boxes() returns theirs {
    every box in own { theirs.has(box) }
  }

  prove every obstacle in @obstacles {
    obstacle.cover(@frame, @grain()) == obstacle.reversed().cover(@frame, @grain())
  } by {
    // Only a segment has a direction.
    if obstacle is :segment(a, b) { chain.cover_ignores_direction(a, b, @frame, @grain()) }
  }
}
