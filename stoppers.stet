// Finds what stops each side of a caption's room: the scene's obstacles, and the captions that have
// been placed so far.

import ./emptyrect { CaptionStop, CaptionStops, PlacedCaption, Scene, Stop }
import ./geometry { Rect, Side }
import ./tree { Bounded, Tree }

// This many captions find their stops by scanning every obstacle. A tree of the obstacles is
// quicker to ask, but costs as much to build as several of those scans, so a call with few captions
// does better without one. This only affects the speed.
const scans_before_tree = 64

pub type Stoppers {
  captions: Tree<Neighbor>,
  obstacles: Tree<Neighbor>? = none,
  scans_left: Size = scans_before_tree,
}

// A box, and the position of the obstacle or the caption that it belongs to.
data Neighbor { box: Rect, index: Size }

pub Neighbor is Bounded {
  fn bounds(self) -> Rect { @box }
}

pub fn Stoppers.new() -> Stoppers { Stoppers { captions: Tree([]) } }

pub fn Stoppers.add_caption(edit self, index: Size, box: Rect) {
  @captions.add(Neighbor { box, index })
}

// What stops each side of a room now.
pub fn Stoppers.stops(edit self, scene: Scene, room: Rect) -> CaptionStops {
  proved require @has_obstacles_of(scene)

  claim @has_obstacles_of(scene) and identical(@captions, old @captions)
  claim every answers: List<PlacedCaption?>, side: Side {
    if @has_captions_of(answers) { scene.is_stop_among(result.on(side), answers, room, side) }
  }

  if @scans_left > 0 {
    @scans_left -= 1
  } else if @obstacles is none {
    @obstacles = Tree(numbered_boxes(scene))
  }

  CaptionStops {
    left: @stop(scene, room, :left),
    top: @stop(scene, room, :top),
    right: @stop(scene, room, :right),
    bottom: @stop(scene, room, :bottom),
  }
}

fn Stoppers.stop(self, scene: Scene, room: Rect, side: Side) -> CaptionStop {
  proved require @has_obstacles_of(scene)

  claim every answers: List<PlacedCaption?> {
    if @has_captions_of(answers) { scene.is_stop_among(result, answers, room, side) }
  }

  :obstacles(obstacles) = @obstacle_stop(scene, room, side) else return :frame
  :neighbors(obstacles, stopping(@captions, room, side))
}

// The same as `Scene.stop`, but it uses the tree of obstacles if there is one.
fn Stoppers.obstacle_stop(self, scene: Scene, room: Rect, side: Side) -> Stop {
  proved require @has_obstacles_of(scene)

  claim result == scene.stop(room, side)

  obstacles = @obstacles else return scene.stop(room, side)
  if room.edge(side) == scene.frame.edge(side) { return :frame }
  found = stopping(obstacles, room, side)
  proof {
    if scene.stop(room, side) is :obstacles(scanned) {
      prove every index: Size { found.has(index) == scanned.has(index) }
      same_members_sorted(found, scanned, (a, b) => a < b)
    }
  }

  :obstacles(found)
}

// The boxes that stand in for the scene's obstacles, each with its obstacle's position.
fn numbered_boxes(scene: Scene) -> List<Neighbor> {
  claim every one: Neighbor { result.has(one) == is_obstacle_box(one, scene) }

  var numbered = List<Neighbor>()
  for index, obstacle in scene.obstacles {
    invariant every one: Neighbor {
      numbered.has(one) == (one.index < index and is_obstacle_box(one, scene))
    }

    numbered.extend(obstacle.cover(scene.frame, scene.grain()).map(box => Neighbor { box, index }))
  }

  numbered
}

// The positions that have a box against this side, in increasing order and with no repeats.
fn stopping(neighbors: Tree<Neighbor>, room: Rect, side: Side) -> List<Size> {
  claim every i in 1..result.size { result[i - 1] < result[i] }
  claim every index: Size {
    result.has(index) == any box: Rect {
      neighbors.has(Neighbor { box, index }) and box.stops(room, side)
    }
  }

  line = match side {
    :left => Rect { ..room, right: room.left }
    :top => Rect { ..room, bottom: room.top }
    :right => Rect { ..room, left: room.right }
    :bottom => Rect { ..room, top: room.bottom }
  }

  against = neighbors.touching(line).filter(neighbor => neighbor.box.stops(room, side))
  var indexes = against.map(neighbor => neighbor.index)
  indexes.sort_by_int(index => index)
  indexes.dedup()
  indexes
}

// The terms that the claims use.

// Whether the tree of captions has just the boxes in these answers.
pub spec fn Stoppers.has_captions_of(self, answers: [PlacedCaption?]) -> Bool {
  every one: Neighbor {
    @captions.has(one) == (one.index < answers.size and answers[one.index]?.box == one.box)
  }
}

// Whether the tree of obstacles, if it's been built, has just this scene's boxes.
pub spec fn Stoppers.has_obstacles_of(self, scene: Scene) -> Bool {
  obstacles = @obstacles else return true
  every one: Neighbor { obstacles.has(one) == is_obstacle_box(one, scene) }
}

spec fn is_obstacle_box(neighbor: Neighbor, scene: Scene) -> Bool {
  scene.obstacles.get(neighbor.index) is some(obstacle)
    and obstacle.cover(scene.frame, scene.grain()).has(neighbor.box)
}
