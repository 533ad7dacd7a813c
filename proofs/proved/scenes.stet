// The lemmas that the promises about rooms and picks use.

part of proved

// Being empty of the stand-ins lies between being clear and being well clear.
proof fn stand_ins_are_faithful(scene: Scene, rect: Rect) {
  claim if scene.boxes() returns boxes {
    (if is_well_clear(rect, scene) { is_empty(rect, scene.frame, boxes) })
      and (if is_empty(rect, scene.frame, boxes) { is_clear(rect, scene) })
  }

  claim if is_exact(scene) { is_well_clear(rect, scene) == is_clear(rect, scene) }

  prove every spot: Spot, box: Rect {
    if box.has(spot) and rect.surrounds(spot) { box.intrudes_on(rect) }
  }
}

proof fn unshifted_is_centered(box: Rect, anchor: Point) {
  require squared_shift(box, anchor) == 0

  claim box.left == anchor.x - box.width() / 2 and box.top == anchor.y - box.height() / 2
}
