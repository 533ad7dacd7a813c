// The chart that most worked cases of captions use, and a short way to write their answers.

import emptyrect { CaptionStop, CaptionStops, PlacedCaption, Point, Rect }

pub const chart = Rect(0, 0, 100, 60)
pub const middle = Point(50, 30)
pub const upper = Rect(0, 0, 100, 30)
pub const lower = Rect(0, 30, 100, 60)

// A caption's answer. A side that isn't given is stopped by the frame.
pub fn placed(
  box: Rect,
  room: Rect,
  left: CaptionStop = :frame,
  top: CaptionStop = :frame,
  right: CaptionStop = :frame,
  bottom: CaptionStop = :frame,
) -> PlacedCaption? {
  PlacedCaption { room, box, stops: CaptionStops { left, top, right, bottom } }
}
