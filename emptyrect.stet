// Finds the upright rectangles in a frame that cover none of some points, boxes and segments, such
// as the places where a chart's legend could go.

pub module

import ./geometry

pub type Side = geometry.Side

pub type Coordinate = geometry.Coordinate
pub type Point = geometry.Point
pub type Rect = geometry.Rect
