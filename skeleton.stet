// Finds the straight skeleton of a simple polygon, and from it, insets and a hipped roof.

pub module

import ./polygon

pub type Point = polygon.Point
pub type PolygonError = polygon.PolygonError
