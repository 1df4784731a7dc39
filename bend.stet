// Arches, twists and bulges vector artwork. It keeps curves smooth, and warns when a warp folds
// the artwork over.

pub module

import ./shapes

pub type Point = shapes.Point
pub type Segment = shapes.Segment
pub type Outline = shapes.Outline
pub type Frame = shapes.Frame
