// Assembles line segments that meet at their ends into the faces that they enclose.

pub module

import ./src/geometry

pub type Point = geometry.Point
pub type Segment = geometry.Segment
pub type Clash = geometry.Clash
