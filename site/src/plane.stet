// Positions in millimeters. The y axis points down, as on a canvas, so angles go clockwise.
import math { pi }
import vectors

pub type Vector = vectors.Vec2<F64>

pub fn vector(x: F64, y: F64) -> Vector { vectors.vec2(x, y) }
pub fn heading(angle: F64) -> Vector { vector(angle.cos(), angle.sin()) }
pub fn angle_of(direction: Vector) -> F64 { direction.y.atan2(direction.x) }
pub fn radians(degrees: F64) -> F64 { degrees * pi / 180.0 }
pub fn degrees(angle: F64) -> F64 { angle * 180.0 / pi }

// Where a shape lies. `outward` has a length of 1, and is where the shape's own x axis points.
pub data Pose { center: Vector, outward: Vector }

// From a point of the shape to where that point lies.
pub fn Pose.place(self, point: Vector) -> Vector { @center + point.rotate(@outward) }

// The reverse of `place`.
pub fn Pose.locate(self, point: Vector) -> Vector {
  (point - @center).rotate(vector(@outward.x, -@outward.y))
}

// The pose whose `place` is this one's `locate`.
pub fn Pose.inverse(self) -> Pose {
  Pose { center: @locate(vector(0.0, 0.0)), outward: vector(@outward.x, -@outward.y) }
}
