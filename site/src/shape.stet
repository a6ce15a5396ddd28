// The shapes that panes are cut to. Each is convex, has its middle at the origin, and has the end
// that faces the window's rim on the positive x axis.
import math { tau }
import ./outline { Point, ticks_per_mm }
import ./plane { Pose, Vector, heading, vector }

// The corners go clockwise. `tip` is how far the outer end is from the middle.
pub data Shape { corners: List<Vector>, tip: F64 }

const corners_of_a_circle = 32
const corners_of_a_curve = 8

pub fn circle(radius: F64) -> Shape {
  step = tau / F64(corners_of_a_circle)
  corners = List.filled_by(corners_of_a_circle, i => heading(F64(i) * step) * radius)
  Shape { corners, tip: radius }
}

// A petal is widest at its shoulder, which is that fraction of the way from its foot to its tip.
// `taper` runs from 0 for a round foot to 1 for a sharp one.
pub fn petal(length: F64, width: F64, shoulder: F64, taper: F64) -> Shape {
  foot = vector(-length / 2.0, 0.0)
  tip = vector(length / 2.0, 0.0)
  widest = vector(foot.x + length * shoulder, -width / 2.0)
  side = curve(foot, vector(foot.x + (widest.x - foot.x) * taper, widest.y), widest)
    + curve(widest, vector(widest.x + (tip.x - widest.x) * 0.6, widest.y), tip)
  other_side = side[1..].reversed().map(corner => vector(corner.x, -corner.y))
  Shape { corners: side + [tip] + other_side, tip: tip.x }
}

// Points along a quadratic Bézier curve, without its last one.
fn curve(from: Vector, control: Vector, to: Vector) -> List<Vector> {
  List.filled_by(corners_of_a_curve, i => {
    t = F64(i) / F64(corners_of_a_curve)
    from.mix(control, t).mix(control.mix(to, t), t)
  })
}

pub fn Shape.contains(self, point: Vector) -> Bool {
  for i, corner in @corners {
    next = @corners[(i + 1) % @corners.size]
    if (next - corner).cross(point - corner) < 0.0 { return false }
  }

  true
}

// This is 0 for a point that's inside.
pub fn Shape.distance_to(self, point: Vector) -> F64 {
  if @contains(point) { return 0.0 }
  gaps = List.filled_by(@corners.size, i => {
    (from, to) = (@corners[i], @corners[(i + 1) % @corners.size])
    along = (point - from).dot(to - from) / (to - from).length_squared()
    (point - from.mix(to, along.clamp(0.0, 1.0))).length()
  })

  gaps.min() else panic("a shape has corners")
}

// Evenly spread points, all inside the shape, in rows that are `step` apart.
pub fn Shape.samples(self, step: F64) -> List<Vector> {
  var points = List<Vector>()
  for x in steps_within(@tip, step) {
    for y in steps_within(@half_width(x), step) { points.push(vector(x, y)) }
  }

  points
}

// These lie evenly on both sides of zero, and none is zero itself.
fn steps_within(reach: F64, step: F64) -> List<F64> {
  count = (reach / step).round().to_int_clamped(0, 1000)
  List.filled_by(2 * count, i => (F64(i - count) + 0.5) * step)
}

// Every shape is the same on both sides of its x axis.
fn Shape.half_width(self, x: F64) -> F64 {
  for i, from in @corners {
    to = @corners[(i + 1) % @corners.size]
    if from.x <= x < to.x { return from.mix(to, (x - from.x) / (to.x - from.x)).y.abs() }
  }

  0.0
}

// The line that a cutter would follow, with the shape lying in this pose.
pub fn Shape.trace(self, pose: Pose) -> List<Point> {
  @corners.map(corner => nearest_tick(pose.place(corner)))
}

pub fn nearest_tick(point: Vector) -> Point {
  ticks = point * F64(ticks_per_mm)
  Point {
    x: ticks.x.round().to_int_clamped(-100_000, 100_000),
    y: ticks.y.round().to_int_clamped(-100_000, 100_000),
  }
}
