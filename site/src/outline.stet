// The cutting margin, in whole numbers so that it can be proved. Lengths in this file are in
// ticks, which are tenths of a millimeter.
import math { pi }

pub const ticks_per_mm = 10
pub const margin_mm = 12
pub const margin = margin_mm * ticks_per_mm

pub type Ticks = Int where -100_000 <= it <= 100_000
pub data Point { x: Ticks, y: Ticks }
pub data Rectangle { left: Ticks, top: Ticks, right: Ticks, bottom: Ticks }

// A direction is rounded toward zero, so a gap that's measured along it is never overstated.
const unit = 1000
type Component = Int where -unit <= it <= unit
data Direction { x: Component, y: Component } where x * x + y * y <= unit * unit

// There's one for every second degree of a half turn. Neighbors in the list are far apart, so that
// the search for a gap between distant outlines ends after a try or two.
const directions: List<Direction> = List.filled_by(90, i => direction_at(i * 74 % 180))

fn direction_at(degrees: Int) -> Direction {
  angle = F64(degrees) * pi / 180.0
  Direction { x: toward_zero(angle.cos() * F64(unit)), y: toward_zero(angle.sin() * F64(unit)) }
}

fn toward_zero(length: F64) -> Component {
  whole = length.abs().floor().to_int_clamped(0, unit)
  if length < 0.0 { -whole } else { whole }
}

fn Direction.reach(self, point: Point) -> Int { @x * point.x + @y * point.y }

// Whether all of `ahead` is at least a margin beyond all of `behind`.
spec fn is_beyond(ahead: [Point], behind: [Point], direction: Direction) -> Bool {
  every p in ahead {
    every q in behind { direction.reach(p) - direction.reach(q) >= margin * unit }
  }
}

fn clears(ahead: [Point], behind: [Point], direction: Direction) -> Bool {
  claim result == is_beyond(ahead, behind, direction)

  furthest = behind.max_by(corner => direction.reach(corner)) else return true
  line = direction.reach(furthest) + margin * unit
  ahead.all(corner => direction.reach(corner) >= line)
}

// Two outlines are apart if a straight strip of glass, a margin wide, runs between them.
pub spec fn have_strip_between(a: [Point], b: [Point]) -> Bool {
  any direction in directions { is_beyond(a, b, direction) or is_beyond(b, a, direction) }
}

pub fn are_apart(a: [Point], b: [Point]) -> Bool {
  claim result == have_strip_between(a, b)

  directions.any(direction => clears(a, b, direction) or clears(b, a, direction))
}

// Whether the outline is on the sheet, and a margin from each of its edges.
pub fn Rectangle.has_room_for(self, outline: [Point]) -> Bool {
  outline.all(corner => {
    @left + margin <= corner.x <= @right - margin and @top + margin <= corner.y <= @bottom - margin
  })
}

// The checks above look only at corners. What follows shows that they protect all the glass that
// an outline covers, which is every point that doesn't stick out past its corners in any direction.
pub spec fn covers(outline: [Point], point: Point) -> Bool {
  every direction: Direction { is_within(outline, point, direction) }
}

spec fn is_within(outline: [Point], point: Point, direction: Direction) -> Bool {
  (any corner in outline { direction.reach(corner) <= direction.reach(point) })
    and (any corner in outline { direction.reach(corner) >= direction.reach(point) })
}

// This shows that `covers` leaves nothing out. Every point of a polygon is in a triangle of its
// corners, and so is a weighted average of those three.
pub proof fn triangles_are_covered(
  outline: [Point],
  a: Point,
  b: Point,
  c: Point,
  u: Size,
  v: Size,
  w: Size,
  point: Point,
) {
  require outline.has(a), outline.has(b), outline.has(c), u + v + w > 0
  require (u + v + w) * point.x == u * a.x + v * b.x + w * c.x
  require (u + v + w) * point.y == u * a.y + v * b.y + w * c.y
  claim covers(outline, point)

  prove every direction: Direction { is_within(outline, point, direction) } by {
    average_is_between(
      direction.reach(a),
      direction.reach(b),
      direction.reach(c),
      u,
      v,
      w,
      direction.reach(point),
    )
  }
}

proof fn average_is_between(a: Int, b: Int, c: Int, u: Size, v: Size, w: Size, average: Int) {
  require u + v + w > 0, (u + v + w) * average == u * a + v * b + w * c
  claim a <= average or b <= average or c <= average
  claim a >= average or b >= average or c >= average
}

// The 12 mm of rule 2 is written out, so that this holds `margin` to it.
pub spec fn are_a_margin_apart(p: Point, q: Point) -> Bool {
  (p.x - q.x) * (p.x - q.x) + (p.y - q.y) * (p.y - q.y) >= 120 * 120
}

// No direction is longer than a unit, so two points are at least as far apart as it makes them.
proof fn gap_is_a_distance(p: Point, q: Point, direction: Direction) {
  require direction.reach(p) - direction.reach(q) >= margin * unit
  claim are_a_margin_apart(p, q)

  (dx, dy) = (p.x - q.x, p.y - q.y)
  along = direction.x * dx + direction.y * dy
  across = direction.x * dy - direction.y * dx
  length = direction.x * direction.x + direction.y * direction.y
  distance = dx * dx + dy * dy

  // This is Pythagoras, along the direction and across it.
  prove along * along + across * across == length * distance
  leg_is_within_hypotenuse(along, across, length, distance)
}

// `length` and `distance` are both squared.
proof fn leg_is_within_hypotenuse(along: Int, across: Int, length: Int, distance: Int) {
  require along >= margin * unit, length <= unit * unit, distance >= 0
  require along * along + across * across == length * distance
  claim distance >= margin * margin
}

pub proof fn strip_keeps_glass_apart(a: [Point], b: [Point], p: Point, q: Point) {
  require have_strip_between(a, b), covers(a, p), covers(b, q)
  claim are_a_margin_apart(p, q)

  prove every direction in directions {
    if is_beyond(a, b, direction) or is_beyond(b, a, direction) { are_a_margin_apart(p, q) }
  } by {
    if is_beyond(a, b, direction) { gap_is_a_distance(p, q, direction) }
    if is_beyond(b, a, direction) { gap_is_a_distance(q, p, direction) }
  }
}

pub proof fn room_keeps_glass_from_edges(sheet: Rectangle, outline: [Point], point: Point) {
  require sheet.has_room_for(outline), covers(outline, point)
  claim point.x - sheet.left >= margin and sheet.right - point.x >= margin
  claim point.y - sheet.top >= margin and sheet.bottom - point.y >= margin

  prove is_within(outline, point, Direction { x: 1, y: 0 })
  prove is_within(outline, point, Direction { x: 0, y: 1 })
}
