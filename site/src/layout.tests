import random
import ./cutter
import ./placement { Turn }
import ./plane { Vector }

test "every window starts with a template for each pane" (design: Design) {
  expect Layout(design).placements.size == design.panes().size
}

test "the heart stops 12 mm from the edge of its sheet" {
  // The honey sheet begins at 34, and the abbey's heart has a radius of 46.
  var layout = Layout(:abbey)
  expect layout.place(0, Placement { x: 92, y: 92, turn: 0 })
  expect not layout.place(0, Placement { x: 91, y: 92, turn: 0 })
  expect not layout.place(0, Placement { x: 690, y: 300, turn: 0 })
  expect layout.placements[0] == Placement { x: 92, y: 92, turn: 0 }
}

test "two round templates stop 12 mm apart" {
  // A rim light has a radius of 44.
  var layout = Layout(:abbey)
  expect layout.place(0, Placement { x: 200, y: 200, turn: 0 })
  expect layout.place(17, Placement { x: 302, y: 200, turn: 0 })
  expect not layout.place(17, Placement { x: 301, y: 200, turn: 0 })
}

test "placements that break a rule make no layout" {
  start = Layout(:chapel).placements
  expect Layout.of(:chapel, start) is not none
  expect Layout.of(:chapel, start[1..]) is none
  expect Layout.of(:chapel, start + [Placement { x: 1000, y: 900, turn: 0 }]) is none
  expect Layout.of(:chapel, [start[12]] + start[1..]) is none
  expect Layout.of(:chapel, [Placement { x: 0, y: 0, turn: 0 }] + start[1..]) is none
}

fn distance_to_edge(point: Vector, from: Vector, to: Vector) -> F64 {
  along = ((point - from).dot(to - from) / (to - from).length_squared()).clamp(0.0, 1.0)
  (point - from.mix(to, along)).length()
}

// A plain model of the gap between two templates, which uses no ticks and no strips.
fn gap(a: Pane, a_at: Placement, b: Pane, b_at: Placement) -> F64 {
  var least = 1e9
  for (pane, at, other, other_at) in [(a, a_at, b, b_at), (b, b_at, a, a_at)] {
    corners = other.shape.corners
    for corner in pane.shape.corners {
      point = other_at.pose().locate(at.pose().place(corner))
      if other.shape.contains(point) { return 0.0 }
      for i, from in corners {
        least = min(least, distance_to_edge(point, from, corners[(i + 1) % corners.size]))
      }
    }
  }

  least
}

test "a petal is refused where a ruler finds less than the margin, and only about there" (
  dx: i8,
  dy: i8,
  turn: Turn,
  other_turn: Turn,
) {
  panes = Design.abbey.panes()
  fixed = Placement { x: 354, y: 304, turn: other_turn }
  moved = Placement { x: 354 + Int(dx) * 3 / 2, y: 304 + Int(dy), turn }
  var layout = Layout(:abbey)
  expect layout.place(0, Placement { x: 1026, y: 876, turn: 0 })
  expect layout.place(1, fixed)
  measured = gap(panes[1], fixed, panes[9], moved)
  expect if layout.place(9, moved) { measured > 11.85 } else { measured < 13.0 }
}

test "a template is traced to the nearest tenth of a millimeter" (design: Design, at: Placement) {
  for pane in design.panes() {
    traced = trace(pane, at)
    expect traced.size == pane.shape.corners.size
    for i, corner in pane.shape.corners {
      exact = cutter.in_template(at, corner)
      expect (F64(traced[i].x) / 10.0 - exact.x).abs() < 0.0501
      expect (F64(traced[i].y) / 10.0 - exact.y).abs() < 0.0501
    }
  }
}

test "any two templates that are slid together stop where a ruler finds about 12 mm" (
  design: Design,
  seed: u64,
) {
  var rng = random.new(seed)
  panes = design.panes()
  (a, b) = (panes[rng.below(panes.size)], panes[rng.below(panes.size)])
  fixed = Placement { x: 690, y: 590, turn: rng.below(360) }
  (turn, direction) = (rng.below(360), plane.heading(rng.float() * 6.3))
  var nearest = fixed
  for distance in reverse 0..250 {
    moved = Placement { ..fixed, turn }.moved_to(fixed.center() + direction * F64(distance))
    if not are_apart(trace(a, fixed), trace(b, moved)) {
      expect gap(a, fixed, b, nearest) > 11.85 and gap(a, fixed, b, moved) < 13.0
      return
    }

    nearest = moved
  }

  expect false
}
