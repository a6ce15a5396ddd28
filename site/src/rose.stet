// The windows, which are already designed. Each is rings of panes round a heart, and has its center
// at the origin.
import json { Json }
import math { tau }
import ./plane { Pose, heading }
import ./shape { Shape, circle, petal }

// The radius reaches a little past the outermost panes.
pub table Design | title: Str  | radius: F64 {
  chapel         | "Chapel"    | 300.0
  abbey          | "Abbey"     | 372.0
  cathedral      | "Cathedral" | 390.0
}

pub Design is Json

// How light some glass is, from black to white.
pub type Shade = Int where 0 <= it <= 100

// The commission gives each ring its shade.
pub table Ring | title: Str    | letter: Str | shade: Shade {
  heart        | "Heart"       | "H"         | 84
  inner        | "Inner petal" | "A"         | 66
  outer        | "Outer petal" | "B"         | 48
  rim          | "Rim light"   | "C"         | 30
}

// `number` counts clockwise from 1, at the top of the ring.
pub data Pane { ring: Ring, number: Int, shape: Shape, pose: Pose }

pub fn Pane.label(self) -> Text {
  if @ring == :heart { @ring.letter } else { "{@ring.letter}{@number}" }
}

pub fn Pane.title(self) -> Text {
  if @ring == :heart { @ring.title } else { "{@ring.title} {@label()}" }
}

const chapel_panes = ring_of(:heart, 1, circle(48.0), 0.0)
  + ring_of(:inner, 6, petal(200.0, 124.0, 0.52, 0.42), 162.0)
  + ring_of(:outer, 6, petal(122.0, 94.0, 0.56, 0.66), 231.0)

const abbey_panes = ring_of(:heart, 1, circle(46.0), 0.0)
  + ring_of(:inner, 8, petal(196.0, 96.0, 0.52, 0.5), 158.0)
  + ring_of(:outer, 8, petal(176.0, 120.0, 0.54, 0.65), 274.0)
  + ring_of(:rim, 8, circle(44.0), 316.0)

const cathedral_panes = ring_of(:heart, 1, circle(50.0), 0.0)
  + ring_of(:inner, 12, petal(182.0, 67.0, 0.58, 0.55), 157.0)
  + ring_of(:outer, 12, petal(166.0, 80.0, 0.5, 0.6), 284.0)
  + ring_of(:rim, 12, petal(106.0, 70.0, 0.56, 0.55), 326.0)

// The heart comes first, and then each ring from the inside out.
pub fn Design.panes(self) -> [Pane] {
  match self {
    :chapel => chapel_panes
    :abbey => abbey_panes
    :cathedral => cathedral_panes
  }
}

// So two templates of a ring can change places.
pub proof fn a_ring_has_one_shape(design: Design, a: Size, b: Size) {
  require a < design.panes().size, b < design.panes().size
  require design.panes()[a].ring == design.panes()[b].ring
  claim identical(design.panes()[a].shape, design.panes()[b].shape)
}

// The pane that's this many steps clockwise from another, in the same ring.
pub fn Design.round_ring(self, index: Size, steps: Int) -> Size {
  panes = @panes()
  from = panes[index]
  number = (from.number - 1 + steps).floor_mod(panes.count(pane => pane.ring == from.ring)) + 1
  panes.find_where(pane => pane.ring == from.ring and pane.number == number)
    else panic("a ring's panes are numbered from 1")
}

// Names some panes, as in "A1, B2 and B3".
pub fn Design.labels(self, indexes: [Size]) -> Text {
  names = indexes.map(index => @panes()[index].label())
  if names.size < 2 { return names.join("") }
  "{names[..names.size - 1].join(", ")} and {names[names.size - 1]}"
}

pub fn Design.has(self, ring: Ring) -> Bool { @panes().any(pane => pane.ring == ring) }

// The outer petals sit between the inner ones, half a step further round.
fn ring_of(ring: Ring, count: Size, shape: Shape, distance: F64) -> List<Pane> {
  offset = if ring == :outer { 0.5 } else { 0.0 }
  List.filled_by(count, i => {
    outward = heading((F64(i) + offset) * tau / F64(count) - tau / 4.0)
    Pane { ring, number: i + 1, shape, pose: Pose { center: outward * distance, outward } }
  })
}
