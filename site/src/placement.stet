import json { Json }
import ./bench { Across, Down, Sheet }
import ./plane { Pose, Vector, heading, radians, vector }

// Whole degrees, clockwise from pointing right.
pub type Turn = Int where 0 <= it < 360

// Where a template's middle lies on the bench, and which way its tip points.
pub data Placement { x: Across, y: Down, turn: Turn }
pub Placement is Json

pub fn Placement.center(self) -> Vector { vector(F64(@x), F64(@y)) }
pub fn Placement.sheet(self) -> Sheet { bench.sheet_at(@x, @y) }

pub fn Placement.pose(self) -> Pose {
  Pose { center: @center(), outward: heading(radians(F64(@turn))) }
}

// A point that's off the bench gives the nearest one that's on it.
pub fn Placement.moved_to(self, center: Vector) -> Placement {
  Placement {
    x: center.x.round().to_int_clamped(0, bench.width),
    y: center.y.round().to_int_clamped(0, bench.height),
    turn: @turn,
  }
}

// The spot that's as far from this sheet's left and top edges as the placement is from its own's.
pub fn Placement.matching_spot(self, sheet: Sheet) -> Placement {
  own = @sheet()
  Placement { x: @x - own.left + sheet.left, y: @y - own.top + sheet.top, turn: @turn }
}

pub fn Placement.turned_by(self, degrees: Int) -> Placement {
  Placement { ..self, turn: (@turn + degrees.floor_mod(360)) % 360 }
}
