// Measures the glass in a pane, as it stands in the window.
import ./glass { Glass }
import ./placement { Placement }
import ./plane { Pose, Vector, angle_of, degrees, vector }
import ./rose { Pane, Shade }

pub type Slant = Int where 0 <= it <= 90
pub type Lean = Int where -90 <= it <= 90
pub type Fade = Int where -100 <= it <= 100

pub data Reading {
  slant: Slant,  // The average angle between the streaks and the line from the window's center.
  lean: Lean,    // How far to turn the template clockwise, to line it up with the streaks.
  shade: Shade,
  fade: Fade,  // How much lighter the pane's inner half is than its outer half.
}

// A Cut pairs each point of a pane in the window with the point of the sheet that's under the same
// spot of its template. Both the marks and the pictures are made through it.
pub data Cut { in_window: Pose, on_sheet: Pose }

pub fn Cut.new(pane: Pane, placement: Placement) -> Cut {
  on_bench = placement.pose()
  Cut {
    in_window: pane.pose,
    on_sheet: Pose { ..on_bench, center: on_bench.center - placement.sheet().corner() },
  }
}

pub fn Cut.source_of(self, point: Vector) -> Vector { @on_sheet.place(@in_window.locate(point)) }

// Slopes are measured over this many millimeters, which is less than the finest streak.
const probe = 0.7

// The samples are `spacing` millimeters apart. A wider spacing gives a quick estimate.
pub fn read(pane: Pane, placement: Placement, sheet: Glass, spacing: F64 = 4.0) -> Reading {
  cut = Cut(pane, placement)
  var streaks = Streaks {}, inner = Mean {}, outer = Mean {}
  for sample in pane.shape.samples(spacing) {
    point = pane.pose.place(sample)
    outward = point.normalize_or_zero() * probe
    sideways = outward.perpendicular()
    shade = sheet.shade_at(cut.source_of(point))
    slope = vector(
      sheet.shade_at(cut.source_of(point + outward)) - shade,
      sheet.shade_at(cut.source_of(point + sideways)) - shade,
    )

    streaks.add(slope / probe)
    if sample.x < 0.0 { inner.add(shade) } else { outer.add(shade) }
  }

  whole = Mean { total: inner.total + outer.total, weight: inner.weight + outer.weight }
  Reading {
    // Glass with no streaks at all is as good as streaks that run every way.
    slant: (streaks.slant.value() else 45.0).round().to_int_clamped(0, 90),
    lean: degrees(angle_of(streaks.doubled) / 2.0).round().to_int_clamped(-90, 90),
    shade: (whole.value() else 0.0).round().to_int_clamped(0, 100),
    fade: ((inner.value() else 0.0) - (outer.value() else 0.0)).round().to_int_clamped(-100, 100),
  }
}

// Measures a pane on whichever of a batch's sheets its template lies.
pub fn read_under(pane: Pane, placement: Placement, sheets: [Frozen<Glass>]) -> Reading {
  read(pane, placement, sheets[Int(placement.sheet())].value)
}

data Mean { total: F64 = 0.0, weight: F64 = 0.0 }

fn Mean.add(edit self, value: F64, weight: F64 = 1.0) {
  @total += value * weight
  @weight += weight
}

fn Mean.value(self) -> F64? {
  if @weight > 0.0 { @total / @weight } else { none }
}

// A streak has no head or tail, so directions are added up with their angles doubled. Opposite
// ones then agree.
data Streaks { slant: Mean = Mean {}, doubled: Vector = vector(0.0, 0.0) }

// A bold streak counts for more than a faint one, up to this limit, which keeps the sharp rim of a
// bubble from outweighing a whole pane.
const boldest = 6.0

// `slope` is how fast the shade changes outward and sideways. A streak runs square to it.
fn Streaks.add(edit self, slope: Vector) {
  along = slope.perpendicular().normalize() else return
  weight = min(slope.length_squared(), boldest)
  @slant.add(degrees(along.y.abs().atan2(along.x.abs())), weight: weight)
  @doubled += along.rotate(along) * weight
}
