// Glances over a sheet for places where a pane might pass. A glance is quick and can be a little
// off, so a place needs a close look before it's offered.
import ./bench { Sheet }
import ./glass { Glass }
import ./marks { Marks, judge }
import ./placement { Placement }
import ./reading { Reading, read }
import ./rose { Pane }

// A glance's samples are this many millimeters apart, where a close look's are 4.
const spacing = 15.0

// The spots to try are `step` apart. They begin `near_inset` from the sheet's left and top edges,
// and stop by `far_inset` from the other two. At each, the template is tried at each of the
// `tilts`, in degrees from the streaks.
pub data Grid { near_inset: Int, far_inset: Int, step: Int, tilts: List<Int> }

pub data Glance { placement: Placement, reading: Reading, merit: Int }

// How good some glass is for its pane. The heart's streaks count as perfect.
pub fn merit_of(marks: Marks) -> Int { (marks.streaks else 100) + Int(marks.glow) }

// The places that are promising, with the most merit first. A spot is read once before the template
// is turned, and that reading may rule it out.
pub fn glance_over(
  pane: Pane,
  sheet: Sheet,
  glass: Glass,
  grid: Grid,
  is_worth_turning: fn(Reading) -> Bool,
  is_promising: fn(Glance) -> Bool,
) -> List<Placement> {
  (right, bottom) = (sheet.left + bench.sheet_width, sheet.top + bench.sheet_height)
  var found = List<Glance>()
  for y in sheet.top + grid.near_inset..=bottom - grid.far_inset by grid.step {
    for x in sheet.left + grid.near_inset..=right - grid.far_inset by grid.step {
      level = Placement { x, y, turn: 0 }
      first = read(pane, level, glass, spacing: spacing)
      if not is_worth_turning(first) { continue }
      for tilt in grid.tilts {
        glance = with_paler_end_inward(pane, level.turned_by(first.lean + tilt), glass)
        if is_promising(glance) { found.push(glance) }
      }
    }
  }

  found.sorted_by(it => -it.merit).map(it => it.placement)
}

// Swapping a template's ends is taken to reverse its fade and change nothing else.
fn with_paler_end_inward(pane: Pane, along: Placement, glass: Glass) -> Glance {
  seen = read(pane, along, glass, spacing: spacing)
  reading = Reading { ..seen, fade: seen.fade.abs() }
  placement = along.turned_by(if seen.fade < 0 { 180 } else { 0 })
  Glance { placement, reading, merit: merit_of(judge(pane.ring, reading)) }
}
