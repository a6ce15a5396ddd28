// Looks for room for a template. These only propose places, and the layout decides.
import math { tau }
import ./bench
import ./layout { Layout }
import ./placement { Placement }
import ./plane { Vector, heading }

// A template that doesn't fit where it's wanted gives way by up to the last of these, in mm.
const ways_to_give = [1.0, 2.0, 3.0, 5.0, 7.0, 10.0, 13.0, 17.0, 22.0, 28.0, 35.0, 43.0]
const directions_to_try = 16

// The wanted place if the template fits there, or else a near one with the same turn.
pub fn nearest_room(layout: Layout, index: Size, wanted: Placement) -> Placement? {
  require index < layout.placements.size
  claim if layout.fits(index, wanted) { result == wanted }
  claim if result is some(found) { layout.fits(index, found) and found.turn == wanted.turn }

  if layout.fits(index, wanted) { return wanted }
  for distance in ways_to_give {
    for step in 0..directions_to_try {
      // The four axes come first, so that a template slides evenly along the edge of a sheet.
      angle = F64(step % 4 * 4 + step / 4) * tau / F64(directions_to_try)
      nearby = wanted.moved_to(wanted.center() + heading(angle) * distance)
      if layout.fits(index, nearby) { return nearby }
    }
  }

  none
}

const shortest_leap = 40
const leap_step = 4

// The first place with room that's well along this direction, past any templates and edges between.
pub fn next_room(layout: Layout, index: Size, direction: Vector) -> Placement? {
  require index < layout.placements.size
  claim if result is some(found) { layout.fits(index, found) }

  from = layout.placements[index]
  for distance in shortest_leap..bench.width by leap_step {
    further = from.moved_to(from.center() + direction * F64(distance))
    if layout.fits(index, further) { return further }
  }

  none
}
