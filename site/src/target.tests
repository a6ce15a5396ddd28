import ./cutter { in_template, round_edge }
import ./placement { Placement }
import ./rose { Design }
import ./samples { scattered }

test "a press finds the template under it, the knob, or nothing" {
  layout = Layout(:abbey)
  expect target_at(layout, 0, vector(354.0, 260.0), 30.0) == Target.template(0)
  expect target_at(layout, 0, vector(354.0, 230.0), 6.0) == Target.knob
  expect target_at(layout, 0, vector(404.0, 304.0), 6.0) == Target.template(0)
  expect target_at(layout, 0, vector(410.0, 304.0), 6.0) is none
  expect target_at(layout, 0, layout.placements[9].center(), 6.0) == Target.template(9)
}

// On a phone, a finger may miss by about this many millimeters.
const finger_slack = 52.0

test "a finger on a template's paper takes that template, and not the one beside it" {
  layout = Layout(:cathedral)
  side = layout.placements[4].center() - vector(36.0, 0.0)
  expect target_at(layout, 1, side, finger_slack) == Target.template(4)
}

test "a finger on a template's label takes that template, though a knob is near" {
  var layout = Layout(:abbey)
  expect layout.place(17, Placement { x: 250, y: 304, turn: 0 })
  expect target_at(layout, 17, layout.placements[0].center(), finger_slack) == Target.template(0)
  expect target_at(layout, 17, knob_of(layout, 17), finger_slack) == Target.knob
}

test "however far a press may miss, one that hits takes what it hit" (
  design: Design,
  seed: u64,
  choice: u8,
  slack: u8,
) {
  layout = scattered(design, seed)
  (selected, reach) = (choice % layout.placements.size, F64(slack % 70))
  knob = knob_of(layout, selected)
  expect target_at(layout, selected, knob, reach) == Target.knob
  for index, placement in layout.placements {
    expect target_at(layout, selected, placement.center(), reach) == Target.template(index)

    // The knob is small and may lie over any paper, so a near miss of it counts for more.
    for spot in round_edge(design.panes()[index].shape, 5.0) {
      paper = in_template(placement, spot)
      is_by_knob = (paper - knob).length() <= reach + 12.0
      expect target_at(layout, selected, paper, reach)
        == if is_by_knob { Target.knob } else { Target.template(index) }
    }
  }
}
