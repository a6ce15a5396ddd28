import ./furnace { batch_count }
import ./rose { Design }
import ./samples { pour_all }
import ./tint

// Takes the hint for each pane that doesn't pass, a few times over, since one move makes room for
// another.
fn follow_hints(design: Design, sheets: [Frozen<Glass>]) -> List<Marks> {
  var layout = Layout(design)
  panes = design.panes()
  for _ in 0..3 {
    for index, pane in panes {
      if marks_at(pane, layout.placements[index], sheets).are_enough() { continue }
      if good_place(layout, index, sheets) is some(found) { layout.place(index, found) }
    }
  }

  List.filled_by(panes.size, i => marks_at(panes[i], layout.placements[i], sheets))
}

test "with every batch of glass, every window's commission can be fulfilled" {
  set_time_limit(10m)
  sheets = pour_all(each(1..=batch_count))
  for design in Design.all {
    expect follow_hints(design, sheets).all(marks => marks.are_enough())
  }
}

test "a hint stays on the template's own sheet if it can, and otherwise goes elsewhere" {
  set_time_limit(120s)
  var sheets = pour_all(1)
  layout = Layout(:abbey)
  expect good_place(layout, 17, sheets)?.sheet() == :moss
  black = Frozen.of(Glass.painted(_ => tint.Color { red: 0.0, green: 0.0, blue: 0.0 }))
  sheets[Int(Sheet.moss)] = black
  expect good_place(layout, 17, sheets) is some(found) and found.sheet() != :moss
  expect good_place(layout, 17, [black, black, black, black]) is none
}
