import ./plane { vector }
import ./rose { Design }
import ./samples

test "a template that's pushed at an edge stops at the margin" {
  layout = Layout(:abbey)
  expect nearest_room(layout, 0, Placement { x: 82, y: 300, turn: 9 })
    == Placement { x: 92, y: 300, turn: 9 }
  expect nearest_room(layout, 0, Placement { x: 40, y: 300, turn: 9 }) is none
}

test "there's no room in the middle of another template" {
  layout = Layout(:abbey)
  expect nearest_room(layout, 1, layout.placements[10]) is none
}

test "a leap crosses to the next sheet, but never off the bench" {
  var layout = Layout(:abbey)
  expect next_room(layout, 0, vector(-1.0, 0.0))?.x == 314
  expect layout.place(0, Placement { x: 616, y: 304, turn: 0 })
  expect next_room(layout, 0, vector(1.0, 0.0))?.sheet() == :ruby
  expect layout.place(0, Placement { x: 92, y: 304, turn: 0 })
  expect next_room(layout, 0, vector(-1.0, 0.0)) is none
}

test "a template never gives way by more than 44 mm" (design: Design, seed: u64) {
  layout = samples.scattered(design, seed)
  for index, placement in layout.placements[..5] {
    wanted = placement.moved_to(placement.center() + vector(60.0, -45.0)).turned_by(37)
    found = nearest_room(layout, index, wanted) else continue
    expect (found.center() - wanted.center()).length() < 44.0
  }
}
