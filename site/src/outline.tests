fn square(left: Ticks, top: Ticks, side: Ticks) -> List<Point> {
  [
    Point { x: left, y: top },
    Point { x: left + side, y: top },
    Point { x: left + side, y: top + side },
    Point { x: left, y: top + side },
  ]
}

test "squares side by side need exactly 12 mm between them" {
  expect are_apart(square(0, 0, 500), square(620, 0, 500))
  expect not are_apart(square(0, 0, 500), square(619, 0, 500))
  expect are_apart(square(0, 620, 500), square(0, 0, 500))
  expect not are_apart(square(0, 619, 500), square(0, 0, 500))
}

test "corner to corner, the margin is measured along the diagonal" {
  // These gaps are 12.2 mm and 11.9 mm.
  expect are_apart(square(0, 0, 500), square(586, 586, 500))
  expect not are_apart(square(0, 0, 500), square(584, 584, 500))
}

test "an outline that's inside another isn't apart from it, however far their edges are" {
  expect not are_apart(square(0, 0, 3000), square(1400, 1400, 200))
}

test "two corners are apart whichever way one lies from the other" (degrees: u16) {
  angle = F64(degrees) * pi / 180.0
  far = Point { x: toward_zero(123.0 * angle.cos()), y: toward_zero(123.0 * angle.sin()) }
  expect are_apart([Point { x: 0, y: 0 }], [far])
}

test "an outline keeps 12 mm from each edge of its sheet" {
  sheet = Rectangle { left: 1000, top: 2000, right: 1740, bottom: 2740 }
  expect sheet.has_room_for(square(1120, 2120, 500))
  for (left, top) in [(1119, 2120), (1121, 2120), (1120, 2119), (1120, 2121)] {
    expect not sheet.has_room_for(square(left, top, 500))
  }
}
