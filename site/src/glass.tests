fn gray(level: F64) -> Color { Color { red: level, green: level, blue: level } }

test "a shade is read from the point that it was painted at" {
  ramp = Glass.painted(point => gray((point.x - 100.0) * 3.0 + (point.y - 200.0) * 6.0))
  expect (ramp.shade_at(plane.vector(117.0, 200.0)) - 20.0).abs() < 0.3
  expect (ramp.shade_at(plane.vector(100.0, 217.0)) - 40.0).abs() < 0.3
}

test "a bubble is pale in the middle, and may be cut by the sheet's edge" {
  var sheet = Glass.painted(_ => gray(102.0))
  sheet.trap_bubble(plane.vector(0.0, 540.0), 4.0)
  sheet.trap_bubble(plane.vector(50.0, 50.0), 4.0)
  expect sheet.shade_at(plane.vector(50.0, 50.0)) > 60.0
  expect (sheet.shade_at(plane.vector(60.0, 50.0)) - 40.0).abs() < 0.01
}
