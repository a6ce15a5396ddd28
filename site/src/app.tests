import test_tabs { TestColor }
import ./layout { Layout }
import ./plane { vector }
import ./player { bench_color, mismatch, open_large_workshop, open_workshop }

with test_tabs

test "each sheet shows its own color, and a template has a paper edge" {
  tab = open_workshop()
  honey = bench_color(tab, vector(200.0, 304.0))
  expect honey.r > honey.g > honey.b
  ruby = bench_color(tab, vector(1026.0, 304.0))
  expect ruby.r > ruby.g + 60
  cobalt = bench_color(tab, vector(354.0, 876.0))
  expect cobalt.b > cobalt.r + 60
  moss = bench_color(tab, vector(1026.0, 876.0))
  expect moss.g > moss.r + 30

  // The heart has a radius of 46, in the middle of the honey sheet.
  expect bench_color(tab, vector(403.0, 304.0)) == TestColor { r: 244, g: 234, b: 210, a: 255 }
}

test "a pane shows the glass that's under its template, the same way round" {
  set_time_limit(120s)
  tab = open_large_workshop()
  index = each(0, 2, 7, 12, 15, 19, 22)
  start = Layout(:abbey).placements
  expect mismatch(tab, :abbey, index, start[index]) <= 4.0
  expect mismatch(tab, :abbey, index, start[index].turned_by(180)) > 10.0
}
