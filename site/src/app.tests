import test_tabs { TestColor }
import ./plane { vector }
import ./player { bench_color, open_workshop }

with test_tabs

test "each sheet shows its own color, and a template has a paper edge" {
  tab = open_workshop()
  honey = bench_color(tab, vector(200.0, 304.0))
  expect honey.r > honey.g > honey.b
  ruby = bench_color(tab, vector(1026.0, 304.0))
  expect ruby.r > ruby.g + 60
  cobalt = bench_color(tab, vector(354.0, 876.0))
  expect cobalt.b > cobalt.r + 60
  moss = bench_color(tab, vector(1026.0, 876.0))
  expect moss.g > moss.r + 30

  // The heart has a radius of 46, in the middle of the honey sheet.
  expect bench_color(tab, vector(403.0, 304.0)) == TestColor { r: 244, g: 234, b: 210, a: 255 }
}
