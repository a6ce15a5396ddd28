import test_tabs { TestColor, css, wait }
import ./bench { Sheet }
import ./layout { Layout }
import ./placement { Placement }
import ./plane { vector }
import ./player {
  bench_color, drag, mismatch, numbers, open_large_workshop, open_workshop, saved_places,
}

with test_tabs

test "each sheet shows its own color, and a template has a paper edge" {
  tab = open_workshop()
  honey = bench_color(tab, vector(200.0, 304.0))
  expect honey.r > honey.g > honey.b
  ruby = bench_color(tab, vector(1026.0, 304.0))
  expect ruby.r > ruby.g + 60
  cobalt = bench_color(tab, vector(354.0, 876.0))
  expect cobalt.b > cobalt.r + 60
  moss = bench_color(tab, vector(1026.0, 876.0))
  expect moss.g > moss.r + 30

  // The heart has a radius of 46, in the middle of the honey sheet.
  expect bench_color(tab, vector(403.0, 304.0)) == TestColor { r: 244, g: 234, b: 210, a: 255 }
}

test "a pane shows the glass that's under its template, the same way round" {
  set_time_limit(120s)
  tab = open_large_workshop()
  index = each(0, 2, 7, 12, 15, 19, 22)
  start = Layout(:abbey).placements
  expect mismatch(tab, :abbey, index, start[index]) <= 4.0
  expect mismatch(tab, :abbey, index, start[index].turned_by(180)) > 10.0
}

test "the help gives the commission's numbers, and closes again" {
  tab = open_workshop()
  tab.click("Help")
  expect numbers(tab, ".help li") == [18, 84, 66, 48, 30, 7]
  expect tab.texts(css(".help th")) == ["Shade is off by", "Rim may be paler by"]
  expect tab.texts(css(".help td")) == ["0 to 3", "5", "4", "3", "5", "2", "6", "1", "7", "0"]
  expect numbers(tab, ".help > p") == [80, 95, 12]
  tab.click("To the bench")
  expect not tab.is_visible("The commission")
}

test "on any screen, the help opens at its beginning, and no text runs into a heading" {
  set_time_limit(2m)
  (width, height) = each((1280, 800), (360, 640), (844, 390))
  tab = open_workshop()
  tab.resize(width, height)
  tab.click("Help")
  wait(1s)
  expect not tab.overflows_horizontally(css(".help"))
  headings = tab.bounding_boxes(css(".help h2"))
  expect headings[0].y >= tab.bounding_box(css(".help")).y
  for paragraph in tab.bounding_boxes(css(".help > p")) {
    expect not headings.any(heading => heading.overlaps(paragraph))
  }
}

test "on a phone, the window and the whole bench are on the screen together" {
  tab = open_workshop()
  tab.resize(390, 800)
  wait(100ms)
  tools = tab.bounding_box(css(".tools"))
  expect tools.y + tools.height <= 800.0 and not tab.overflows_horizontally(css("html"))
}

// A test can't see an outline, so that the bench and window have none is checked in a picture.
test "after a drag the keys turn the template, and Tab goes on to show the focus on Hint" {
  set_time_limit(2m)
  tab = open_workshop()
  drag(tab, vector(790.0, 172.0), vector(150.0, 200.0))
  tab.press("e")
  expect saved_places(tab, :abbey)[1] == Placement { x: 150, y: 200, turn: 275 }
  for _ in 0..6 { tab.press("tab") }
  expect tab.texts(css(":focus-visible")) == ["Hint"]
}

test "Tab doesn't stop at the bench and window, which wouldn't show the focus" {
  tab = open_workshop()
  tab.press_in("See it at sunset", "tab")
  expect tab.is_focused("Previous pane")
}

test "random clicks and keys break nothing" {
  set_time_limit(3m)
  tab = open_workshop()
  tab.set_frame_rate(2)
  tab.run_random_steps(60)
  tab.reload()
  wait(1s)
  expect numbers(tab, ".totals dd")[1] is 13 | 25 | 37
}

test "each sheet is drawn exactly where the rules take its edges to be" {
  tab = open_large_workshop()
  for sheet in Sheet.all {
    edges = sheet.edges()
    (left, top) = (F64(edges.left) / 10.0, F64(edges.top) / 10.0)
    (right, bottom) = (F64(edges.right) / 10.0, F64(edges.bottom) / 10.0)
    (x, y) = ((left + right) / 2.0, (top + bottom) / 2.0)
    for (inset, opacity) in [(3.0, 255), (-3.0, 0)] {
      for point in [(left + inset, y), (right - inset, y), (x, top + inset), (x, bottom - inset)] {
        expect bench_color(tab, vector(point.0, point.1)).a == opacity
      }
    }
  }
}
