import test_tabs { TestColor, css }
import ./cutter { Game }
import ./marks { Advice }
import ./plane { vector }
import ./player {
  bench_color, choose_pane, drag, numbers, numbers_in, open_large_workshop, open_workshop,
  window_color,
}
import ./rose { Design }
import ./samples { heart }

with test_tabs

test "choosing a pane in the window shows its name, its sheet and the shade it wants" {
  tab = open_workshop()
  choose_pane(tab, :abbey, 11)
  expect tab.texts(css(".inspector header > *")) == ["Outer petal B3", "from the cobalt sheet"]
  expect numbers(tab, ".finding")[2] == 48
  choose_pane(tab, :abbey, 0)
  expect tab.texts(css(".inspector header > *")) == ["Heart", "from the honey sheet"]
  expect numbers(tab, ".finding")[1] == 84 and tab.count(css(".mark")) == 1
}

test "the shade that's given is the shade that the window shows" {
  tab = open_large_workshop()
  for index in [4, 5, 20] {
    pane = Design.abbey.panes()[index]
    points = pane.shape.samples(13.0).map(point => pane.pose.place(point * 0.94))
    total = points.sum(point => {
      seen = window_color(tab, :abbey, point)
      0.299 * F64(seen.r) + 0.587 * F64(seen.g) + 0.114 * F64(seen.b)
    })

    choose_pane(tab, :abbey, index)
    expect (total / F64(points.size) / 2.55 - F64(numbers(tab, ".finding")[1])).abs() < 2.0
  }
}

test "the marks follow from the measurements, and the totals from the marks" {
  set_time_limit(2m)
  tab = open_workshop()
  drag(tab, heart.center(), vector(520.0, 150.0))
  var streaks = 0, glow = 0, passed = 0
  for index in 0..25 {
    choose_pane(tab, :abbey, index)
    shown = numbers(tab, ".mark")
    passes = shown.all(mark => mark >= 80)
    expect tab.is_visible("This pane passes.") == passes
    if passes { passed += 1 }
    glow += shown[shown.size - 1]
    if index == 0 { continue }
    streaks += shown[0]
    expect shown[0] == (100 - (numbers(tab, ".finding")[0] - 10) * 5 / 2).clamp(0, 100)
  }

  expect passed > 0
  expect numbers(tab, ".totals dd") == [passed, 25, streaks / 24, glow / 25]
}

test "the gauges put their needles at the measurements" {
  tab = open_workshop()
  (gauges, needles) = (tab.bounding_boxes(css(".gauge")), tab.bounding_boxes(css(".needle")))
  for i, most in [90.0, 100.0] {
    pointed = (needles[i].x + needles[i].width / 2.0 - gauges[i].x) / gauges[i].width * most
    expect (pointed - F64(numbers(tab, ".finding")[i])).abs() < 0.3
  }
}

test "a template's label turns green on the bench when its pane passes" {
  tab = open_large_workshop()
  failing = bench_color(tab, vector(354.0, 313.5))
  drag(tab, heart.center(), vector(520.0, 150.0))
  expect tab.is_visible("This pane passes.")
  passing = bench_color(tab, vector(520.0, 159.5))
  expect (failing.r, failing.g) == (244, 234) and (passing.r, passing.g) == (20, 83)
}

test "the sample colors in the advice have the shade that the pane wants" {
  tab = open_workshop()
  expect tab.has_text(css(".advice"), "Too dark.")
  for position in 1..=4 {
    style = tab.attribute(css(".advice .swatch:nth-of-type({position})"), "style") else ""
    [red, green, blue] = numbers_in(style).map(channel => F64(channel)) else panic("not a color")
    expect ((0.299 * red + 0.587 * green + 0.114 * blue) / 2.55 - 66.0).abs() < 1.0
  }
}

test "the window outlines the selected pane, and no other" {
  tab = open_large_workshop()
  beside_heart = vector(0.0, 49.0).rotate(plane.heading(0.39))
  expect window_color(tab, :abbey, beside_heart).a == 0
  choose_pane(tab, :abbey, 0)
  expect window_color(tab, :abbey, beside_heart) == TestColor { r: 255, g: 255, b: 255, a: 255 }
}

test "the panel says how much paler a pane is at the rim, and swapping its ends mends that" {
  tab = open_workshop()
  tab.resize(360, 800)
  tab.press("h")
  tab.press("h")
  expect tab.texts(css(".finding"))[1] == "Shade 69, wanted 66"
  tab.press("f")
  expect tab.texts(css(".finding"))[1] == "Shade 69, wanted 66, rim 7 paler"
  expect tab.is_visible("Its paler end faces the rim. Swap its ends.")
  expect not tab.overflows_horizontally(css(".finding", showing: "rim"))
  tab.press("f")
  expect tab.is_visible("This pane passes.")
}

table words_of(advice: Advice) -> Str {
  :leave_it        => "This pane passes."
  :change_color(_) => "This pane should be"
  :turn(0..=90)    => "° clockwise."
  :turn(_)         => "° counterclockwise."
  :find_straighter => "Find straighter ones."
  :find_paler      => "Too dark."
  :find_deeper     => "Too pale."
  :swap_ends       => "Swap its ends."
}

test "every pane of every window can be clicked, and the panel gives its own figures and advice" {
  set_time_limit(5m)
  design = each(Design.chapel, :abbey, :cathedral)
  game = Game(design)
  tab = game.open()
  tab.resize(1280, 800)
  survey = game.survey()
  for index, found in survey.readings {
    ring = design.panes()[index].ring
    choose_pane(tab, design, index)
    var figures: List<Int> = [found.shade, ring.shade]
    if ring != :heart { figures.insert(0, found.slant) }
    if ring != :heart and found.fade < 0 { figures.push(-found.fade) }
    expect numbers(tab, ".finding") == figures
    expect tab.has_text(css(".advice"), words_of(survey.advice(index)))
  }
}
