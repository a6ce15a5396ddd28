import test_tabs
import ./cutter { Game, in_template, round_edge, spread_over }
import ./player { bench_color, choose_scheme, difference, open_large_workshop, picture_of_bench }
import ./rose { Design }
import ./target { knob_of }

with test_tabs

// Chromium stretches an upright picture in sixteenths of its pixels, each of which is 0.04 mm.
const roundings = [vector(0.0, 0.0), vector(0.04, 0.0), vector(0.0, 0.04), vector(0.04, 0.04)]

test "every pane of every window has its paper template, and the poured glass shows through it" {
  set_time_limit(3m)
  design = each(Design.chapel, :abbey, :cathedral)
  game = Game(design)
  shown = picture_of_bench(game.open())
  knob = knob_of(game.layout, 1)
  for index, pane in design.panes() {
    placement = game.layout.placements[index]
    var compared = 0
    for spot in spread_over(pane.shape) {
      // The arrow, the label and the knob lie over the glass.
      (point, color) = shown.pixel_near(in_template(placement, spot))
      from_label = point - placement.center()
      if spot.y.abs() < 10.0 or (point - knob).length() < 30.0 { continue }
      if from_label.x.abs() < 32.0 and from_label.y.abs() < 14.0 { continue }
      expect roundings.any(shift => difference(color, game.glass_at(point - shift)) < 2.0)
      compared += 1
    }

    expect compared >= 6
    for spot in round_edge(pane.shape, 2.0) {
      (point, color) = shown.pixel_near(in_template(placement, spot))
      expect color.blue >= 210.0 or (point - knob).length() < 30.0
    }
  }
}

test "each template's label shows the color that's wanted, whichever sheet it lies on" {
  set_time_limit(2m)
  tab = open_large_workshop()
  tags = Layout(:abbey).placements
    .map(it => it.center() + vector(-28.0, if it.turn == 90 { -24.0 } else { 24.0 }))
  bare = tags.map(point => bench_color(tab, point))
  choose_scheme(tab, "Garden")
  seen = tags.map(point => bench_color(tab, point))
  letters = seen.map(color => {
    if color.r > 200 and color.g > 140 { return "h" }
    if color.r > color.g + 90 { return "r" }
    if color.b > color.g + 60 { "c" } else { "m" }
  })

  expect letters.join("") == "h" + "hrhrhrhr" + "cmcmcmcm" + "rcrcrcrc"
  expect Set.of(seen).size == 4
  tab.click("Undo")
  expect tags.map(point => bench_color(tab, point)) == bare
}
