import test_tabs { BrowserTab, css, wait }
import ./cutter { Game, in_pane, round_edge, spread_over }
import ./player { Picture, choose_pane, choose_scheme, difference, open_finished }

with test_tabs

test "every pane of every window shows the glass under its own template, and none beyond it" {
  set_time_limit(3m)
  design = each(Design.chapel, :abbey, :cathedral)
  game = Game(design)
  shown = Picture(game.open(), "#window", 2.0 * reach(design), center)
  for index, pane in design.panes() {
    for spot in spread_over(pane.shape) {
      (point, color) = shown.pixel_near(in_pane(pane, spot))
      expect difference(color, game.glass_for(index, point)) < 2.0
    }

    // The first inner petal is selected, and has a white line round it.
    for spot in round_edge(pane.shape, if index == 1 { 7.5 } else { 2.0 }) {
      expect shown.is_clear_at(in_pane(pane, spot))
    }
  }
}

// The labels of the panes that have a line round them, this many millimeters outside their glass.
fn marked(tab: BrowserTab, distance: F64) -> Text {
  shown = Picture(tab, "#faults", 2.0 * reach(:abbey), center)
  panes = Design.abbey.panes().filter(pane => {
    // The line has gaps, and a neighbor's may come near a point or two.
    round_edge(pane.shape, distance).count(spot => not shown.is_clear_at(in_pane(pane, spot))) >= 3
  })

  panes.map(pane => pane.label()).join(" ")
}

test "the window marks just the panes that don't pass, even the selected one" {
  set_time_limit(3m)
  tab = open_finished(:abbey)
  expect marked(tab, 2.0) == ""
  choose_scheme(tab, "Garden")
  expect marked(tab, 2.0) == "A2 A4 A5 A7 B1 B2 B3 B4 B6 B8 C1 C2 C3 C4 C5 C6 C8"
  choose_pane(tab, :abbey, 2)
  expect marked(tab, 10.0) == "A2"
  tab.click("Undo")
  expect marked(tab, 2.0) == ""
}

test "the marks are behind the glass, and a scheme changes nothing in the sunset's picture" {
  set_time_limit(3m)
  tab = open_finished(:abbey)
  expect tab.count(css("#faults ~ #window")) == 1
  tab.set_frame_rate(2)
  [plain, garden] = ["Any color", "Garden"].map(title => {
    choose_scheme(tab, title)
    tab.click("See it at sunset")
    wait(6s)

    // This line crosses the middle of the rose, and so the edges of C3, A7 and others.
    line = List.filled_by(250, i => tab.color_at(css("#sunset"), F64(390 + 2 * i), 290.0))
    tab.click("Back to the bench")
    line
  }) else panic("there are two schemes")

  expect plain == garden and plain[0] != plain[125]
}
