import test_tabs
import ./cutter { Game, in_pane, round_edge, spread_over }
import ./player { Picture, difference }

with test_tabs

test "every pane of every window shows the glass under its own template, and none beyond it" {
  set_time_limit(3m)
  design = each(Design.chapel, :abbey, :cathedral)
  game = Game(design)
  shown = Picture(game.open(), "#window", 2.0 * reach(design), center)
  for index, pane in design.panes() {
    for spot in spread_over(pane.shape) {
      (point, color) = shown.pixel_near(in_pane(pane, spot))
      expect difference(color, game.glass_for(index, point)) < 2.0
    }

    // The first inner petal is selected, and has a white line round it.
    for spot in round_edge(pane.shape, if index == 1 { 7.5 } else { 2.0 }) {
      expect shown.is_clear_at(in_pane(pane, spot))
    }
  }
}
