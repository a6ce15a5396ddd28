import test_tabs { BrowserTab, css, wait }
import ./cutter { Game, in_pane, spread_over }
import ./daylight { Minute, best_minute, daylight_at, last_minute }
import ./player { Picture, difference }
import ./rose { Design }
import ./tint { Color }

with test_tabs

fn picture_of_rose(tab: BrowserTab, design: Design) -> Picture {
  box = tab.bounding_box(css("#sunset"))
  to_mm = window_picture.reach(design) / rose_radius
  Picture(tab, "#sunset", 1000.0 * box.width / box.height * to_mm, -rose_center * to_mm)
}

fn correlation(pairs: [(F64, F64)]) -> F64 {
  count = F64(pairs.size)
  (a, b) = (pairs.sum(it => it.0) / count, pairs.sum(it => it.1) / count)
  spread = pairs.sum(it => (it.0 - a).pow(2.0)) * pairs.sum(it => (it.1 - b).pow(2.0))
  pairs.sum(it => (it.0 - a) * (it.1 - b)) / spread.sqrt()
}

fn filtered(light: Color, glass: Color) -> Color {
  Color {
    red: light.red * glass.red,
    green: light.green * glass.green,
    blue: light.blue * glass.blue,
  } / 255.0
}

// The light changes every color, so a pane is known by its pattern of pale and deep streaks.
fn expect_own_glass(tab: BrowserTab, game: Game, minute: Minute) {
  tab.type("Time of day", "{minute}")
  wait(1s)
  shown = picture_of_rose(tab, game.layout.design)
  for index, pane in game.layout.design.panes() {
    pairs = spread_over(pane.shape).map(spot => {
      (point, color) = shown.pixel_near(in_pane(pane, spot))
      (color, game.glass_for(index, point))
    })

    likeness = correlation(pairs.map(((seen, glass)) => (seen.shade(), glass.shade())))
    sky = daylight_at(minute).sky
    if minute == best_minute {
      // The sun's flare pales one end of a pane more than the other, but leaves it its own hue.
      expect likeness > 0.7
      channels = pairs.flat_map(((seen, glass)) => {
        lit = filtered(sky, glass)
        [(seen.red, lit.red), (seen.green, lit.green), (seen.blue, lit.blue)]
      })

      expect correlation(channels) > 0.88
    } else {
      expect likeness > 0.95
      expect pairs.sum(((seen, glass)) => difference(seen, filtered(sky, glass))) / F64(pairs.size)
        < 10.0
    }
  }
}

test "at sunset, every pane of every window shows the glass under its own template" {
  set_time_limit(5m)
  game = Game(each(Design.chapel, :abbey, :cathedral))
  tab = game.open()
  tab.set_frame_rate(2)
  tab.click("See it at sunset")
  for minute in [best_minute, 0, last_minute] { expect_own_glass(tab, game, minute) }
}

test "an open sunset follows the work of another tab, and a change of size" {
  set_time_limit(3m)
  game = Game(:chapel)
  tab = player.open_workshop()
  tab.click("Chapel")
  tab.set_frame_rate(2)
  tab.click("See it at sunset")
  tab.resize(2560, 1600)
  wait(1s)
  tab.store(:unsent, player.storage_key, game.saved_text())
  wait(2s)
  expect_own_glass(tab, game, 0)
}
