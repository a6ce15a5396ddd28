import json
import test_tabs { css, wait }
import ./layout { Layout }
import ./placement { Placement }
import ./player {
  choose_pane, choose_scheme, open_on_touch_screen, open_workshop, saved_places, storage_key,
}
import ./samples { moved, rows }
import ./saved { Job, Saved }
import ./scheme { Scheme }

with test_tabs

test "the buttons stay where they are as the color in the label changes" {
  set_time_limit(2m)
  (width, height) = each((1280, 800), (390, 844))
  tab = open_workshop()
  tab.resize(width, height)
  choose_scheme(tab, "Garden")
  boxes = tab.bounding_boxes(css(".tools button"))
  for (index, color) in [(2, "color"), (10, "moss"), (17, "ruby"), (18, "cobalt")] {
    choose_pane(tab, :abbey, index)
    expect tab.is_visible("Move to {color}") and tab.bounding_boxes(css(".tools button")) == boxes
  }
}

test "on a laptop's short screen, the buttons leave room for the line under them" {
  set_time_limit(2m)
  (width, height) = each((1366, 650), (1280, 720), (1024, 768))
  tab = open_workshop()
  tab.resize(width, height)
  guide = tab.bounding_box(css(".guide"))
  expect guide.y + guide.height <= F64(height)
}

test "a second tap where Hint was puts the template there" {
  set_time_limit(5m)
  (width, height) = each((768, 1024), (820, 1180), (1024, 1366), (375, 812))
  tab = open_on_touch_screen(width, height)
  (hint, page) = (tab.bounding_box("Hint"), tab.bounding_box(css(".app")))
  for across in [hint.width / 2.0, 2.0, hint.width - 2.0] {
    for _ in 0..2 {
      tab.finger_down(css(".app"), hint.x + across - page.x, hint.y + hint.height / 2.0 - page.y)
      tab.finger_up()
      wait(1s)
    }

    expect saved_places(tab, :abbey) == moved(rows, 1, Placement { x: 444, y: 504, turn: 210 })
    tab.press("ctrl+z")
  }
}

// A1 wants honey, which is so crowded that its hint names a template. A2 wants the bare moss.
fn with_honey_crowded() -> Job {
  var layout = Layout(:cathedral)
  for index in reverse 13..37 {
    spots =
      List.filled_by(64 * 54, i => Placement { x: 34 + i % 64 * 10, y: 34 + i / 64 * 10, turn: 0 })
    if spots.first_where(spot => layout.fits(index, spot)) is some(spot) {
      layout.place(index, spot)
    }
  }

  scheme = Scheme { inner: :by_turns(:honey, :moss) }
  Job { design: :cathedral, batch: 1, placements: layout.placements, scheme }
}

const screens = [
  (320, 568), (360, 640), (375, 812), (390, 844), (412, 915), (600, 960), (680, 1000), (768, 1024),
  (667, 375), (932, 430), (1180, 820), (1366, 650), (1920, 1080),
]

// Each of these leaves other words on the line or the buttons, and then has A2 selected.
const ways_to_a2: List<(Text, List<Text>)> = [
  ("Drag a template", ["n"]),
  ("No room there", ["n", "shift+up"]),
  ("Press Enter to trade A2 with A12", ["n", "t", "p", "p"]),
  ("in the way of A1", ["h", "n"]),
]

test "on any screen, whatever was said before, Put it there has just the place that Hint had" {
  set_time_limit(10m)
  tab = if each(true, false) { open_on_touch_screen(390, 844) } else { open_workshop() }
  tab.store(:unsent, storage_key, json.encode(Saved { jobs: [with_honey_crowded()] }))
  tab.press_in("Abbey", "right")
  tab.focus("Next pane")
  for (width, height) in screens {
    tab.resize(width, height)
    for (words, keys) in ways_to_a2 {
      for key in keys { tab.press(key) }

      // A page that's scrolled to its end moves if it gets any shorter.
      tab.scroll_by(css(".tools"), 0.0, 2000.0)
      expect tab.has_text(css(".guide"), words) and not tab.overflows_horizontally(css("html"))
      box = tab.bounding_box("Hint")
      tab.press("h")
      expect (width, words, tab.bounding_box("Put it there")) == (width, words, box)
      expect not tab.overflows_horizontally(css(".tools button"))
      tab.press("p")
    }
  }
}

test "at 390 by 844, every button under the bench is on the screen, whatever they say" {
  set_time_limit(2m)
  tab = open_on_touch_screen(390, 844)
  tab.press_in("Abbey", "right")
  tab.focus("Next pane")
  for key in ["n", "h", "t", "p", "p"] {
    tab.press(key)
    expect tab.bounding_box(css("h1")).y >= 0.0
    for box in tab.bounding_boxes(css(".tools button")) {
      expect box.x >= 0.0 and box.x + box.width <= 390.0 and box.y + box.height <= 844.0
    }
  }

  expect tab.is_visible("Trade with A12") and tab.is_visible("Put it there")
}
