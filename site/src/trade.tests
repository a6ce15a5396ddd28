import test_tabs { BrowserTab, css, open_tab, wait }
import ./layout { Layout }
import ./placement { Placement }
import ./plane { vector }
import ./player {
  choose_pane, choose_scheme, current, drag, in_window, line, numbers, on_bench, open_finished,
  open_on_touch_screen, open_workshop, saved_places, saved_work, window_color,
}
import ./rose { Design }
import ./samples { finished_job }

with test_tabs

fn rows_after_trading(a: Size, b: Size) -> List<Placement> {
  var placements = Layout(:abbey).placements
  placements.swap(a, b)
  placements
}

test "trading A2 with A3 fulfills the chapel's scheme, and one Undo puts both back" {
  set_time_limit(2m)
  tab = open_finished(:chapel)
  tab.click("Colors")
  tab.type("Heart", "Honey")
  tab.type("Ring A", "Honey and ruby")
  tab.type("Ring B", "Cobalt")
  tab.click("Done")
  expect numbers(tab, ".totals dd") == [11, 13, 94, 98]
  choose_pane(tab, :chapel, 2)
  tab.click("Trade")
  choose_pane(tab, :chapel, 3)
  var wanted = finished_job(:chapel).placements
  wanted[2] = Placement { x: 1136, y: 144, turn: 149 }
  wanted[3] = Placement { x: 384, y: 264, turn: 34 }
  expect saved_places(tab, :chapel) == wanted
  expect current(tab) == "A2" and numbers(tab, ".finding")[..2] == [11, 64]
  choose_pane(tab, :chapel, 3)
  expect current(tab) == "A3" and numbers(tab, ".finding")[..2] == [15, 69]
  expect numbers(tab, ".totals dd") == [13, 13, 94, 98] and tab.is_disabled("Next to fix")
  tab.set_frame_rate(2)
  tab.click("See it at sunset")
  expect tab.is_visible("Commission fulfilled")
  tab.click("Back to the bench")
  tab.click("Undo")
  expect saved_places(tab, :chapel) == finished_job(:chapel).placements
  expect numbers(tab, ".totals dd") == [11, 13, 94, 98]
}

test "another ring is refused with the reason, Escape cancels, and the heart can't trade" {
  set_time_limit(2m)
  tab = open_finished(:chapel)
  choose_pane(tab, :chapel, 2)
  tab.click("Trade")
  choose_pane(tab, :chapel, 7)
  expect tab.has_text(css(".toast"), "A2 can't trade with B1, which is in another ring")
  tab.click("Trade")
  expect tab.has_text(css(".guide"), "Pick another pane of ring A to trade with A2")
  tab.press("escape")
  choose_pane(tab, :chapel, 3)
  expect current(tab) == "A3"
  choose_pane(tab, :chapel, 0)
  tab.press("t")
  expect tab.is_visible("The heart has nothing to trade with.")
  choose_pane(tab, :chapel, 1)
  expect current(tab) == "A1" and tab.is_disabled("Undo")
  expect saved_work(tab).job(:chapel) == finished_job(:chapel)
}

test "the keys go round the ring, show the pane that they've reached, and trade with it" {
  set_time_limit(2m)
  tab = open_workshop()
  tab.press("t")
  for key in ["n", "right", "p", "left", "up", "p", "down"] { tab.press(key) }
  expect tab.is_visible("Trade with A8") and current(tab) == "A1" and tab.is_disabled("Undo")
  a8 = Design.abbey.panes()[8]
  beside = window_color(tab, :abbey, a8.pose.place(a8.shape.corners[8] + vector(0.0, -6.0)))
  expect (beside.r, beside.g, beside.b) == (255, 200, 87)
  tab.press(each("enter", "t"))
  expect saved_places(tab, :abbey) == rows_after_trading(1, 8)

  // Enter belongs to the buttons again.
  tab.press_in("Next pane", "enter")
  expect current(tab) == "A2"
}

test "a template can be picked on the bench, and isn't dragged by that press" {
  tab = open_workshop()
  tab.click("Trade")
  drag(tab, Layout(:abbey).placements[6].center(), vector(520.0, 200.0))
  expect saved_places(tab, :abbey) == rows_after_trading(1, 6)
}

// test/wheel_in_a_trade.py turns the wheel too, which a page test can't do over a template.
test "M with no color to go to leaves a trade on, and picking its own template calls it off" {
  tab = open_workshop()
  for key in ["t", "n", "m"] { tab.press(key) }
  expect line(tab) == "Press Enter to trade A1 with A2, or Escape to cancel."
  a1 = Layout(:abbey).placements[1].center()
  drag(tab, a1, a1)
  expect tab.is_visible("Next to fix") and tab.count(css(".toast")) == 0
  expect tab.is_disabled("Undo") and tab.stored(:unsent, player.storage_key) is none
}

test "anything else that the player does calls a trade off" {
  set_time_limit(3m)
  tab = open_workshop()
  tab.click("Trade")
  for label in each(["Trade"][..], ["Cancel"], ["Swap ends"], ["Hint"], ["Chapel", "Abbey"]) {
    tab.click(label)
  }

  choose_pane(tab, :abbey, 3)
  expect current(tab) == "A3"
}

test "on an upright phone, a trade takes two taps, and its words and buttons are on the screen" {
  tab = open_on_touch_screen(390, 800)
  tab.tap("Trade")
  for box in tab.bounding_boxes(css(".guide, .tools")) { expect box.y + box.height <= 800.0 }
  expect not tab.overflows_horizontally(css("html"))
  (canvas, point) = each(
    ("#window", in_window(tab, :abbey, Design.abbey.panes()[4].pose.center)),
    ("#bench", on_bench(tab, Layout(:abbey).placements[4].center())),
  )

  tab.finger_down(css(canvas), point.x, point.y)
  tab.finger_up()
  expect saved_places(tab, :abbey) == rows_after_trading(1, 4)
}

fn tab_to(tab: BrowserTab, label: Str, key: Str) {
  for _ in 0..20 {
    tab.press(key)
    if tab.name_of(css(":focus")) == label { return }
  }

  panic("{key} never reached {label}")
}

test "Enter on Cancel, reached by Shift+Tab, calls the trade off" {
  tab = open_workshop()
  tab.click("Trade")
  tab.press("n")
  tab_to(tab, "Cancel", "shift+tab")
  tab.press("enter")
  expect tab.is_visible("Next to fix") and tab.is_disabled("Undo")
  expect tab.stored(:unsent, player.storage_key) is none
}

test "Enter on Move to honey, reached by Shift+Tab, sends the template and trades nothing" {
  set_time_limit(2m)
  tab = open_workshop()
  choose_scheme(tab, "Garden")
  choose_pane(tab, :abbey, 3)
  tab.click("Trade")
  tab.press("n")
  tab_to(tab, "Move to honey", "shift+tab")
  tab.press("enter")
  expect saved_places(tab, :abbey)[3..5].map(it => (it.x, it.y)) == [(432, 172), (1261, 172)]
}

test "Enter makes the trade, though Hint was clicked and still has the focus" {
  tab = open_workshop()
  tab.click("Hint")
  for key in ["t", "n", "enter"] { tab.press(key) }
  expect saved_places(tab, :abbey) == rows_after_trading(1, 2)
}

// The page has never taken Space, so that's what using a control should do.
test "on every control that Tab reaches during a trade, Enter does what Space does" {
  set_time_limit(5m)
  tabs = ["enter", "space"].map(key => (key, open_tab("/", browser: key)))
  wait(1s)
  for (_, tab) in tabs { choose_scheme(tab, "Garden") }
  for label in [
    "Abbey",
    "Help",
    "See it at sunset",
    "Previous pane",
    "Next pane",
    "Turn counterclockwise",
    "Undo",
    "Redo",
    "Turn clockwise",
    "Swap ends",
    "Hint",
    "Cancel",
    "Move to honey",
    "Trade with A2",
    "Colors",
    "New glass",
  ] {
    screens = tabs.map(((key, tab)) => {
      tab.set_frame_rate(2)
      tab.focus("Next pane")
      for step in ["t", "n"] { tab.press(step) }
      is_earlier = label is "Abbey" | "Help" | "New glass" | "See it at sunset" | "Previous pane"
      if label == "Next pane" { tab.press("shift+tab") }
      tab_to(tab, label, if is_earlier { "shift+tab" } else { "tab" })
      tab.press(key)
      shown = tab.screen()

      // These close any dialog or tip, and then end any trade.
      for _ in 0..2 { tab.press("escape") }
      shown
    })

    expect screens[0] == screens[1]
  }
}

test "Enter makes the trade exactly when the focus isn't where Tab took it during this one" {
  set_time_limit(5m)
  tab = open_workshop()

  // A step with a capital is a click. The last case opens Help, and closes it again.
  for (steps, is_traded) in [
    ("t, n", true),
    ("tab, t, n", true),
    ("t, tab, t, t, n", true),
    ("t, tab, tab, Next pane", true),
    ("t, tab, Next pane", true),
    ("t, tab, n, The motto", true),
    ("t, n, tab", false),
    ("t, tab, n", false),
    ("t, Next pane, tab, shift+tab", false),
    ("t, n, shift+tab, shift+tab, shift+tab, enter, tab, escape", false),
  ] {
    tab.focus("Previous pane")
    for step in steps.split_text(", ") {
      match step {
        "Next pane" => tab.click(step)
        "The motto" => tab.click(css(".motto"))
        else => tab.press(step)
      }
    }

    expect tab.has_text(css(".guide"), "trade A1 with A2")
    tab.press("enter")
    expect (steps, tab.is_enabled("Undo")) == (steps, is_traded)
    for key in ["escape", "escape", "ctrl+z"] { tab.press(key) }
  }
}
