// Sending a template to its color, on the page. work.tests has the rule's own tests.
import test_tabs { BrowserTab, css, wait }
import ./placement { Placement }
import ./plane { vector }
import ./player {
  bench_color, carry, choose_pane, choose_scheme, current, numbers, open_finished,
  open_large_workshop, open_on_touch_screen, open_workshop, saved_places, saved_work, window_color,
}
import ./rose { Design }
import ./samples { finished_job, heart, moved, rows }
import ./saved { Job }
import ./scheme { Preset }

with test_tabs

// Whether the window has A1's glass from this place, and the bench has paper round it. This looks
// toward the tip, since a scheme's tag covers some of the points that `lies_at` compares.
fn shows_a1_at(tab: BrowserTab, placement: Placement) -> Bool {
  (a1, point) = (Design.abbey.panes()[1], vector(40.0, 20.0))
  paper = bench_color(tab, placement.pose().place(vector(0.0, 51.0)))
  under = bench_color(tab, placement.pose().place(point))
  shown = window_color(tab, :abbey, a1.pose.place(point))
  min(paper.r, paper.b) >= 210
    and [under.r - shown.r, under.g - shown.g, under.b - shown.b].all(gap => gap.abs() <= 12)
}

test "Move to honey sends A1 to the matching spot, as one step of Undo" {
  set_time_limit(2m)
  on_honey = Placement { x: 118, y: 172, turn: 270 }
  tab = open_large_workshop()
  choose_scheme(tab, "Garden")
  expect shows_a1_at(tab, Placement { x: 790, y: 172, turn: 270 })
  expect not shows_a1_at(tab, on_honey)
  tab.click("Move to honey")
  expect shows_a1_at(tab, on_honey) and saved_places(tab, :abbey) == moved(rows, 1, on_honey)
  expect current(tab) == "A1" and numbers(tab, ".finding")[..2] == [37, 60]
  expect tab.is_disabled("Move to color")

  // The keys still work, though the button that had the focus is now disabled.
  tab.press("ctrl+z")
  expect saved_places(tab, :abbey) == rows and tab.is_enabled("Move to honey")
  expect saved_work(tab).job(:abbey).scheme == Preset.garden.scheme(:abbey)
  tab.click("Redo")
  expect saved_places(tab, :abbey) == moved(rows, 1, on_honey)
}

test "M sends C4 to cobalt, where it passes, and that outlasts a reload and reaches another tab" {
  set_time_limit(2m)
  tab = open_finished(:abbey)
  choose_scheme(tab, "Garden")
  choose_pane(tab, :abbey, 20)
  expect saved_places(tab, :abbey)[20] == Placement { x: 1236, y: 696, turn: 158 }
  expect numbers(tab, ".totals dd")[..2] == [8, 25]
  expect tab.attribute(css("#faults"), "aria-label")?.contains("C4") == true
  other = open_workshop()
  tab.press("m")
  expect tab.is_visible("This pane passes.") and numbers(tab, ".totals dd")[..2] == [9, 25]
  expect tab.attribute(css("#faults"), "aria-label")?.contains("C4") == false
  tab.reload()
  wait(1s)
  on_cobalt = Placement { x: 564, y: 696, turn: 158 }
  for each_tab in [tab, other] {
    choose_pane(each_tab, :abbey, 20)
    expect saved_places(each_tab, :abbey) == moved(finished_job(:abbey).placements, 20, on_cobalt)
    expect each_tab.is_visible("from the cobalt sheet")
    expect numbers(each_tab, ".finding")[..2] == [17, 24]
    expect numbers(each_tab, ".totals dd")[..2] == [9, 25]
  }
}

test "Move to ruby doesn't look for good glass, and the advice goes on to the shade" {
  set_time_limit(2m)
  tab = open_finished(:chapel)
  choose_scheme(tab, "Ember")
  choose_pane(tab, :chapel, 7)
  expect saved_places(tab, :chapel)[7] == Placement { x: 264, y: 816, turn: 29 }
  expect tab.is_visible("This pane should be ruby.") and numbers(tab, ".totals dd")[..2] == [3, 13]
  tab.click("Move to ruby")
  expect saved_places(tab, :chapel)
    == moved(finished_job(:chapel).placements, 7, Placement { x: 936, y: 244, turn: 29 })
  expect tab.has_text(css(".advice"), "Too dark") and numbers(tab, ".finding")[1] == 40
  expect numbers(tab, ".totals dd")[..2] == [3, 13]
}

test "M does nothing for a pane that may be any color, or that's on its sheet" {
  set_time_limit(2m)
  tab = open_workshop()
  tab.press("m")
  expect tab.is_disabled("Move to color") and tab.is_disabled("Undo")
  choose_scheme(tab, "Garden")
  choose_pane(tab, :abbey, 2)
  tab.press("m")
  expect tab.is_disabled("Move to color") and saved_places(tab, :abbey) == rows
  tab.click("Undo")
  expect saved_work(tab).job(:abbey) == Job(:abbey, 1) and tab.is_disabled("Undo")
}

test "M does nothing during a drag, which can still be canceled" {
  set_time_limit(2m)
  tab = open_workshop()
  choose_scheme(tab, "Garden")
  carry(tab, rows[1].center(), vector(790.0, 160.0))
  tab.press("m")
  expect tab.is_disabled("Move to honey") and tab.is_visible("from the ruby sheet")
  tab.press("escape")
  tab.pointer_up()
  expect tab.is_enabled("Move to honey") and saved_places(tab, :abbey) == rows
}

test "M does nothing while the glass is being poured" {
  set_time_limit(2m)
  tab = open_workshop()
  choose_scheme(tab, "Garden")
  tab.click("New glass")
  tab.press("m")
  expect tab.is_visible("Pouring the glass…") and tab.is_disabled("Move to honey")
  wait(1s)
  expect tab.is_enabled("Move to honey") and saved_places(tab, :abbey) == rows
}

test "sending a template to its color calls off a trade" {
  set_time_limit(2m)
  tab = open_workshop()
  choose_scheme(tab, "Garden")
  choose_pane(tab, :abbey, 3)
  tab.click("Trade")
  if each(true, false) { tab.press("m") } else { tab.click("Move to honey") }
  choose_pane(tab, :abbey, 4)
  expect current(tab) == "A4"
  expect saved_places(tab, :abbey) == moved(rows, 3, Placement { x: 432, y: 172, turn: 270 })
}

test "the page says so when the matching spot has no room, and nothing moves" {
  set_time_limit(2m)
  tab = open_workshop()
  choose_scheme(tab, "Garden")
  choose_pane(tab, :abbey, 10)
  tab.click("Trade")
  tab.click("Move to moss")
  expect tab.has_text(css(".guide"), "No room there") and saved_places(tab, :abbey) == rows
  tab.click("Undo")
  expect saved_work(tab).job(:abbey) == Job(:abbey, 1)
}

test "on an upright phone, the button is on the screen, and a tap sends the heart to moss" {
  set_time_limit(2m)
  tab = open_on_touch_screen(390, 844)
  tab.tap("Chapel")
  wait(1s)
  tab.tap("Colors")
  tab.type("Heart", "Moss")
  tab.tap("Done")
  tab.tap("Previous pane")
  box = tab.bounding_box("Move to moss")
  expect tab.bounding_box(css("h1")).y >= 0.0 and box.y + box.height <= 844.0
  expect not tab.overflows_horizontally(css("html"))
  expect saved_places(tab, :chapel)[0] == heart
  tab.tap("Move to moss")
  expect saved_places(tab, :chapel)[0] == Placement { x: 1026, y: 876, turn: 270 }
  expect numbers(tab, ".finding")[0] == 46
}

test "Help explains the button, and lists its key" {
  tab = open_workshop()
  tab.click("Help")
  expect tab.has_text(css(".help"), "as in Move to honey. Press it, or M,")
  tab.click("Keys")
  expect tab.is_visible("Move to its color")
}
