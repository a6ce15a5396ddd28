import json
import test_tabs { css }
import ./placement { Placement }
import ./player {
  carry, choose_pane, choose_scheme, current, drag, lies_at, numbers, open_finished,
  open_large_workshop, open_workshop, point_on_bench, saved_places, storage_key,
}
import ./samples { heart }
import ./saved { Job, Saved }

with test_tabs

test "the keys slide and turn the selected template" {
  tab = open_large_workshop()
  for key in ["p", "left", "left", "right", "up", "up", "up", "down", "e", "e", "e", "q"] {
    tab.press(key)
  }

  expect lies_at(tab, 0, Placement { x: 350, y: 296, turn: 280 })
  for key in [
    "shift+left", "shift+left", "shift+right", "shift+down", "shift+down", "shift+up", "f",
  ] {
    tab.press(key)
  }

  expect lies_at(tab, 0, Placement { x: 310, y: 336, turn: 100 })
}

test "the keys can slide a template by a millimeter, and turn it by a degree, as a mouse can" {
  tab = open_workshop()
  for key in ["p", "a", "a", "d", "w", "w", "w", "s", "shift+e", "shift+e", "shift+e", "shift+q"] {
    tab.press(key)
  }

  expect tab.is_enabled("Undo")
  expect saved_places(tab, :abbey)[0] == Placement { x: 353, y: 302, turn: 272 }
}

test "the buttons turn a template, and Undo and Redo step through that" {
  tab = open_large_workshop()
  expect tab.is_disabled("Undo") and tab.is_disabled("Redo")
  tab.click("Previous pane")
  for label in ["Turn clockwise", "Turn clockwise", "Turn counterclockwise", "Swap ends"] {
    tab.click(label)
  }

  tab.click("Next pane")
  tab.click("Undo")
  expect lies_at(tab, 0, Placement { ..heart, turn: 275 }) and tab.is_visible("Heart")
  tab.press("ctrl+z")
  expect lies_at(tab, 0, heart) and tab.is_disabled("Undo")
  tab.click("Redo")
  tab.press("ctrl+shift+z")
  expect lies_at(tab, 0, Placement { ..heart, turn: 95 }) and tab.is_disabled("Redo")
}

test "a run of small turns or slides that comes back leaves nothing to undo" {
  set_time_limit(2m)
  tab = open_workshop()
  tab.press("p")
  for keys in [["e", "q"], ["d", "a"]] {
    for key in keys { tab.press(key) }
    expect tab.is_disabled("Undo") and tab.is_disabled("Redo")
  }

  for (keys, turn) in [(["e", "q", "q"], 265), (["f", "e", "q"], 90)] {
    for key in keys { tab.press(key) }
    expect saved_places(tab, :abbey)[0] == Placement { ..heart, turn }
    tab.click("Undo")
    expect saved_places(tab, :abbey)[0] == heart and tab.is_disabled("Undo")
  }
}

test "turns and slides are separate runs, so E, D, Q and A are four steps" {
  tab = open_workshop()
  for key in ["p", "e", "d", "q", "a"] { tab.press(key) }
  expect saved_places(tab, :abbey)[0] == heart
  for (x, turn) in [(355, 270), (355, 275), (354, 275), (354, 270)] {
    tab.click("Undo")
    expect saved_places(tab, :abbey)[0] == Placement { x, y: 304, turn }
  }

  expect tab.is_disabled("Undo")
}

test "Undo keeps 200 steps" {
  set_time_limit(5m)
  tab = open_workshop()
  tab.press("p")
  for _ in 0..201 { tab.press("f") }
  for _ in 0..199 { tab.press("ctrl+z") }
  tab.click("Undo")
  expect tab.is_disabled("Undo") and saved_places(tab, :abbey)[0] == Placement { ..heart, turn: 90 }
}

test "Previous and Next go round all the panes" {
  tab = open_workshop()
  for _ in 0..2 { tab.click("Previous pane") }
  expect tab.is_visible("Rim light C8") and current(tab) == "C8"
  tab.click("Next pane")
  expect tab.is_visible("Heart")
}

test "Next to fix goes round the panes that don't pass, and is disabled when all do" {
  set_time_limit(2m)
  tab = open_finished(:abbey)
  tab.press("x")
  expect tab.is_disabled("Next to fix") and current(tab) == "A1"
  choose_scheme(tab, "Garden")
  choose_pane(tab, :abbey, 8)
  for label in ["B1", "B2", "B3", "B4", "B6", "B8"] {
    tab.click("Next to fix")
    expect current(tab) == label
  }

  choose_pane(tab, :abbey, 24)
  tab.press("x")
  expect current(tab) == "A2"
}

test "Escape cancels a drag, and the pointer then moves nothing" {
  tab = open_large_workshop()
  carry(tab, heart.center(), vector(200.0, 200.0))
  tab.press("escape")
  point_on_bench(tab, vector(220.0, 220.0))
  tab.pointer_up()
  expect lies_at(tab, 0, heart) and tab.is_disabled("Undo")
}

test "the page says so when a slide meets the margin" {
  // This petal starts 40 mm from the top of its sheet, so seven slides of 4 mm leave the margin.
  tab = open_workshop()
  for _ in 0..7 { tab.press("up") }
  expect not tab.has_text(css(".guide"), "No room")
  tab.press("up")
  expect tab.has_text(css(".guide"), "No room there. A template keeps 12 mm")
  tab.press("down")
  expect not tab.has_text(css(".guide"), "No room")
}

test "turning as the advice says lines up the streaks" {
  tab = open_workshop()

  // This part of the honey sheet has the right shade for an inner petal, and room to turn one.
  drag(tab, vector(947.0, 172.0), vector(450.0, 450.0))
  expect tab.has_text(css(".advice"), "Turn it")
  key = if tab.has_text(css(".advice"), "counterclockwise") { "q" } else { "e" }
  expect numbers(tab, ".mark")[0] < 80
  for _ in 0..(numbers(tab, ".advice")[0] + 2) / 5 { tab.press(key) }
  expect numbers(tab, ".mark")[0] >= 80
}

test "in an eddy, the advice doesn't turn a template to and fro for ever" {
  var job = Job(:abbey, 1)
  job.placements[1] = Placement { x: 206, y: 134, turn: 0 }
  tab = open_workshop()
  tab.store(:unsent, storage_key, json.encode(Saved { jobs: [job] }))
  for _ in 0..6 {
    if not tab.has_text(css(".advice"), "Turn it") { break }
    sign = if tab.has_text(css(".advice"), "counterclockwise") { -1 } else { 1 }
    job.placements[1] = job.placements[1].turned_by(sign * numbers(tab, ".advice")[0])
    tab.store(:unsent, storage_key, json.encode(Saved { jobs: [job] }))
  }

  expect tab.is_visible("These streaks curl. Find straighter ones.")
}
