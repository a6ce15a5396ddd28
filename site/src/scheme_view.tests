import test_tabs { BrowserTab, css, wait }
import ./player {
  choose_pane, choose_scheme, numbers, numbers_in, open_finished, open_workshop, saved_places,
  saved_work,
}
import ./samples { finished_job }
import ./saved { Job }

with test_tabs

fn shown_scheme(tab: BrowserTab) -> Text { tab.texts(css("#scheme-name")).join("") }

test "choosing Garden for the finished abbey moves nothing, and one Undo takes it back" {
  set_time_limit(2m)
  tab = open_finished(:abbey)
  expect shown_scheme(tab) == "Any color" and numbers(tab, ".totals dd") == [25, 25, 96, 98]
  choose_scheme(tab, "Garden")
  expect shown_scheme(tab) == "Garden" and numbers(tab, ".totals dd") == [8, 25, 96, 98]
  expect saved_places(tab, :abbey) == finished_job(:abbey).placements
  choose_pane(tab, :abbey, 2)
  expect tab.texts(css(".advice")) == ["This pane should be ruby."]
  expect tab.count(css(".advice .swatch")) == 0
  tab.set_frame_rate(2)
  tab.click("See it at sunset")
  expect tab.is_visible("A patchwork") and numbers(tab, ".placard dd") == [8, 25, 96, 98]
  tab.click("Back to the bench")
  tab.click("Undo")
  expect shown_scheme(tab) == "Any color" and numbers(tab, ".totals dd") == [25, 25, 96, 98]
  expect tab.is_disabled("Undo") and saved_work(tab).job(:abbey) == finished_job(:abbey)
}

test "a scheme is its window's own, and outlasts a reload and new glass, in every tab" {
  set_time_limit(3m)
  tab = open_finished(:cathedral)
  second = open_workshop()
  choose_scheme(tab, "Twilight")
  expect numbers(tab, ".totals dd") == [15, 37, 97, 95]
  tab.reload()
  wait(1s)
  for shown in [tab, second] {
    expect shown_scheme(shown) == "Twilight" and numbers(shown, ".totals dd") == [15, 37, 97, 95]
  }

  second.click("Abbey")
  expect shown_scheme(second) == "Any color"
  tab.click("New glass")
  tab.click("Start again")
  expect shown_scheme(tab) == "Twilight"
  expect saved_work(tab).job(:cathedral)
    == Job(:cathedral, 1, scheme: Preset.twilight.scheme(:cathedral))
}

test "another tab's scheme arrives as a move does, and this tab's next move keeps it" {
  set_time_limit(2m)
  (first, second) = (open_workshop(), open_workshop())
  first.press("up")
  first.click("Trade")
  choose_scheme(second, "Ember")
  wait(100ms)
  expect shown_scheme(first) == "Ember"
    and first.is_disabled("Undo")
    and not first.is_visible("Cancel")
  first.press("up")
  saved = saved_work(second).job(:abbey)
  expect saved.scheme == Preset.ember.scheme(:abbey) and saved.placements[1].y == 164
}

test "the advice asks for the color first, and then shows only that color's glass" {
  tab = open_workshop()
  expect tab.has_text(css(".advice"), "Too dark.") and tab.count(css(".advice .swatch")) == 4
  choose_scheme(tab, "Garden")
  expect tab.texts(css(".advice")) == ["This pane should be honey."]
  tab.click("Next pane")
  expect tab.has_text(css(".advice"), "Too dark.") and tab.count(css(".advice .swatch")) == 1
  style = tab.attribute(css(".advice .swatch"), "style") else ""
  [red, green, blue] = numbers_in(style) else panic("not a color")
  expect red > green + 80 and blue >= green
}

test "each ring can be set by itself, and the chapel has no ring C" {
  tab = open_workshop()
  tab.click("Chapel")
  tab.click("Colors")
  expect tab.count(css(".rings select")) == 3
  expect tab.count(css(".rings label:first-child option")) == 5
  tab.type("Heart", "Moss")
  tab.type("Ring A", "Cobalt and ruby")
  tab.type("Ring B", "Honey")
  expect saved_work(tab).job(:chapel).scheme
    == Scheme { heart: :moss, inner: :by_turns(:cobalt, :ruby), outer: :one(:honey) }
  expect shown_scheme(tab) == "Your own" and tab.count(css("[aria-pressed=true]")) == 0

  // Setting each ring as a patron's scheme has it gives that scheme.
  tab.type("Heart", "Honey")
  tab.type("Ring A", "Ruby and honey")
  tab.type("Ring B", "Ruby and moss")
  expect tab.texts(css("[aria-pressed=true]")) == ["Ember"]
  tab.click(css(".presets button", text: "Any color"))
  expect saved_work(tab).job(:chapel).scheme == Scheme {} and tab.value("Ring A") == "Any color"
}

test "each of the patron's schemes has a picture of this window in its colors" {
  tab = open_workshop()
  tab.click("Colors")
  expect tab.count(css(".presets polygon")) == 4 * 25

  // B2 is moss in Garden and Ember, and cobalt in Twilight.
  for (position, strongest) in [(2, 1), (3, 1), (4, 2)] {
    b2 = css(".presets button:nth-child({position}) polygon:nth-of-type(11)")
    channels = (tab.attribute(b2, "fill") else "").split(' ').list().map(it => numbers_in(it)[0])
    expect channels.max() == channels[strongest]
  }
}

test "chalk goes for good when a change of scheme makes it wrong, and otherwise stays" {
  tab = open_workshop()
  choose_scheme(tab, "Garden")
  tab.click("Hint")
  expect tab.has_text(css(".guide"), "on the honey sheet would suit A1")
  choose_scheme(tab, "Twilight")
  expect tab.is_visible("Put it there")
  choose_scheme(tab, "Ember")
  expect not tab.is_visible("Put it there")
  tab.click("Undo")
  expect not tab.is_visible("Put it there")
}

test "on an upright phone, all of the Colors control is on the screen" {
  tab = open_workshop()
  tab.resize(360, 640)
  tab.click("Colors")
  wait(1s)
  for box in tab.bounding_boxes(css(".schemes :is(button, select)")) {
    expect box.x >= 0.0 and box.x + box.width <= 360.0 and box.y + box.height <= 640.0
  }
}
