import json
import sim { always }
import test_tabs { BrowserTab, TestColor, TestFile, css, wait }
import ./nave_picture { rose_center }
import ./photo { Photo }
import ./player { choose_pane, drag, numbers, open_finished, open_workshop, storage_key }
import ./saved { Job, Saved }
import ./plane { Vector, vector }

with test_tabs

// A point of the nave's picture, which is 1000 high on a wide screen.
fn color_at(tab: BrowserTab, point: Vector) -> TestColor {
  box = tab.bounding_box(css("#sunset"))
  pixel = vector(box.width, box.height) / 2.0 + point * (box.height / 1000.0)
  tab.color_at(css("#sunset"), pixel.x, pixel.y)
}

fn open_sunset(tab: BrowserTab) {
  tab.set_frame_rate(2)
  tab.click("See it at sunset")
  wait(6s)
}

// The browser encodes the picture in real time, which no wait on the page's clock is sure to cover.
// If it never comes, the test runs out of time.
fn save_picture_from(tab: BrowserTab) -> List<TestFile> {
  tab.click("Save picture")
  while tab.downloads().is_empty() { wait(1s) }
  tab.downloads()
}

test "the sun sinks to its best by itself, and the slider takes it on to dusk" {
  tab = open_workshop()
  totals = numbers(tab, ".totals dd")
  open_sunset(tab)
  expect tab.is_visible("7:20 pm") and tab.is_visible("A patchwork")
  expect numbers(tab, ".placard dd") == totals and tab.count(css(".earned")) == 0
  blazing = color_at(tab, rose_center)
  tab.type("Time of day", "120")
  wait(1s)
  expect tab.is_visible("8:00 pm") and color_at(tab, rose_center).r < blazing.r - 80
}

test "with reduced motion the sun is at its best at once, and one bad pane leaves a rose in bud" {
  set_time_limit(2m)
  tab = open_finished(:chapel)
  tab.set_reduced_motion(true)
  choose_pane(tab, :chapel, 1)
  tab.press("f")
  tab.click("See it at sunset")
  expect tab.is_visible("7:20 pm") and tab.is_visible("A rose in bud")
  expect tab.count(css(".earned")) == 1 and numbers(tab, ".placard dd") == [12, 13, 95, 96]
}

test "the slider stops the sun from sinking" {
  tab = open_workshop()
  tab.set_frame_rate(2)
  tab.click("See it at sunset")
  wait(1s)
  tab.type("Time of day", "10")
  wait(6s)
  expect tab.is_visible("6:10 pm")
}

test "the sunset shows the glass that was chosen, each time it's opened" {
  tab = open_workshop()
  top_petal = rose_center + vector(0.0, -150.0)
  open_sunset(tab)
  ruby = color_at(tab, top_petal)
  tab.click("Back to the bench")
  drag(tab, vector(790.0, 172.0), vector(1026.0, 876.0))
  open_sunset(tab)
  moss = color_at(tab, top_petal)
  expect ruby.r > ruby.g + 50 and moss.g > moss.r + 20
}

test "keys don't move templates behind the sunset, and its picture can be saved" {
  set_time_limit(2m)
  tab = open_workshop()
  open_sunset(tab)
  tab.press("e")
  expect save_picture_from(tab).map(file => file.name) == ["abbey-rose.png"]
  tab.press("escape")
  expect not tab.is_visible("A patchwork") and tab.is_disabled("Undo")
}

test "the saved picture is the one on the screen, at the hour that was chosen" {
  set_time_limit(2m)
  tab = open_workshop()
  tab.resize(400, 700)
  open_sunset(tab)
  tab.type("Time of day", "30")
  wait(1s)
  saved = Photo(save_picture_from(tab)[0].body)
  expect (saved.width, saved.height) == (400, 460)
  for x in 5..400 by 26 {
    for y in 5..460 by 30 {
      expect saved.color_at(x, y) == tab.color_at(css("#sunset"), F64(x) + 0.4, F64(y) + 0.4)
    }
  }
}

test "a whole game: the chapel's commission is fulfilled by following the hints" {
  set_time_limit(3m)
  tab = open_workshop()
  tab.click("Chapel")
  for _ in 0..26 {
    if not tab.is_visible("This pane passes.") {
      tab.click("Hint")
      if tab.is_visible("Put it there") { tab.click("Put it there") }
    }

    tab.click("Next pane")
  }

  expect tab.has_text(css(".guide"), "Every pane passes")
  open_sunset(tab)
  shown = numbers(tab, ".placard dd")
  expect shown[..2] == [13, 13] and min(shown[2], shown[3]) >= 95
  expect tab.is_visible("A masterpiece") and tab.count(css(".earned")) == 3
}

test "there's no verdict while the glass that another tab ordered is being poured" {
  tab = open_workshop()
  open_sunset(tab)
  expect tab.is_visible("A patchwork")
  fresh = json.encode(Saved { jobs: [Job(:abbey, 2)] })
  always(
    () => tab.count(css(".earned")) == 0,
    () => {
      tab.store(:unsent, storage_key, fresh)
      wait(1s)
    },
  )

  expect tab.is_visible("A patchwork")
}
