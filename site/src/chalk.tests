import test_tabs { css }
import ./player { open_workshop }

with test_tabs

test "a hint moves nothing until it's followed, and then the pane passes" {
  tab = open_workshop()
  tab.click("Hint")
  expect tab.has_text(css(".guide"), "would suit A1") and tab.is_disabled("Undo")
  expect not tab.is_visible("This pane passes.")
  tab.click("Put it there")
  expect tab.is_visible("This pane passes.") and tab.is_visible("Hint")
  tab.click("Undo")
  expect not tab.is_visible("This pane passes.")
}

test "a hint for one pane isn't offered to the next" {
  tab = open_workshop()
  tab.press("h")
  expect tab.is_visible("Put it there")
  tab.press("n")
  expect not tab.is_visible("Put it there")
}

test "asking again after following a hint says that there's nothing to do" {
  tab = open_workshop()
  for _ in 0..3 { tab.press("h") }
  expect tab.is_visible("This template is already where the hint would put it.")
}
