import json
import test_tabs { css, open_blank_tab, wait }
import ./placement { Placement }
import ./plane { vector }
import ./player { bench_color, carry, drag, lies_at, numbers, open_large_workshop, open_workshop }

with test_tabs

const heart = Placement { x: 354, y: 304, turn: 270 }
const moved = Placement { x: 520, y: 150, turn: 270 }

test "the work is there after a reload, but not a drag that was never let go" {
  tab = open_large_workshop()
  drag(tab, heart.center(), moved.center())
  totals = numbers(tab, ".totals dd")
  carry(tab, moved.center(), vector(200.0, 200.0))
  tab.reload()
  wait(1s)
  expect lies_at(tab, 0, moved) and numbers(tab, ".totals dd") == totals
}

test "each window keeps its own work, and the page reopens at the last one" {
  tab = open_large_workshop()
  drag(tab, heart.center(), moved.center())
  tab.click("Cathedral")
  expect numbers(tab, ".totals dd")[1] == 37 and tab.is_disabled("Undo")
  tab.press("p")
  tab.press("p")
  tab.press("right")
  expect numbers(tab, ".totals dd")[1] == 13 and tab.is_disabled("Undo")
  tab.reload()
  wait(1s)
  expect numbers(tab, ".totals dd")[1] == 13
  tab.click("Abbey")
  expect lies_at(tab, 0, moved)
}

test "new glass asks before it throws work away" {
  tab = open_large_workshop()
  old_glass = bench_color(tab, vector(100.0, 480.0))
  drag(tab, heart.center(), moved.center())
  tab.click("New glass")
  tab.click("Cancel")
  expect lies_at(tab, 0, moved)
  tab.click("New glass")
  tab.click("Start again")
  wait(1s)
  expect lies_at(tab, 0, heart) and tab.is_disabled("Undo")
  new_glass = bench_color(tab, vector(100.0, 480.0))
  expect new_glass != old_glass
  tab.reload()
  wait(1s)
  expect bench_color(tab, vector(100.0, 480.0)) == new_glass
}

test "going back to a window while other glass is being poured shows its own glass" {
  tab = open_workshop()
  totals = numbers(tab, ".totals dd")
  tab.click("Chapel")
  tab.click("New glass")
  tab.click("Abbey")
  wait(1s)
  expect numbers(tab, ".totals dd") == totals
}

test "two tabs share their work, and neither can undo the other's" {
  (first, second) = (open_large_workshop(), open_large_workshop())
  second.press("up")
  drag(first, heart.center(), moved.center())
  wait(100ms)
  expect lies_at(second, 0, moved) and second.is_disabled("Undo")
  expect lies_at(first, 1, Placement { x: 790, y: 168, turn: 270 })
}

test "saved templates that overlap go back to their rows" {
  tab = open_blank_tab()
  tab.resize(2560, 1600)
  piled = Job { design: :abbey, batch: 1, placements: List.filled(25, moved) }
  tab.store(:local, "choosing-the-glass", json.encode(Saved { jobs: [piled] }))
  tab.visit("/")
  wait(1s)
  expect lies_at(tab, 0, heart)
}

test "an arrow key on the tabs chooses a window, and slides no template in either" {
  tab = open_workshop()
  tab.click("Chapel")
  tab.press("right")
  expect numbers(tab, ".totals dd")[1] == 25
  kept = json.decode<Saved>(tab.stored(:local, "choosing-the-glass") else "")
  expect kept.jobs == [Job(:chapel, 1), Job(:abbey, 1)]
}
