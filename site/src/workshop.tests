import json
import test_tabs { TabStorageArea, wait }
import ./placement { Placement }
import ./plane { vector }
import ./samples { finished, heart }
import ./player {
  bench_color, carry, drag, lies_at, numbers, open_large_workshop, open_saved_workshop,
  open_workshop, saved_places, saved_work, storage_key,
}

with test_tabs

const moved = Placement { x: 520, y: 150, turn: 270 }

test "the work is there after a reload, but not a drag that was never let go" {
  tab = open_large_workshop()
  drag(tab, heart.center(), moved.center())
  totals = numbers(tab, ".totals dd")
  carry(tab, moved.center(), vector(200.0, 200.0))
  tab.reload()
  wait(1s)
  expect lies_at(tab, 0, moved) and numbers(tab, ".totals dd") == totals
}

// A test can't kill its browser. One that's killed can lose a minute of what's in any other area.
test "a move is saved in the area that outlasts a crash" {
  tab = open_workshop()
  drag(tab, heart.center(), moved.center())
  kept = tab.stored(:unsent, storage_key).map(text => json.decode<Saved>(text))
  expect kept.map(saved => saved.job(:abbey).placements[0]) == moved
  expect tab.stored_keys(:local).is_empty()
}

test "each window keeps its own work, and the page reopens at the last one" {
  tab = open_large_workshop()
  drag(tab, heart.center(), moved.center())
  tab.click("Cathedral")
  expect numbers(tab, ".totals dd")[1] == 37 and tab.is_disabled("Undo")
  tab.press("p")
  tab.press("p")
  tab.press("right")
  expect numbers(tab, ".totals dd")[1] == 13 and tab.is_disabled("Undo")
  tab.reload()
  wait(1s)
  expect numbers(tab, ".totals dd")[1] == 13
  tab.click("Abbey")
  expect lies_at(tab, 0, moved)
}

test "new glass asks before it throws work away" {
  tab = open_large_workshop()
  old_glass = bench_color(tab, vector(100.0, 480.0))
  drag(tab, heart.center(), moved.center())
  tab.click("New glass")
  tab.click("Cancel")
  expect lies_at(tab, 0, moved)
  tab.click("New glass")
  tab.click("Start again")
  wait(1s)
  expect lies_at(tab, 0, heart) and tab.is_disabled("Undo")
  new_glass = bench_color(tab, vector(100.0, 480.0))
  expect new_glass != old_glass
  tab.reload()
  wait(1s)
  expect bench_color(tab, vector(100.0, 480.0)) == new_glass
}

test "going back to a window while other glass is being poured shows its own glass" {
  tab = open_workshop()
  totals = numbers(tab, ".totals dd")
  tab.click("Chapel")
  tab.click("New glass")
  tab.click("Abbey")
  wait(1s)
  expect numbers(tab, ".totals dd") == totals
}

test "two tabs share their work, and neither can undo the other's" {
  (first, second) = (open_large_workshop(), open_large_workshop())
  second.press("up")
  drag(first, heart.center(), moved.center())
  wait(100ms)
  expect lies_at(second, 0, moved) and second.is_disabled("Undo")
  expect lies_at(first, 1, Placement { x: 790, y: 168, turn: 270 })
}

test "saved templates that overlap go back to their rows" {
  piled = Job { design: :abbey, batch: 1, placements: List.filled(25, moved) }
  tab = open_saved_workshop(json.encode(Saved { jobs: [piled] }))
  expect lies_at(tab, 0, heart)
}

// The finished windows, but with one of the abbey's templates on top of another.
fn damaged() -> Saved {
  var saved = json.decode<Saved>(finished)
  var abbey = saved.job(:abbey)
  abbey.placements[3] = abbey.placements[4]
  saved.keep(abbey)
  saved
}

test "a saved window that can't be restored isn't written over just by choosing a pane" {
  tab = open_saved_workshop(json.encode(damaged()))
  tab.press("n")
  expect saved_work(tab) == damaged()
}

test "nothing that leaves the templates where they are changes any saved window" {
  set_time_limit(2m)
  tab = open_workshop()

  // The page may not have heard of the latest save yet.
  tab.store(:unsent, storage_key, json.encode(damaged()), is_heard: each(true, false))
  wait(1s)
  for label in ["Cathedral", "Abbey", "Next pane", "Previous pane", "Hint", "Chapel", "Abbey"] {
    tab.click(label)
    wait(1s)
    for design in Design.all {
      expect saved_work(tab).kept(design) == damaged().kept(design)
    }
  }

  drag(tab, heart.center(), heart.center())
  carry(tab, heart.center(), moved.center())
  tab.press("escape")
  tab.pointer_up()
  tab.hide()
  tab.show()
  tab.reload()
  expect saved_work(tab) == damaged()
}

test "an arrow key on the tabs chooses a window, and slides no template in either" {
  tab = open_workshop()
  tab.click("Chapel")
  tab.press("right")
  expect numbers(tab, ".totals dd")[1] == 25
  expect saved_work(tab) == Saved { design: :abbey, jobs: [] }
}

test "windows that were finished in the first release still are, with the same marks" {
  set_time_limit(2m)
  tab = open_saved_workshop(finished, area: :local)
  expect numbers(tab, ".totals dd") == [37, 37, 97, 95]
  for (title, totals) in [("Chapel", [13, 13, 94, 98]), ("Abbey", [25, 25, 96, 98])] {
    tab.click(title)
    wait(1s)
    expect numbers(tab, ".totals dd") == totals
  }

  // Each window loses nothing by being saved again.
  for design in Design.all {
    tab.click(design.title)
    wait(1s)
    tab.press("f")
    tab.click("Undo")
    expect saved_work(tab).kept(design) == json.decode<Saved>(finished).kept(design)
  }
}

test "the first move carries over all of the first release's work, and leaves its copy alone" {
  set_time_limit(2m)
  tab = open_saved_workshop(finished, area: :local)
  before = json.decode<Saved>(finished)
  tab.press("f")
  expect saved_work(tab).jobs[..2] == before.jobs[..2]

  // After a reload, the next move starts from the new save.
  tab.reload()
  wait(1s)
  tab.press("f")
  expect saved_places(tab, :cathedral)[1].turn == before.job(:cathedral).placements[1].turn
  expect tab.stored(:local, storage_key) == finished
}

test "a template that's turned to an odd angle by its knob is there after a reload" {
  tab = open_large_workshop()
  drag(tab, vector(947.0, 172.0), vector(521.0, 203.0))
  drag(tab, vector(521.0, 77.0), vector(921.0, 503.0))
  tab.reload()
  wait(1s)
  expect lies_at(tab, 2, Placement { x: 521, y: 203, turn: 37 })
}

test "saved text that can't be read gives a fresh start, and the next move is saved" {
  set_time_limit(2m)
  text = each("\{", finished.replace(`"batch":12`, `"batch":13`))
  tab = open_saved_workshop(text, area: each(TabStorageArea.unsent, :local))
  drag(tab, heart.center(), moved.center())
  expect saved_places(tab, :abbey)[0] == moved
}

test "work that couldn't be saved stays on the bench, and is saved once there's room" {
  tab = open_large_workshop()
  tab.set_storage_full(true)
  drag(tab, heart.center(), moved.center())
  expect lies_at(tab, 0, moved)
  tab.click("Chapel")
  tab.click("Abbey")
  expect lies_at(tab, 0, moved)
  tab.set_storage_full(false)
  drag(tab, vector(947.0, 172.0), vector(200.0, 300.0))
  expect saved_places(tab, :abbey)[0] == moved
}

test "the browser asks before the page is left, just while there's work that isn't saved" {
  tab = open_workshop()
  tab.press("up")
  tab.reload()
  wait(1s)
  tab.set_storage_full(true)
  drag(tab, heart.center(), moved.center())
  tab.set_storage_full(false)
  tab.press("up")
  tab.reload()
  wait(1s)
  expect tab.browser_messages().is_empty()
  tab.set_storage_full(true)
  drag(tab, vector(947.0, 172.0), vector(1026.0, 876.0))
  tab.reload()
  expect tab.browser_messages() == ["Leave site?"]
}

test "two tabs that work on different windows keep both, and each keeps its Undo" {
  (first, second) = (open_workshop(), open_workshop())
  second.click("Chapel")
  second.focus("Next pane")
  for _ in 0..2 {
    first.press("up")
    second.press("down")
  }

  wait(100ms)
  expect saved_places(first, :abbey)[1] == Placement { x: 790, y: 164, turn: 270 }
  expect saved_places(first, :chapel)[1] == Placement { x: 816, y: 180, turn: 270 }
  expect first.is_enabled("Undo") and second.is_enabled("Undo")
}

test "a drag and its Undo survive another tab's save of a different window" {
  tab = open_workshop()
  tab.press("up")
  carry(tab, heart.center(), moved.center())
  var elsewhere = saved_work(tab)
  elsewhere.keep(Job(:chapel, 3))
  tab.store(:unsent, storage_key, json.encode(elsewhere))
  tab.pointer_up()
  expect saved_places(tab, :abbey)[0] == moved
  for _ in 0..2 { tab.click("Undo") }
  expect saved_work(tab).job(:abbey) == Job(:abbey, 1)
}

test "work that arrives from another tab is marked on its own glass" {
  set_time_limit(2m)
  tab = open_workshop()
  tab.click("Chapel")
  tab.store(:unsent, storage_key, finished)
  wait(1s)
  expect numbers(tab, ".totals dd") == [13, 13, 94, 98]

  // The other tab orders new glass, and goes back before any of it has been poured.
  tab.store(:unsent, storage_key, json.encode(Saved { jobs: [Job(:chapel, 4)] }))
  tab.store(:unsent, storage_key, finished)
  wait(1s)
  expect numbers(tab, ".totals dd") == [13, 13, 94, 98]
}

test "new glass goes from the last batch to the first, and leaves the other windows alone" {
  tab = open_saved_workshop(finished)
  tab.click("New glass")
  tab.click("Start again")
  before = json.decode<Saved>(finished)
  expect saved_work(tab).jobs == [before.job(:chapel), before.job(:abbey), Job(:cathedral, 1)]
}
