import json
import random
import test_tabs { BrowserTab, css, wait }
import ./placement { Placement }
import ./plane { vector }
import ./player {
  bench_color, carry, choose_pane, choose_scheme, drag, lies_at, line, numbers, open_large_workshop,
  open_workshop, saved_places, saved_work, storage_key,
}
import ./rose { Design }
import ./saved { Job, Saved }

with test_tabs

test "a hint moves nothing until it's followed, and then the pane passes" {
  tab = open_workshop()
  tab.click("Hint")
  expect tab.has_text(css(".guide"), "would suit A1") and tab.is_disabled("Undo")
  expect not tab.is_visible("This pane passes.")
  tab.click("Put it there")
  expect tab.is_visible("This pane passes.") and tab.is_visible("Hint")
  tab.click("Undo")
  expect not tab.is_visible("This pane passes.")
}

test "a hint for one pane isn't offered to the next" {
  tab = open_workshop()
  tab.press("h")
  expect tab.is_visible("Put it there")
  tab.press("n")
  expect not tab.is_visible("Put it there")
}

test "asking again after following a hint says that there's nothing to do" {
  tab = open_workshop()
  for _ in 0..3 { tab.press("h") }
  expect tab.is_visible("This template is already where the hint would put it.")
}

test "the chalk is drawn where the template then goes" {
  set_time_limit(2m)
  tab = open_large_workshop()
  tab.click("Hint")
  tab.click("Put it there")
  place = saved_places(tab, :abbey)[1]
  expect lies_at(tab, 1, place)

  // The chalk has an arrow, as a template does, and this point is on its shaft.
  shaft = place.pose().place(vector(50.0, 0.0))
  tab.click("Undo")
  bare = bench_color(tab, shaft)
  tab.click("Hint")
  expect bench_color(tab, shaft).b > bare.b + 60
}

test "chalk outlasts a turn, and doesn't come back when following it is undone" {
  set_time_limit(2m)
  tab = open_workshop()
  place = Placement { x: 444, y: 504, turn: 210 }
  shaft = place.pose().place(vector(50.0, 0.0))
  bare = bench_color(tab, shaft)
  tab.click("Hint")
  tab.press("e")
  expect saved_places(tab, :abbey)[1].turn == 275 and bench_color(tab, shaft) != bare
  tab.click("Put it there")
  expect saved_places(tab, :abbey)[1] == place
  tab.click("Undo")
  expect saved_places(tab, :abbey)[1] == Placement { x: 790, y: 172, turn: 275 }
  expect tab.is_visible("Hint") and bench_color(tab, shaft) == bare
}

test "a hint doesn't take a pane with full marks to worse glass" {
  var job = Job(:abbey, 1)
  job.placements[17] = Placement { x: 1189, y: 671, turn: 167 }
  tab = open_workshop()
  tab.store(:unsent, storage_key, json.encode(Saved { jobs: [job] }))
  choose_pane(tab, :abbey, 17)
  expect numbers(tab, ".mark") == [100, 100]
  for _ in 0..2 { tab.press("h") }
  expect numbers(tab, ".mark") == [100, 100]
}

test "a hint that finds nothing doesn't say that there's nothing to find" {
  var job = Job(:abbey, 7)
  others = [
    (558, 250, 139), (418, 290, 19), (332, 111, 3), (143, 264, 163), (1171, 149, 153),
    (555, 121, 212), (1205, 271, 140),
  ]

  for index, (x, y, turn) in others { job.placements[index] = Placement { x, y, turn } }
  tab = open_workshop()
  tab.store(:unsent, storage_key, json.encode(Saved { jobs: [job] }))
  wait(1s)
  choose_pane(tab, :abbey, 7)
  tab.press("h")
  expect tab.has_text(
    css(".toast"),
    "The hint found no place for this pane, though there may be one.",
  )

  // This place was free all along.
  job.placements[7] = Placement { x: 1149, y: 446, turn: 112 }
  tab.store(:unsent, storage_key, json.encode(Saved { jobs: [job] }))
  choose_pane(tab, :abbey, 7)
  expect tab.is_visible("This pane passes.")
}

test "the chalk goes when another tab puts a template on that glass" {
  tab = open_workshop()
  for key in ["h", "h"] { tab.press(key) }
  var job = Job(:abbey, 1)
  job.placements[2] = saved_places(tab, :abbey)[1]
  for key in ["ctrl+z", "h"] { tab.press(key) }
  expect tab.is_visible("Put it there")
  tab.store(:unsent, storage_key, json.encode(Saved { jobs: [job] }))
  expect not tab.is_visible("Put it there")
}

test "a hint that had nothing to show doesn't turn up at the next move" {
  tab = open_workshop()
  for key in ["h", "h", "h", "e"] { tab.press(key) }
  expect not tab.is_visible("Put it there")
}

test "a hint says that it found no suitable glass, and names the sheet" {
  tab = open_workshop()
  tab.click("Colors")
  tab.type("Ring C", "Honey")
  tab.click("Done")
  choose_pane(tab, :abbey, 17)
  expect tab.texts(css(".advice")) == ["This pane should be honey."]
  tab.click("Hint")
  expect tab.is_visible("The hint found no suitable glass for this pane on the honey sheet.")
  expect not tab.is_visible("Put it there")
}

// The templates that the line under the bench says are in the way.
fn named(tab: BrowserTab, design: Design) -> List<Size> {
  (names, rest) = line(tab).cut_text(" in the way of ")
  if rest is none { return [] }
  names.replace(",", "")
    .words()
    .list()
    .filter_map(word => { design.panes().find_where(pane => pane.label() == word) })
}

// Drags a template to any free place on another sheet.
fn drag_aside(tab: BrowserTab, design: Design, index: Size, edit rng: random.Rng) {
  layout = saved_work(tab).job(design).layout()
  from = layout.placements[index]
  loop {
    to = Placement { ..from, x: rng.below(1380), y: rng.below(1180) }
    if to.sheet() != from.sheet() and layout.fits(index, to) {
      return drag(tab, from.center(), to.center())
    }
  }
}

test "a hint names what's in the way for as long as it is, and then chalks the place" {
  set_time_limit(2m)
  tab = open_workshop()
  var rng = random.new(1)
  choose_scheme(tab, "Garden")
  choose_pane(tab, :abbey, 17)
  tab.click("Hint")
  expect tab.has_text(css(".guide"), "in the way of C1 on the ruby sheet.")
  expect not tab.is_visible("Put it there")
  in_the_way = named(tab, :abbey)
  for moved, index in in_the_way {
    choose_pane(tab, :abbey, index)
    expect named(tab, :abbey) == in_the_way[moved..]
    drag_aside(tab, :abbey, index, edit rng)
  }

  expect named(tab, :abbey).is_empty()
  tab.click("Undo")
  expect named(tab, :abbey).is_empty()
  tab.click("Redo")
  choose_pane(tab, :abbey, 17)
  tab.click("Hint")
  expect tab.has_text(css(".guide"), "on the ruby sheet would suit C1")
}

test "the names go with a change of scheme, window or glass" {
  set_time_limit(3m)
  tab = open_workshop()
  choose_scheme(tab, "Garden")
  choose_pane(tab, :abbey, 17)
  tab.click("Hint")
  expect tab.has_text(css(".guide"), "in the way")
  tab.click(each("Undo", "Chapel", "New glass"))
  wait(1s)
  expect not tab.has_text(css(".guide"), "in the way")
}

fn is_warning(tab: BrowserTab) -> Bool { tab.count(css(".guide.refused")) == 1 }

test "the names are a warning, which gives way to a trade's words and then comes back" {
  set_time_limit(2m)
  names = "A2 is in the way of B1 on the ruby sheet. Move it aside, and ask again for B1."
  tab = open_workshop()
  tab.click("Colors")
  tab.type("Ring B", "Ruby")
  tab.click("Done")
  choose_pane(tab, :abbey, 9)
  tab.click("Hint")
  expect line(tab) == names and is_warning(tab)
  tab.press("t")
  expect line(tab) == "Pick another pane of ring B to trade with B1, or step to one with N and P."
  expect not is_warning(tab)
  tab.press("escape")
  expect line(tab) == names and is_warning(tab)
}

// The places of the chapel's heart, A2 and B6.
fn three_places(tab: BrowserTab) -> List<(Int, Int, Int)> {
  places = saved_places(tab, :chapel)
  [0, 2, 12].map(index => (Int(places[index].x), Int(places[index].y), Int(places[index].turn)))
}

// This is the example in README.md.
test "a whole game: on a first visit, thirteen hints make the chapel a masterpiece" {
  set_time_limit(3m)
  tab = open_workshop()
  tab.click("Chapel")
  for _ in 0..13 {
    for label in ["Next to fix", "Hint", "Put it there"] { tab.click(label) }
  }

  expect tab.is_disabled("Next to fix") and numbers(tab, ".totals dd") == [13, 13, 98, 98]
  expect three_places(tab) == [(524, 124, 289), (444, 484, 209), (104, 1036, 124)]
  tab.set_frame_rate(2)
  tab.click("See it at sunset")
  expect tab.is_visible("A masterpiece")
}

test "a whole game: the chapel takes fourteen hints in Garden, and one of them names a template" {
  set_time_limit(3m)
  tab = open_workshop()
  tab.click("Chapel")
  choose_scheme(tab, "Garden")
  var warnings = List<Text>()
  for _ in 0..14 {
    for label in ["Next to fix", "Hint"] { tab.click(label) }
    if tab.is_visible("Put it there") {
      tab.click("Put it there")
    } else {
      warnings.push(line(tab))
    }
  }

  expect warnings
    == ["A6 is in the way of A2 on the ruby sheet. Move it aside, and ask again for A2."]
  expect tab.is_disabled("Next to fix") and numbers(tab, ".totals dd") == [13, 13, 93, 94]
  expect three_places(tab) == [(540, 110, 316), (1182, 410, 231), (952, 862, 346)]
}

test "a whole game: the cathedral is finished in Garden by doing as the hints say" {
  set_time_limit(10m)
  tab = open_workshop()
  var rng = random.new(1)
  tab.click("Cathedral")
  choose_scheme(tab, "Garden")
  for _ in 0..80 {
    if tab.is_disabled("Next to fix") { break }
    tab.press("x")
    tab.press("h")
    if tab.is_visible("Put it there") {
      tab.press("h")
      continue
    }

    in_the_way = named(tab, :cathedral)
    expect not in_the_way.is_empty()
    for index in in_the_way { drag_aside(tab, :cathedral, index, edit rng) }
  }

  expect numbers(tab, ".totals dd")[..2] == [37, 37]
  sheets = saved_places(tab, :cathedral).map(it => "{it.sheet().name[..1]}")
  expect sheets.join("") == "h" + "hr".repeat(6) + "cm".repeat(6) + "rc".repeat(6)
}

const no_room = "No room there. A template keeps 12 mm from the others and from the sheet's edge."

test "after No room there, a hint names what's in the way, until the next refusal" {
  set_time_limit(2m)
  tab = open_workshop()
  choose_scheme(tab, "Garden")
  choose_pane(tab, :abbey, 17)

  // A refused spot is darkened, and this point is in C1's on the ruby sheet.
  spot = vector(805.0, 150.0)
  bare = bench_color(tab, spot)
  tab.click("Move to ruby")
  expect line(tab) == no_room and bench_color(tab, spot) != bare
  tab.click("Hint")
  expect line(tab)
    == "A3 is in the way of C1 on the ruby sheet. Move it aside, and ask again for C1."
  expect bench_color(tab, spot) == bare
  tab.press("m")
  expect line(tab) == no_room and bench_color(tab, spot) != bare
}

test "after No room there, the line tells of a hint's chalk" {
  set_time_limit(2m)
  tab = open_workshop()
  tab.click("Cathedral")
  choose_scheme(tab, "Garden")
  choose_pane(tab, :cathedral, 14)
  tab.press("m")
  expect line(tab) == no_room
  tab.press("h")
  expect tab.is_visible("Put it there")
  expect line(tab) == "The dashed outline on the moss sheet would suit B2."
}

// Moves the selected template until there's no room for it. A drag is left under way.
fn get_refused(tab: BrowserTab, index: Size, way: Str) {
  if way == "drag" {
    placements = saved_places(tab, :abbey)
    carry(tab, placements[index].center(), placements[12].center())
  } else {
    for _ in 0..40 {
      tab.press(way)
      if line(tab) == no_room { break }
    }
  }

  expect line(tab) == no_room
}

table Finding | pane: Size | words: Str {
  place       | 1          | "would suit A1"
  obstacle    | 17         | "in the way of C1"
  no_glass    | 17         | "found no suitable glass"
  same_place  | 1          | "already where the hint would put it"
}

test "whatever was refused, and whatever a hint then finds, the line is as if nothing had been" {
  set_time_limit(5m)
  finding = each(Finding.place, :obstacle, :no_glass, :same_place)
  tab = open_workshop()
  choose_scheme(tab, "Garden")
  choose_pane(tab, :abbey, finding.pane)
  var ways: List<Text> = ["drag", "e", "up", "w", "shift+up"]
  match finding {
    :place => {}
    :obstacle => ways = ["m", "drag", "left"]
    :no_glass => {
      tab.click("Colors")
      tab.type("Ring C", "Honey")
      tab.click("Done")
      ways = ["drag", "left"]
    }
    :same_place => {
      for key in ["h", "h"] { tab.press(key) }
      ways = ["drag"]
    }
  }

  for way in ways {
    get_refused(tab, finding.pane, way)
    tab.press("h")
    after_refusal = line(tab)
    expect after_refusal != no_room and tab.has_text(css("body"), finding.words)
    if way == "drag" { tab.pointer_up() }

    // Choosing the pane afresh forgets both the refusal and the chalk.
    for key in ["n", "p", "h"] { tab.press(key) }
    expect after_refusal == line(tab)
    for key in ["n", "p"] { tab.press(key) }
  }
}
