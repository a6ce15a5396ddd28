import ./bench { Across, Down }
import ./plane { vector }
import ./rose { Design }
import ./samples { heart, scattered }
import ./scheme { Preset }
import ./target { knob_of }

fn holding_the_heart() -> Work {
  var work = Work(Layout(:abbey))
  work.take_hold(:template(0), vector(364.0, 300.0))
  work
}

test "a drag keeps the template's offset from the pointer, and is one step to undo" {
  var work = holding_the_heart()
  work.drag_to(vector(300.0, 300.0))
  work.drag_to(vector(210.0, 196.0))
  work.turn_by(10)
  work.let_go()
  expect work.placement() == Placement { x: 200, y: 200, turn: 280 }
  work.select(5)
  work.undo()
  expect work.selected == 0 and work.placement() == heart and not work.can_undo()
  work.redo()
  expect work.placement() == Placement { x: 200, y: 200, turn: 280 }
}

test "a template that's dropped on another goes back, and leaves nothing to undo" {
  var work = holding_the_heart()
  work.drag_to(vector(500.0, 300.0))
  work.drag_to(work.layout.placements[10].center())
  expect work.refused is not none
  work.let_go()
  expect work.placement() == heart and work.refused is none and not work.can_undo()
}

test "the knob turns a template about its middle" {
  var work = Work(Layout(:abbey))
  work.select(0)
  work.take_hold(:knob, knob_of(work.layout, work.selected))
  work.drag_to(vector(454.0, 404.0))
  expect work.placement() == Placement { ..heart, turn: 45 }
  work.put_back()
  expect work.placement() == heart and not work.is_held()
}

test "a run of small turns is one step, and a slide after it is another" {
  var work = Work(Layout(:abbey))
  work.select(0)
  for _ in 0..3 { work.turn_by(5) }
  for _ in 0..2 { work.slide_by(vector(4.0, 0.0)) }
  work.undo()
  expect work.placement() == Placement { ..heart, turn: 285 }
  work.undo()
  expect work.placement() == heart and not work.can_undo()
}

test "a turn that meets the margin gives way, or else is refused" {
  // The first inner petal is 196 mm long, and the honey sheet's margin begins at 46.
  var work = Work(Layout(:abbey))
  work.move_to(Placement { x: 130, y: 450, turn: 270 })
  work.turn_by(90)
  expect work.placement() == Placement { x: 147, y: 450, turn: 0 } and work.refused is none
  work.move_to(Placement { x: 95, y: 450, turn: 270 })
  work.turn_by(90)
  expect work.placement() == Placement { x: 95, y: 450, turn: 270 }
  expect work.refused == Placement { x: 95, y: 450, turn: 0 }
}

test "a change of scheme is a step of its own, even between two small turns" {
  garden = Preset.garden.scheme(:abbey)
  var work = Work(Layout(:abbey))
  work.select(0)
  work.turn_by(5)
  for _ in 0..2 { work.set_scheme(garden) }
  work.turn_by(5)
  work.undo()
  expect work.placement().turn == 275 and work.layout.scheme == garden
  work.undo()
  expect work.placement().turn == 275 and work.layout.scheme == Scheme {}
  work.redo()
  expect work.placement().turn == 275 and work.layout.scheme == garden
}

fn in_garden(design: Design) -> Work {
  var layout = Layout(design)
  layout.set_scheme(Preset.garden.scheme(design))
  Work(layout)
}

test "sending a template to its color is a step of its own, even between two small turns" {
  var work = in_garden(:abbey)
  work.turn_by(5)
  work.send_to_color()
  work.turn_by(5)
  work.undo()
  expect work.placement() == Placement { x: 118, y: 172, turn: 275 }
  work.undo()
  expect work.placement() == Placement { x: 790, y: 172, turn: 275 }
}

test "a template gives way if another is too near its matching spot, and stays if one is on it" {
  // A1's spot is at (118, 172). Its side is 48 mm from its middle, and the heart's is 46.
  var work = in_garden(:abbey)
  work.select(0)
  work.move_to(Placement { x: 215, y: 168, turn: 270 })
  work.select(1)
  work.send_to_color()
  expect work.placement() == Placement { x: 108, y: 172, turn: 270 } and work.refused is none

  // B2 wants moss, where C2 has the same place in its row.
  work = in_garden(:abbey)
  work.select(10)
  work.send_to_color()
  expect work.layout == in_garden(:abbey).layout and not work.can_undo()
  expect work.refused == Placement { x: 947, y: 744, turn: 270 }
}

test "on any bench, a template is sent to its color or nowhere, and one Undo puts it back" (
  design: Design,
  seed: u64,
  scheme: Scheme,
) {
  set_time_limit(2m)
  var start = scattered(design, seed)
  start.set_scheme(scheme)
  for index, from in start.placements {
    var work = Work(start)
    work.select(index)
    work.send_to_color()
    sheet = start.wanted(index) else from.sheet()
    if sheet == from.sheet() or work.refused is not none {
      expect work.layout == start and not work.can_undo()
      continue
    }

    (to, sent) = (work.placement(), copy work.layout)
    strayed = (to.center() - sheet.corner()) - (from.center() - from.sheet().corner())
    expect to.sheet() == sheet and strayed.length() < 44.0
    work.undo()
    expect work.layout == start and work.selected == index and not work.can_undo()
    work.redo()
    expect work.layout == sent
  }
}

type Gesture =
  | hold(u8)
  | hold_knob
  | drag(Across, Down)
  | let_go
  | put_back
  | turn(i8)
  | slide(i8, i8)
  | leap_down
  | set_scheme(Scheme)
  | trade(u8)
  | send_to_color
  | undo
  | redo

fn make(edit work: Work, gesture: Gesture) {
  match gesture {
    :hold(n) => work.take_hold(:template(n % 13), work.layout.placements[n % 13].center())
    :hold_knob => work.take_hold(:knob, knob_of(work.layout, work.selected))
    :drag(x, y) => work.drag_to(vector(F64(x), F64(y)))
    :let_go => work.let_go()
    :put_back => work.put_back()
    :turn(angle) => work.turn_by(angle)
    :slide(x, y) => work.slide_by(vector(F64(x), F64(y)))
    :leap_down => work.leap(vector(0.0, 1.0))
    :set_scheme(scheme) => work.set_scheme(scheme)
    :trade(n) => work.trade_with(n % 13)
    :send_to_color => work.send_to_color()
    :undo => work.undo()
    :redo => work.redo()
  }
}

test "whatever the hands do, undoing it all restores the start" (gestures: List<Gesture>) {
  start = Layout(:chapel)
  var work = Work(start)
  for gesture in gestures[..min(gestures.size, 20)] { make(edit work, gesture) }

  work.let_go()
  end = work.layout
  var steps = 0
  while work.can_undo() {
    work.undo()
    steps += 1
  }

  expect work.layout == start
  for _ in 0..steps { work.redo() }
  expect work.layout == end
}

// Small steps that often come back, with any other gesture among them.
type Fidget = left | right | counterclockwise | clockwise | other(Gesture)

test "whatever the hands do, every Undo and every Redo changes something" (fidgets: List<Fidget>) {
  var work = Work(Layout(:chapel))
  for fidget in fidgets[..min(fidgets.size, 30)] {
    make(edit work, match fidget {
      :left => :slide(-1, 0)
      :right => :slide(1, 0)
      :counterclockwise => :turn(-5)
      :clockwise => :turn(5)
      :other(gesture) => gesture
    })
  }

  while work.can_undo() {
    before = copy work.layout
    work.undo()
    expect work.layout != before
  }

  while work.can_redo() {
    before = copy work.layout
    work.redo()
    expect work.layout != before
  }
}

test "a run is one step if it ends elsewhere, and none if it ends where it began" (
  is_turning: Bool,
  forwards: List<Bool>,
) {
  // There's a step before the run, and one that Redo could have brought back.
  var work = Work(Layout(:abbey))
  work.select(0)
  for _ in 0..2 { work.turn_by(180) }
  work.undo()
  (start, steps) =
    (work.placement(), forwards[..min(forwards.size, 40)].map(it => if it { 1 } else { -1 }))
  for step in steps {
    if is_turning { work.turn_by(step) } else { work.slide_by(vector(F64(step), 0.0)) }
  }

  expect work.can_redo() == steps.is_empty()
  if steps.sum() != 0 { work.undo() }
  expect work.placement() == start
  work.undo()
  expect work.placement() == heart and not work.can_undo()
}

test "a run all the way round leaves nothing to undo" {
  var work = Work(Layout(:abbey))
  work.select(0)
  for _ in 0..72 { work.turn_by(5) }
  expect work.placement() == heart and not work.can_undo()
}

test "when Undo is full, even a run that comes back costs it the oldest step" {
  var work = Work(Layout(:abbey)), steps = 0
  work.select(0)
  for _ in 0..200 { work.turn_by(180) }
  for angle in [5, -5] { work.turn_by(angle) }
  expect not work.can_redo()
  while work.can_undo() {
    work.undo()
    steps += 1
  }

  expect steps == 199 and work.placement() == Placement { ..heart, turn: 90 }
}
