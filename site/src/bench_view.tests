import json
import random
import test_tabs { BrowserTab, css, wait }
import ./fitting { nearest_room }
import ./layout { Layout }
import ./placement { Placement }
import ./player {
  carry, current, drag, lies_at, numbers, on_bench, open_large_workshop, open_on_touch_screen,
  open_workshop, point_on_bench, saved_places, saved_work, storage_key,
}
import ./samples { finished, finished_job, heart }
import ./saved { Job, Saved }

with test_tabs

// Inner petal A2 starts here, and the top of the honey sheet is clear.
const petal = Placement { x: 947, y: 172, turn: 270 }
const on_honey = Placement { x: 520, y: 200, turn: 270 }

test "a pane follows its template to another sheet, while it's still being dragged" {
  tab = open_large_workshop()
  expect lies_at(tab, 2, petal) and not lies_at(tab, 2, on_honey)
  carry(tab, petal.center(), on_honey.center())
  expect lies_at(tab, 2, on_honey)
  tab.pointer_up()
  point_on_bench(tab, vector(200.0, 400.0))
  expect lies_at(tab, 2, on_honey) and not lies_at(tab, 2, petal)
}

test "the knob and the wheel both turn a template" {
  tab = open_large_workshop()
  drag(tab, petal.center(), on_honey.center())
  drag(tab, vector(520.0, 74.0), vector(620.0, 300.0))
  expect lies_at(tab, 2, Placement { ..on_honey, turn: 45 })

  // A test's wheel is always over the bench's middle, so this one is turned during a drag.
  carry(tab, on_honey.center(), vector(690.0, 590.0))
  tab.scroll_by(css("#bench"), 0.0, 500.0)
  point_on_bench(tab, on_honey.center())
  tab.pointer_up()
  expect lies_at(tab, 2, Placement { ..on_honey, turn: 65 })
}

// Here A1's knob is at the bench's middle, under the test's wheel.
const under_wheel = Placement { x: 590, y: 490, turn: 45 }

fn open_with_knob_under_wheel() -> BrowserTab {
  var job = Job(:abbey, 1)
  job.placements[0] = Placement { x: 200, y: 200, turn: 270 }
  job.placements[1] = under_wheel
  tab = open_workshop()
  tab.store(:unsent, storage_key, json.encode(Saved { jobs: [job] }))
  tab
}

test "the wheel goes on turning a template that has turned out from under the pointer" {
  tab = open_with_knob_under_wheel()
  for _ in 0..2 { tab.scroll_by(css("#bench"), 0.0, 500.0) }
  expect saved_places(tab, :abbey)[1].turn == 85
}

test "after N, the wheel doesn't turn a template that's far from the pointer" {
  tab = open_with_knob_under_wheel()
  tab.scroll_by(css("#bench"), 0.0, 500.0)
  tab.press("n")
  tab.scroll_by(css("#bench"), 0.0, 500.0)
  expect saved_places(tab, :abbey)[2] == petal
}

test "once anything else has chosen or moved a template, the wheel turns only what's under it" {
  set_time_limit(2m)
  tab = open_with_knob_under_wheel()
  tab.scroll_by(css("#bench"), 0.0, 500.0)
  match each("p", "shift+left", "f", "Chapel", "another tab") {
    "Chapel" => tab.press_in("Abbey", "left")
    "another tab" => tab.store(:unsent, storage_key, json.encode(Saved {}))
    key => tab.press(key)
  }

  before = saved_work(tab)
  tab.scroll_by(css("#bench"), 0.0, 500.0)
  expect saved_work(tab) == before
}

test "a template can't be dropped on another, or off the bench" {
  tab = open_large_workshop()
  other = Layout(:abbey).placements[10]
  drag(tab, petal.center(), other.center())
  expect lies_at(tab, 2, petal) and lies_at(tab, 10, other)
  drag(tab, petal.center(), vector(1500.0, 172.0))
  expect lies_at(tab, 2, petal)
}

test "a template that's being carried is let go when the browser's window loses the focus" {
  tab = open_large_workshop()
  dropped = Placement { x: 200, y: 200, turn: 270 }
  carry(tab, heart.center(), dropped.center())

  // Hiding a tab takes the focus from it.
  tab.hide()
  tab.show()
  expect saved_places(tab, :abbey)[0] == dropped and tab.is_enabled("Undo")
  point_on_bench(tab, vector(300.0, 400.0))
  tab.pointer_up()
  expect saved_places(tab, :abbey)[0] == dropped and lies_at(tab, 0, dropped)
}

test "a second finger is ignored, and an interrupted touch puts the template back" {
  tab = open_on_touch_screen(2560, 1600)
  (from, to) = (on_bench(tab, petal.center()), on_bench(tab, on_honey.center()))
  on_heart = on_bench(tab, heart.center())
  tab.finger_down(css("#bench"), from.x, from.y)
  tab.finger_down(css("#bench"), on_heart.x, on_heart.y, finger: 2)
  tab.finger_move(css("#bench"), on_heart.x, on_heart.y + 100.0, finger: 2)
  tab.finger_up(finger: 2)
  tab.finger_move(css("#bench"), to.x, to.y)
  expect lies_at(tab, 2, on_honey) and lies_at(tab, 0, heart)
  tab.cancel_touch()
  expect lies_at(tab, 2, petal)
}

// A hand on the bench, which is a finger or the mouse. Its points are in the screen's pixels.
data Hand { tab: BrowserTab, is_finger: Bool }

fn Hand.press(self, at: Vector) {
  if @is_finger { return @tab.finger_down(css("#bench"), at.x, at.y) }
  @move(at)
  @tab.pointer_down()
}

fn Hand.move(self, to: Vector) {
  if @is_finger { return @tab.finger_move(css("#bench"), to.x, to.y) }
  @tab.point_at(css("#bench"), to.x, to.y)
}

fn Hand.lift(self) {
  if @is_finger { @tab.finger_up() } else { @tab.pointer_up() }
}

// A finger is on a phone, and the mouse on a laptop.
fn in_finished_cathedral(is_finger: Bool) -> Hand {
  tab = if is_finger { open_on_touch_screen(390, 844) } else { open_workshop() }
  if not is_finger { tab.resize(1440, 900) }
  tab.store(:unsent, storage_key, finished)
  tab.reload()
  wait(1s)
  Hand { tab, is_finger }
}

const a7 = vector(1156.0, 264.0)

test "a click or a tap that slips only selects A7" {
  set_time_limit(2m)
  (is_finger, slip) = each((false, vector(1.0, 1.0)), (true, vector(6.0, 0.0)))
  hand = in_finished_cathedral(is_finger)
  tab = hand.tab
  hand.press(on_bench(tab, a7))
  hand.move(on_bench(tab, a7) + slip)
  hand.lift()
  expect current(tab) == "A7" and numbers(tab, ".totals dd")[..2] == [37, 37]
  expect saved_work(tab).job(:cathedral) == finished_job(:cathedral) and tab.is_disabled("Undo")
}

test "a drag that has begun can come back for a tiny move" {
  set_time_limit(2m)
  hand = in_finished_cathedral(false)
  tab = hand.tab
  hand.press(on_bench(tab, a7))
  for step in [vector(20.0, 0.0), vector(1.0, 1.0)] { hand.move(on_bench(tab, a7) + step) }
  hand.lift()
  expect saved_places(tab, :cathedral)[7].center() == vector(1158.0, 266.0)
  expect numbers(tab, ".totals dd")[..2] == [36, 37]
  tab.click("Undo")
  expect numbers(tab, ".totals dd")[..2] == [37, 37]
}

// The spot nearest to this point of the bench that's on a whole pixel of the screen.
fn whole_pixel_near(tab: BrowserTab, point: Vector) -> Vector {
  box = tab.bounding_box(css("#bench"))
  corner = vector(box.x, box.y)
  (corner + on_bench(tab, point)).map(F64.round) - corner
}

test "however a press wanders, it moves nothing within its leeway, and is a drag just past it" {
  set_time_limit(5m)
  (is_finger, width, height) =
    each((false, 1440, 900), (false, 390, 844), (true, 390, 844), (true, 1024, 1366))
  tab = if is_finger { open_on_touch_screen(width, height) } else { open_workshop() }
  tab.resize(width, height)
  tab.store(:unsent, storage_key, json.encode(Saved {}))
  hand = Hand { tab, is_finger }
  (leeway, slanting) = if is_finger { (10.0, vector(8.0, 7.0)) } else { (4.0, vector(3.0, 3.0)) }
  mm_per_pixel = 1380.0 / tab.bounding_box(css("#bench")).width
  var rng = random.new(1)

  // The heart has room all round. These are its label, its paper and its knob.
  for spot in [heart.center(), vector(403.0, 304.0), vector(354.0, 230.0)] {
    start = whole_pixel_near(tab, spot)
    for last in [vector(leeway, 0.0), vector(0.0, -leeway), vector(-0.7, 0.7) * leeway] {
      hand.press(start)
      hand.move(start + plane.heading(rng.float() * 6.3) * (rng.float() * leeway))
      hand.move(start + last)
      hand.lift()
      expect current(tab) == "H" and tab.is_disabled("Undo")
      expect saved_work(tab) == Saved {}
    }

    for step in [vector(-leeway - 1.0, 0.0), slanting] {
      hand.press(start)
      hand.move(start + step)
      hand.lift()
      moved = saved_places(tab, :abbey)[0]
      if spot.y == 230.0 {
        expect moved.center() == heart.center() and (moved.turn > 270) == (step.x > 0.0)
        expect moved.turn != 270
      } else {
        expect moved == heart.moved_to(heart.center() + step * mm_per_pixel)
      }

      tab.store(:unsent, storage_key, json.encode(Saved {}))
      tab.press("p")
    }
  }
}

test "the keys and the wheel work at once on a held template, and a slip afterward adds nothing" {
  set_time_limit(2m)
  hand = Hand { tab: open_with_knob_under_wheel(), is_finger: false }
  knob = on_bench(hand.tab, vector(690.0, 590.0))
  hand.press(knob)
  layout = saved_work(hand.tab).job(:abbey).layout()
  (way, x, turn) = each(("wheel", 590, 65), ("e", 590, 50), ("left", 586, 45))
  if way == "wheel" { hand.tab.scroll_by(css("#bench"), 0.0, 500.0) } else { hand.tab.press(way) }
  hand.move(knob + vector(2.0, -2.0))
  hand.lift()

  // A turn here has to give way to the sheet's edge.
  expect saved_places(hand.tab, :abbey)[1] == nearest_room(layout, 1, Placement { x, y: 490, turn })
}
