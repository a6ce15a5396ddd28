// Everything that a button or a key can ask for at the bench.
import widgets/shortcuts { Command, Keys }
import ./chalk
import ./plane { vector }
import ./trade
import ./workshop { change }

pub table Order | label: Str                  | keys: Keys {
  turn_left     | "Turn counterclockwise"     | "q"
  turn_right    | "Turn clockwise"            | "e"
  tilt_left     | "Turn 1° counterclockwise"  | "shift+q"
  tilt_right    | "Turn 1° clockwise"         | "shift+e"
  swap_ends     | "Swap ends"                 | "f"
  slide_left    | "Slide left"                | "left"
  slide_right   | "Slide right"               | "right"
  slide_up      | "Slide up"                  | "up"
  slide_down    | "Slide down"                | "down"
  nudge_left    | "Slide 1 mm left"           | "a"
  nudge_right   | "Slide 1 mm right"          | "d"
  nudge_up      | "Slide 1 mm up"             | "w"
  nudge_down    | "Slide 1 mm down"           | "s"
  leap_left     | "Leap left"                 | "shift+left"
  leap_right    | "Leap right"                | "shift+right"
  leap_up       | "Leap up"                   | "shift+up"
  leap_down     | "Leap down"                 | "shift+down"
  previous      | "Previous pane"             | "p"
  next          | "Next pane"                 | "n"
  next_to_fix   | "Next to fix"               | "x"
  send_to_color | "Move to its color"         | "m"
  trade         | "Trade"                     | "t"
  confirm       | "Trade with the pane shown" | "enter"
  hint          | "Hint"                      | "h"
  put_back      | "Cancel a drag or a trade"  | "escape"
  undo          | "Undo"                      | "mod+z"
  redo          | "Redo"                      | "mod+shift+z"
}

pub const all = Order.all.map(order => Command { id: order, label: order.label, keys: order.keys })

// Unless a trade takes it, Enter is left to whichever button has the focus.
pub fn listened_for() -> List<Command<Order>> {
  all.filter(command => command.id != :confirm or trade.takes_enter())
}

const turn_step = 5
const slide_step = 4.0

pub fn can_run(order: Order) -> Bool {
  workshop.stock is not none and match order {
    :next_to_fix => workshop.next_to_fix is not none
    :send_to_color => workshop.work.can_send_to_color()
    :undo => workshop.work.can_undo()
    :redo => workshop.work.can_redo()
    else => true
  }
}

pub fn run(order: Order) {
  if not can_run(order) { return }
  if workshop.work.partner is some(partner) {
    match order {
      :previous | :slide_left | :slide_up => return change(it => it.offer_along(-1))
      :next | :slide_right | :slide_down => return change(it => it.offer_along(1))
      :trade | :confirm => return trade.finish_with(partner)
      else => change(it => it.cancel_trade())
    }
  }

  match order {
    :turn_left => change(it => it.turn_by(-turn_step))
    :turn_right => change(it => it.turn_by(turn_step))
    :tilt_left => change(it => it.turn_by(-1))
    :tilt_right => change(it => it.turn_by(1))
    :swap_ends => change(it => it.turn_by(180))
    :slide_left => change(it => it.slide_by(vector(-slide_step, 0.0)))
    :slide_right => change(it => it.slide_by(vector(slide_step, 0.0)))
    :slide_up => change(it => it.slide_by(vector(0.0, -slide_step)))
    :slide_down => change(it => it.slide_by(vector(0.0, slide_step)))
    :nudge_left => change(it => it.slide_by(vector(-1.0, 0.0)))
    :nudge_right => change(it => it.slide_by(vector(1.0, 0.0)))
    :nudge_up => change(it => it.slide_by(vector(0.0, -1.0)))
    :nudge_down => change(it => it.slide_by(vector(0.0, 1.0)))
    :leap_left => change(it => it.leap(vector(-1.0, 0.0)))
    :leap_right => change(it => it.leap(vector(1.0, 0.0)))
    :leap_up => change(it => it.leap(vector(0.0, -1.0)))
    :leap_down => change(it => it.leap(vector(0.0, 1.0)))
    :previous => change(it => it.select_along(-1))
    :next => change(it => it.select_along(1))
    :next_to_fix => if workshop.next_to_fix is some(index) { change(it => it.select(index)) }
    :send_to_color => change(it => it.send_to_color())
    :trade => trade.begin()
    :confirm => {}
    :hint => chalk.draw_or_follow()
    :put_back => change(it => it.put_back())
    :undo => change(it => it.undo())
    :redo => change(it => it.redo())
  }
}
