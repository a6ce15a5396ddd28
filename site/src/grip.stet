// A hand on a template, and where it would have that template go.
import ./layout { Layout }
import ./placement { Placement }
import ./plane { Vector, angle_of, degrees }
import ./target { Target }

// Each keeps how the template lay relative to the pointer, so that it doesn't jump when it's held.
type Hold = sliding(offset: Vector) | turning(offset: Int)

pub type Grip {
  hold: Hold,
  // Where the hand is, which may be somewhere that the template can't follow.
  pub readonly wanted: Placement,
  pub readonly before: Layout,
}

pub fn Grip.new(layout: Layout, index: Size, target: Target, point: Vector) -> Grip {
  from = layout.placements[index]
  hold: Hold = match target {
    :knob => :turning(from.turn - bearing(from, point))
    :template(_) => :sliding(from.center() - point)
  }

  Grip { hold, wanted: from, before: layout }
}

pub fn Grip.is_carrying(self) -> Bool { @hold is :sliding(_) }

pub fn Grip.drag_to(edit self, point: Vector) {
  @wanted = match @hold {
    :sliding(offset) => @wanted.moved_to(point + offset)
    :turning(offset) => {
      Placement { ..@wanted, turn: (bearing(@wanted, point) + offset).floor_mod(360) }
    }
  }
}

pub fn Grip.turn_by(edit self, angle: Int) { @wanted = @wanted.turned_by(angle) }

fn bearing(from: Placement, point: Vector) -> Int {
  degrees(angle_of(point - from.center())).round().to_int_clamped(-180, 180)
}
