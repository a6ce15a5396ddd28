// Layouts for tests, which are less tidy than the rows that a window starts with.
import random
import ./bench
import ./layout { Layout }
import ./placement { Placement }
import ./rose { Design }

// Moves every template to a random place on any sheet, at any turn.
pub fn scattered(design: Design, seed: u64) -> Layout {
  var layout = Layout(design), rng = random.new(seed)
  for index in 0..layout.placements.size {
    loop {
      (x, y) = (rng.below(bench.width), rng.below(bench.height))
      if layout.place(index, Placement { x, y, turn: rng.below(360) }) { break }
    }
  }

  layout
}
