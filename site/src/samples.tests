// Layouts for tests, which are less tidy than the rows that a window starts with.
import json
import random
import ./bench { Sheet }
import ./furnace { Batch }
import ./glass { Glass }
import ./layout { Layout }
import ./placement { Placement }
import ./rose { Design }
import ./saved { Job, Saved }

// Three finished windows, as the first release saved them. Only a batch's number is saved, so a
// change to the glass, the shapes or the marks could spoil them. Don't write this file again.
pub const finished: Str = embed "golden/finished.json"

pub fn finished_job(design: Design) -> Job { json.decode<Saved>(finished).job(design) }

// In every window, the heart starts here, alone on its sheet.
pub const heart = Placement { x: 354, y: 304, turn: 270 }

// Where the abbey's templates start.
pub const rows = Layout(:abbey).placements

pub fn moved(take placements: List<Placement>, index: Size, to: Placement) -> List<Placement> {
  placements[index] = to
  placements
}

pub fn pour_all(batch: Batch) -> List<Frozen<Glass>> {
  Sheet.all.map(sheet => Frozen.of(furnace.pour(batch, sheet)))
}

// Moves every template to a random place on any sheet, at any turn.
pub fn scattered(design: Design, seed: u64) -> Layout {
  var layout = Layout(design), rng = random.new(seed)
  for index in 0..layout.placements.size { move_aside(edit layout, index, edit rng) }

  layout
}

pub fn move_aside(edit layout: Layout, index: Size, edit rng: random.Rng) {
  loop {
    (x, y) = (rng.below(bench.width), rng.below(bench.height))
    if layout.place(index, Placement { x, y, turn: rng.below(360) }) { return }
  }
}
