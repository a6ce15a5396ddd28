// The work in hand: which window it is, the glass for it, and where its templates lie.
import ./furnace { Batch }
import ./layout { Layout }
import ./marks { Marks }
import ./reading { Reading }
import ./stock { Stock }
import ./work { Work }

pub var batch: Batch = 1
pub var work = Work(Layout(:abbey))
pub live layout = @work.layout

// This is none while the sheets are being poured.
pub var stock: Stock? = none

// These have an item for each pane, or none at all until there's glass to measure.
pub var readings: List<Reading> = []
pub live all_marks = judge_panes(@layout, @readings)
pub live summary = marks.summarize(@all_marks)

fn read_pane(index: Size, poured: Stock) -> Reading {
  placement = @layout.placements[index]
  reading.read(@layout.design.panes()[index], placement, poured.glass(placement.sheet()))
}

fn read_all_panes() {
  @readings = []
  poured = @stock else return
  @readings = List.filled_by(@layout.placements.size, index => read_pane(index, poured))
}

fn judge_panes(laid: Layout, found: [Reading]) -> List<Marks> {
  List.filled_by(found.size, i => marks.judge(laid.design.panes()[i].ring, found[i]))
}

task pour_sheets {
  restart on @batch

  @stock = none
  @readings = []
  @stock = await stock.pour(@batch)
  read_all_panes()
}

// Only the panes whose templates moved are measured again, which keeps a drag smooth.
pub fn change(make_change: fn(edit Work)) {
  before = @layout.placements
  make_change(edit @work)
  poured = @stock else return
  for index, placement in before {
    if placement != @layout.placements[index] { @readings[index] = read_pane(index, poured) }
  }
}
