// The work in hand: which window it is, the glass for it, and where its templates lie.
import ./layout { Layout }
import ./marks { Marks }
import ./reading { Reading }
import ./stock { Stock }
import ./work { Work }

pub var seed: u32 = 1
pub var work = Work(Layout(:abbey))
pub live layout = @work.layout

// This is none while the sheets are being poured.
pub var stock: Stock? = none

// These have an item for each pane, or none at all until there's glass to measure.
pub live readings = if @stock is some(poured) { read_panes(@layout, poured) } else { [] }
pub live all_marks = judge_panes(@layout, @readings)
pub live summary = marks.summarize(@all_marks)

fn read_panes(laid: Layout, poured: Stock) -> List<Reading> {
  List.filled_by(laid.placements.size, i => {
    placement = laid.placements[i]
    reading.read(laid.design.panes()[i], placement, poured.glass(placement.sheet()))
  })
}

fn judge_panes(laid: Layout, found: [Reading]) -> List<Marks> {
  List.filled_by(found.size, i => marks.judge(laid.design.panes()[i].ring, found[i]))
}

task pour_sheets {
  restart on @seed

  @stock = none
  @stock = await stock.pour(@seed)
}

pub fn change(make_change: fn(edit Work)) { make_change(edit @work) }
