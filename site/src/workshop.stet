// The work in hand: which window it is, the glass for it, and where its templates lie.
import storage
import ./furnace { Batch, batch_count }
import ./layout { Layout }
import ./marks { Marks }
import ./reading { Reading }
import ./rose { Design }
import ./saved { Job, Saved }
import ./stock { Stock }
import ./work { Work }

live store = storage.slot("choosing-the-glass", Saved {}, on.outside_change: catch_up())
live last_job = @store.value.job(@store.value.design)

pub var batch: Batch = @last_job.batch
pub var work = Work(@last_job.layout())
pub live layout = @work.layout
live job = Job { design: @layout.design, batch: @batch, placements: @layout.placements }

// This is none while the sheets are being poured.
pub var stock: Stock? = none

// These have an item for each pane, or none at all until there's glass to measure.
pub var readings: List<Reading> = []
pub live all_marks = judge_panes(@layout, @readings)
pub live summary = marks.summarize(@all_marks)

task pour_sheets {
  restart on @batch

  @stock = await stock.pour(@batch)
  read_all_panes()
}

// Only the panes whose templates moved are measured again, which keeps a drag smooth.
pub fn change(make_change: fn(edit Work)) {
  before = @layout.placements
  make_change(edit @work)
  if not @work.is_held() and @job != @store.value.job(@layout.design) { save() }
  poured = @stock else return
  for index, placement in before {
    if placement != @layout.placements[index] { @readings[index] = read_pane(index, poured) }
  }
}

pub fn choose_design(design: Design) {
  if design == @layout.design { return }
  take_up(@store.value.job(design))
  save()
}

pub fn order_new_glass() {
  take_up(Job(@layout.design, @batch % batch_count + 1))
  save()
}

// Another tab has saved. If that was this window, Undo starts afresh, or it would erase that work.
fn catch_up() {
  newest = @store.value.job(@layout.design)
  if newest != @job { take_up(newest) }
}

fn take_up(next: Job) {
  if next.batch != @batch { @stock = none }
  @batch = next.batch
  @work = Work(next.layout())
  read_all_panes()
}

fn save() {
  latest = @job
  @store.change(it => it.keep(latest))
}

fn read_pane(index: Size, poured: Stock) -> Reading {
  placement = @layout.placements[index]
  reading.read(@layout.design.panes()[index], placement, poured.glass(placement.sheet()))
}

fn read_all_panes() {
  @readings = []
  poured = @stock else return
  @readings = List.filled_by(@layout.placements.size, index => read_pane(index, poured))
}

fn judge_panes(laid: Layout, found: [Reading]) -> List<Marks> {
  List.filled_by(found.size, i => marks.judge(laid.design.panes()[i].ring, found[i]))
}
