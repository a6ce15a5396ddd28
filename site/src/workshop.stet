// The work in hand: which window it is, the glass for it, and where its templates lie.
import storage
import ./furnace { Batch, batch_count }
import ./layout { Layout }
import ./rose { Design }
import ./saved { Job, Saved }
import ./stock { Stock }
import ./survey { Survey }
import ./work { Work }

live store = storage.slot("choosing-the-glass", Saved {}, on.outside_change: catch_up())
live last_job = @store.value.job(@store.value.design)

pub var batch: Batch = @last_job.batch
pub var work = Work(@last_job.layout())
pub live layout = @work.layout
live job = Job { design: @layout.design, batch: @batch, placements: @layout.placements }

// These are none while the sheets are being poured.
pub var stock: Stock? = none
var survey: Survey? = none
pub live summary = @survey?.summary()
pub live selected_reading = @survey.map(it => it.readings[@work.selected])
pub live advice = @survey?.advice(@work.selected)

// This has an item for each pane, or none at all until there's glass to measure.
pub live all_marks = @survey?.all_marks() else []

// The marks are for the templates that are on the bench, even in the middle of a drag.
tested claim @survey?.layout == @stock.map(_ => @layout)

task pour_sheets {
  restart on @batch

  @stock = await stock.pour(@batch)
  read_all_panes()
}

pub fn change(make_change: fn(edit Work)) {
  make_change(edit @work)
  if not @work.is_held() and @job != @store.value.job(@layout.design) { save() }
  if edit @survey is some(survey) { survey.follow(@layout) }
}

pub fn choose_design(design: Design) {
  if design == @layout.design { return }
  take_up(@store.value.job(design))
  save()
}

pub fn order_new_glass() {
  take_up(Job(@layout.design, @batch % batch_count + 1))
  save()
}

// Another tab has saved. If that was this window, Undo starts afresh, or it would erase that work.
fn catch_up() {
  newest = @store.value.job(@layout.design)
  if newest != @job { take_up(newest) }
}

fn take_up(next: Job) {
  if next.batch != @batch { @stock = none }
  @batch = next.batch
  @work = Work(next.layout())
  read_all_panes()
}

fn save() {
  latest = @job
  @store.change(it => it.keep(latest))
}

fn read_all_panes() {
  @survey = @stock.map(poured => Survey(@layout, poured.sheets))
}
