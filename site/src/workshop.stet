// The work in hand: which window it is, the glass for it, and where its templates lie.
import json
import router
import storage
import ./furnace { batch_count }
import ./marks
import ./rose { Design }
import ./saved { Job, Saved }
import ./sitting { Sitting }
import ./stock
import ./work { Work, after_undo }

const slot_name = "choosing-the-glass"

// The first release saved in :local, where a crash can undo a minute of saves. What it left there
// is the starting point until something is saved in :unsent, which outlasts a crash.
var earlier = json.try_decode<Saved>(Storage.get(:local, slot_name) else "") else Saved {}
live store = storage.slot(slot_name, @earlier, area: :unsent, on.outside_change: catch_up())
var sitting = Sitting(@store.value.job(@store.value.design))

pub live batch = @sitting.batch
pub live work = @sitting.work
pub live layout = @work.layout

// These are none while the sheets are being poured.
pub live stock = @sitting.stock
pub live survey = @sitting.survey
pub live summary = @survey?.summary()
pub live selected_reading = @survey.map(it => it.readings[@work.selected])
pub live advice = @survey?.advice(@work.selected)

// This has an item for each pane, or none at all until there's glass to measure.
pub live grades = @survey?.grades() else []
pub live failing = marks.failing(@grades)
pub live next_to_fix = marks.next_to_fix(@grades, @work.selected)

// Whenever Undo is enabled, it has something to change back.
tested claim if @work.can_undo() { after_undo(@work).layout != @layout }

task pour_sheets {
  run while @stock is none
  restart on @batch

  poured = await stock.pour(@batch)
  @sitting.supply(poured)
}

task guard_unsaved_work {
  run while @store.has_failed

  await router.ask_before_leaving("Your latest moves couldn't be saved. Leave without them?")
}

pub fn change(make_change: fn(edit Work)) {
  before = @sitting.job()
  @sitting.change(make_change)
  if @sitting.job() != before { save() }
}

pub fn choose_design(design: Design) {
  if design == @layout.design { return }
  @store.change(it => it.design = design)
  @sitting.take_up(@store.value.job(design))
}

pub fn order_new_glass() {
  @sitting.take_up(Job(@layout.design, @batch % batch_count + 1, scheme: @layout.scheme))
  save()
}

fn catch_up() { @sitting.catch_up(@store.value) }

fn save() {
  latest = @sitting.job()
  @store.change(it => it.keep(latest))
}
