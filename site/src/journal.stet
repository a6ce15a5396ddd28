// Undo's bookkeeping, which decides what counts as a step.
import extra/undo { History }
import ./layout { Layout }
import ./placement { Placement }

const steps_kept = 200

pub type Change = small_turn | small_slide | other

// Small changes of one kind are undone all at once. `start` is where the templates lay before them.
data Run { change: Change, start: List<Placement> } where change != :other

pub type Journal { history: History<Layout>, run: Run? = none }
  // The latest step is never forgotten.
  claim @history.max_steps > 0

pub fn Journal.new() -> Journal {
  Journal { history: History<Layout>.new(max_steps: steps_kept) }
}

pub fn Journal.can_undo(self) -> Bool { @history.can_undo() }
pub fn Journal.can_redo(self) -> Bool { @history.can_redo() }

// A change is a step of its own, unless it changed nothing or goes on with a run. A run that comes
// back to where it began is no step at all.
pub fn Journal.note(edit self, change: Change, before: Layout, after: Layout) {
  if after == before { return }
  if @run is some(run) and run.change == change {
    if after.placements == run.start { @drop_run(after) }
  } else {
    @history.record(before)
    @run = if change == :other { none } else { Run { change, start: before.placements } }
  }
}

pub fn Journal.end_run(edit self) { @run = none }

// A History can drop a step only by undoing it, which offers it to Redo. So the step before it is
// undone too, and recording that one again empties Redo.
fn Journal.drop_run(edit self, take layout: Layout) {
  @history.undo(edit layout)
  if @history.undo(edit layout) { @history.record(layout) } else { @history.clear() }
  @end_run()
}

pub fn Journal.undo(edit self, edit layout: Layout) {
  @history.undo(edit layout)
  @end_run()
}

pub fn Journal.redo(edit self, edit layout: Layout) {
  @history.redo(edit layout)
  @end_run()
}
