// The work on one window, with its glass and its marks. They're kept together, so that nothing the
// page does can put them out of step.
import ./furnace { Batch }
import ./saved { Job, Saved }
import ./stock { Stock }
import ./survey { Survey }
import ./work { Work }

// The stock and the survey are none while the sheets are being poured.
pub type Sitting {
  pub readonly batch: Batch,
  pub readonly work: Work,
  pub readonly stock: Stock? = none,
  pub readonly survey: Survey? = none,
}
  // The marks are for the templates that are on the bench, even in the middle of a drag, and for
  // the sheets that are drawn, which are this window's own.
  claim (@survey is none) == (@stock is none)
  claim if @survey is some(survey) and @stock is some(stock) {
    survey.layout == @work.layout and survey.sheets == stock.sheets and stock.batch == @batch
  }

pub fn Sitting.new(job: Job) -> Sitting {
  claim result.batch == job.batch and result.work.layout == job.layout()

  Sitting { batch: job.batch, work: Work(job.layout()) }
}

// This is what's saved, so a drag counts only once it's let go.
pub fn Sitting.job(self) -> Job {
  claim result.batch == @batch and result.layout() == @work.settled()
  claim @work.is_held() or result.layout() == @work.layout

  settled = @work.settled()
  Job {
    design: settled.design,
    batch: @batch,
    placements: settled.placements,
    scheme: settled.scheme,
  }
}

// Glass of another batch is no use, and is left aside.
pub fn Sitting.supply(edit self, take stock: Stock) {
  claim @batch == old @batch and identical(@work, old @work)
  claim if stock.batch == @batch { @survey is not none }

  if stock.batch != @batch { return }
  @survey = Survey(@work.layout, stock.sheets)
  @stock = stock
}

// The sheets that are in stock are kept if the job is for the same batch.
pub fn Sitting.take_up(edit self, job: Job) {
  claim @batch == job.batch and @work.layout == job.layout()

  stock = copy @stock
  self = Sitting(job)
  if stock is some(poured) { @supply(poured) }
}

// Another tab has saved. If that was this window, Undo starts afresh, or it would erase that work.
pub fn Sitting.catch_up(edit self, saved: Saved) {
  spec stored = saved.job((old self).work.layout.design)
  spec is_news = stored.batch != old @batch or stored.layout() != old @work.settled()
  claim if is_news { @batch == stored.batch and @work.layout == stored.layout() }

  // Anything else leaves the player's drag, selection and Undo alone.
  claim is_news or identical(self, old self)

  newest = saved.job(@work.layout.design)
  if newest.batch != @batch or newest.layout() != @work.settled() { @take_up(newest) }
}

pub fn Sitting.change(edit self, make_change: fn(edit Work)) {
  make_change(edit @work)
  if edit @survey is some(survey) { survey.follow(@work.layout) }
}
