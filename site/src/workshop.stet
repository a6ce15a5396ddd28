// The work in hand: which window it is, the glass for it, and where its templates lie.
import ./layout { Layout }
import ./stock { Stock }
import ./work { Work }

pub var seed: u32 = 1
pub var work = Work(Layout(:abbey))
pub live layout = @work.layout

// This is none while the sheets are being poured.
pub var stock: Stock? = none

task pour_sheets {
  restart on @seed

  @stock = none
  @stock = await stock.pour(@seed)
}

pub fn change(make_change: fn(edit Work)) { make_change(edit @work) }
