// The work in hand: which window it is, the glass for it, and where its templates lie.
import ./layout { Layout }
import ./stock { Stock }

pub var seed: u32 = 1
pub var layout = Layout(:abbey)

// This is none while the sheets are being poured.
pub var stock: Stock? = none

task pour_sheets {
  restart on @seed

  @stock = none
  @stock = await stock.pour(@seed)
}
