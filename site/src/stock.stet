// The four sheets that one batch gives, both to measure and to draw.
import browser
import worker
import ./bench { Sheet }
import ./furnace { Batch }
import ./glass { Glass }
import ./pen { Pen }

pub type Stock {
  pub readonly batch: Batch,
  pub readonly sheets: List<Frozen<Glass>>,
  pub readonly pictures: List<HTMLCanvasElement>,
}

// Pouring takes a moment, so it's done on another core if the browser can start one.
pub fn pour(batch: Batch) -> Stock {
  var sheets = List<Frozen<Glass>>()
  for sheet in Sheet.all {
    poured = await worker.run(() => furnace.pour(batch, sheet)) else furnace.pour(batch, sheet)
    sheets.push(Frozen.of(poured))
  }

  pictures = sheets.map(_ => pen.scratch(glass.columns, glass.rows).canvas)
  stock = Stock { batch, sheets, pictures }
  for sheet in Sheet.all { stock.fill_picture(sheet) }

  stock
}

pub fn Stock.fill_picture(self, sheet: Sheet) {
  pixels = ImageData(Uint8ClampedArray(@sheets[Int(sheet)].pixels), glass.columns)
  pen.pen_of(@pictures[Int(sheet)]).put_image_data(pixels, 0, 0)
}

// Paints a sheet with its top left corner at the origin, for a pen that measures in millimeters.
pub fn Stock.paint(self, on: Pen, sheet: Sheet) {
  on.draw_image(@pictures[Int(sheet)], 0, 0, bench.sheet_width, bench.sheet_height)
}
