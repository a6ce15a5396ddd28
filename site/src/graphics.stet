// When the browser's graphics restart, it wipes every canvas, and gives them back in any order.
import browser
import ./bench { Sheet }
import ./workshop

// Whatever paints a canvas has to do that again when this changes.
pub var restorations = 0

task watch_the_page {
  document.on_contextrestored(_ => @restorations += 1, capture: true)
}

// The sheets' pictures aren't on the page, so the document doesn't hear of them.
task watch_the_stock {
  run while workshop.stock is not none
  restart on workshop.batch

  stock = workshop.stock else return
  for sheet in Sheet.all {
    stock.pictures[Int(sheet)].on_contextrestored(_ => {
      stock.fill_picture(sheet)
      @restorations += 1
    })
  }
}
