// A hint is a chalk outline on the glass, which the player may follow or ignore.
import widgets/toasts
import ./hint
import ./placement { Placement }
import ./workshop

var mark: Placement? = none

// A mark is for one pane and one batch of glass.
task rub_out {
  restart on workshop.work.selected, workshop.layout.design, workshop.batch

  @mark = none
}

// It's hidden once the template is on it.
pub live shown = if @mark == workshop.work.placement() { none } else { @mark }

// For as long as the chalk shows, the template could go there, and its pane would pass.
tested claim if @shown is some(place) {
  workshop.layout.fits(workshop.work.selected, place)
    and workshop.stock is some(stock)
    and hint.marks_at(workshop.work.pane(), place, stock.sheets).passes()
}

// The first call draws the mark, and the next moves the template there.
pub fn draw_or_follow() {
  stock = workshop.stock else return
  if @shown is some(place) {
    @mark = none
    return workshop.change(it => it.move_to(place))
  }

  @mark = hint.good_place(workshop.layout, workshop.work.selected, stock.sheets)
  if @mark is none {
    toasts.show(
      "The hint found no place for this pane, though there may be one. It may help to move other templates."
    )
  } else if @shown is none {
    toasts.show("This template is already where the hint would put it.")
  }
}
