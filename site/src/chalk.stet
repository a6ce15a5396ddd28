// A hint is a chalk outline on the glass, which the player may follow or ignore.
import widgets/toasts
import ./hint
import ./placement { Placement }
import ./work { Work }
import ./workshop

var mark: Placement? = none

// A mark is for one pane and one batch of glass.
task rub_out {
  restart on workshop.work.selected, workshop.layout.design, workshop.batch

  @mark = none
}

// Chalk that a change of scheme has made wrong doesn't come back with Undo.
task rub_out_wrong_color {
  restart on workshop.layout.scheme

  if @mark is some(place) and not has_its_color(workshop.work, place) { @mark = none }
}

// It's hidden while the template is on it, or another is in the way.
pub live shown = if @mark is some(place) and could_move_to(workshop.work, place) {
  place
} else {
  none
}

fn could_move_to(work: Work, place: Placement) -> Bool {
  place != work.placement()
    and work.layout.fits(work.selected, place)
    and has_its_color(work, place)
}

fn has_its_color(work: Work, place: Placement) -> Bool {
  work.layout.scheme.allows(work.pane(), place.sheet())
}

// For as long as the chalk shows, the template could go there, and its pane would pass.
tested claim if @shown is some(place) {
  workshop.layout.fits(workshop.work.selected, place)
    and workshop.stock is some(stock)
    and hint.suits(workshop.layout, workshop.work.selected, place, stock.sheets)
}

// The first call draws the mark, and the next moves the template there.
pub fn draw_or_follow() {
  stock = workshop.stock else return
  if @shown is some(place) {
    @mark = none
    return workshop.change(it => it.move_to(place))
  }

  @mark = hint.good_place(workshop.layout, workshop.work.selected, stock.sheets)
  if @mark is none {
    toasts.show(
      "The hint found no place for this pane, though there may be one. It may help to move other templates."
    )
  } else if @shown is none {
    @mark = none
    toasts.show("This template is already where the hint would put it.")
  }
}
