// A hint is a chalk outline on the glass, which the player may follow or ignore.
import widgets/toasts
import ./bench { Sheet }
import ./furnace { Batch }
import ./hint
import ./placement { Placement }
import ./planner { Planner }
import ./rose { Design }
import ./scheme { Scheme }
import ./work { Work }
import ./workshop

var mark: Placement? = none

// A mark is for one pane and one batch of glass.
task rub_out {
  restart on workshop.work.selected, workshop.layout.design, workshop.batch

  @mark = none
}

// Chalk that a change of scheme has made wrong doesn't come back with Undo.
task rub_out_wrong_color {
  restart on workshop.layout.scheme

  if @mark is some(place) and not has_its_color(workshop.work, place) { @mark = none }
}

// It's hidden while the template is on it, or another is in the way.
pub live shown = if @mark is some(place) and could_move_to(workshop.work, place) {
  place
} else {
  none
}

fn could_move_to(work: Work, place: Placement) -> Bool {
  place != work.placement()
    and work.layout.fits(work.selected, place)
    and has_its_color(work, place)
}

fn has_its_color(work: Work, place: Placement) -> Bool {
  work.layout.scheme.allows(work.pane(), place.sheet())
}

// For as long as the chalk shows, the template could go there, and its pane would pass.
tested claim if @shown is some(place) {
  workshop.layout.fits(workshop.work.selected, place)
    and workshop.stock is some(stock)
    and hint.suits(workshop.layout, workshop.work.selected, place, stock.sheets)
}

pub data Obstacle { pane: Size, sheet: Sheet, templates: List<Size> }

// A place that a hint would have chalked for a pane, if other templates weren't in the way. It
// outlasts the selection, since the player has to take hold of those.
data Blocked { pane: Size, place: Placement, design: Design, batch: Batch, scheme: Scheme }

var blocked: Blocked? = none

// This names just the templates that are still in the way.
pub live obstacle = if @blocked is some(wish) { obstacle_to(wish) } else { none }

fn obstacle_to(wish: Blocked) -> Obstacle? {
  layout = workshop.layout
  if (wish.design, wish.batch, wish.scheme) != (layout.design, workshop.batch, layout.scheme) {
    return none
  }

  templates = layout.in_the_way(wish.pane, wish.place)
  if templates.is_empty() or not workshop.failing.has(wish.pane) { return none }
  Obstacle { pane: wish.pane, sheet: wish.place.sheet(), templates }
}

// Once the way has been cleared, a later move doesn't bring the names back.
task forget_obstacle {
  run while @blocked is not none and @obstacle is none and not workshop.work.is_held()

  @blocked = none
}

var planner = Planner()
var planned_for: (Design, Batch)? = none

// The first call draws the mark, and the next moves the template there.
pub fn draw_or_follow() {
  // What the hint finds takes the place of "No room there", which would hide it.
  workshop.change(it => it.forget_refusal())
  survey = workshop.survey else return
  @blocked = none
  if @shown is some(place) {
    @mark = none
    return workshop.change(it => it.move_to(place))
  }

  (layout, pane, batch) = (workshop.layout, workshop.work.selected, workshop.batch)
  if @planned_for != (layout.design, batch) {
    @planner = Planner()
    @planned_for = (layout.design, batch)
  }

  @mark = none
  match hint.hint_for(survey, pane, edit @planner) {
    :chalk(place) if place == workshop.work.placement() => {
      toasts.show("This template is already where the hint would put it.")
    }
    :chalk(place) => @mark = place
    :blocked(place) => {
      @blocked = Blocked { pane, place, design: layout.design, batch, scheme: layout.scheme }
    }
    :nothing => toasts.show(apology(layout.wanted(pane)))
  }
}

fn apology(wanted: Sheet?) -> Text {
  if wanted is some(sheet) {
    "The hint found no suitable glass for this pane on the {sheet.name} sheet."
  } else {
    "The hint found no place for this pane, though there may be one. It may help to move other templates."
  }
}
