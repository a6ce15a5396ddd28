// What the page does and says when the player asks for a hint. A hint is a chalk outline on the
// glass, which the player may follow or ignore, or else the names of the templates in its way.
import widgets/toasts
import ./bench { Sheet }
import ./furnace { Batch }
import ./hint { Hint, hint_for }
import ./placement { Placement }
import ./planner { Planner }
import ./rose { Design }
import ./scheme { Scheme }
import ./work { Work }
import ./workshop

// What the latest hint found, and what it was asked about.
data Answer { hint: Hint, pane: Size, design: Design, batch: Batch, scheme: Scheme }

var answer: Answer? = none
var planner = Planner()

// The chalk is hidden while the template is on it, or another is in the way.
pub live shown = if @answer?.hint is some(:chalk(place)) and could_move_to(workshop.work, place) {
  place
} else {
  none
}

fn could_move_to(work: Work, place: Placement) -> Bool {
  place != work.placement()
    and work.layout.fits(work.selected, place)
    and work.layout.scheme.allows(work.pane(), place.sheet())
}

// For as long as the chalk shows, the template could go there, and its pane would pass.
tested claim if @shown is some(place) {
  workshop.layout.fits(workshop.work.selected, place)
    and workshop.stock is some(stock)
    and hint.suits(workshop.layout, workshop.work.selected, place, stock.sheets)
}

// A sentence that names just the templates that are still in the way of the hint's place.
pub live obstacles = @answer?.obstacles()

fn Answer.obstacles(self) -> Text? {
  :blocked(place) = @hint else return none
  if not @is_for_this_glass() or @scheme != workshop.layout.scheme { return none }
  templates = workshop.layout.in_the_way(@pane, place)
  if templates.is_empty() or not workshop.failing.has(@pane) { return none }
  (names, pane) = (@design.labels(templates), @design.labels([@pane]))
  (are, them) = if templates.size == 1 { ("is", "it") } else { ("are", "them") }
  "{names} {are} in the way of {pane} on the {place.sheet().name} sheet. Move {them} aside, and ask again for {pane}."
}

fn Answer.is_for_this_glass(self) -> Bool {
  @design == workshop.layout.design and @batch == workshop.batch
}

// An answer that no longer stands is forgotten, so that no later move or Undo can bring it back.
task forget_answer {
  run while @answer is some(answer) and not still_stands(answer)

  @answer = none
}

fn still_stands(latest: Answer) -> Bool {
  work = workshop.work
  match latest.hint {
    :chalk(place) => {
      latest.is_for_this_glass()
        and latest.pane == work.selected
        and work.layout.scheme.allows(work.pane(), place.sheet())
    }
    // Names outlast the selection, since the player has to take hold of those templates. A drag
    // hasn't cleared the way until it's let go.
    :blocked(_) => @obstacles is not none or work.is_held()
    :nothing => false
  }
}

// The first call draws the chalk, and the next moves the template there.
pub fn draw_or_follow() {
  // What the hint finds takes the place of "No room there", which would hide it.
  workshop.change(it => it.forget_refusal())
  if @shown is some(place) { follow(place) } else { ask() }
}

fn follow(place: Placement) {
  @answer = none
  workshop.change(it => it.move_to(place))
}

fn ask() {
  survey = workshop.survey else return
  (layout, pane, batch) = (workshop.layout, workshop.work.selected, workshop.batch)
  @planner.prepare_for(layout.design, batch)
  found = hint_for(survey, pane, edit @planner)
  if excuse_for(found, workshop.work) is some(words) {
    @answer = none
    toasts.show(words)
  } else {
    @answer = Answer { hint: found, pane, design: layout.design, batch, scheme: layout.scheme }
  }
}

// What to say of a hint that has nothing to show.
fn excuse_for(found: Hint, work: Work) -> Text? {
  match found {
    :chalk(place) if place == work.placement() => {
      "This template is already where the hint would put it."
    }
    :chalk(_) | :blocked(_) => none
    :nothing => apology(work.layout.wanted(work.selected))
  }
}

fn apology(wanted: Sheet?) -> Text {
  if wanted is some(sheet) {
    "The hint found no suitable glass for this pane on the {sheet.name} sheet."
  } else {
    "The hint found no place for this pane, though there may be one. It may help to move other templates."
  }
}
