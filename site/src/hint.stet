// Searches the sheets for glass that would suit a pane.
import ./bench { Sheet }
import ./glance { Grid, glance_over, merit_of }
import ./glass { Glass }
import ./layout { Layout, is_on_sheet, trace }
import ./marks { Marks, failing, judge, pass_mark }
import ./placement { Placement }
import ./planner { Planner }
import ./reading { read_under }
import ./rose { Pane }
import ./survey { Survey }

// The search glances at a coarse grid, and then looks closely at the best few places that have
// room. Few templates fit with their middles under 50 mm from an edge, and that inset centers the
// grid on the sheet.
const grid = Grid { near_inset: 50, far_inset: 50, step: 20, tilts: [0] }
const close_looks = 24

// A pane that passes has two pass marks' worth of merit, and a glance may come out a little short.
const least_merit = 2 * pass_mark - 10

data Candidate { placement: Placement, marks: Marks }

fn Candidate.merit(self) -> Int { merit_of(@marks) }

spec fn total(marks: Marks) -> Int { (marks.streaks else 0) + marks.glow }

pub fn marks_at(pane: Pane, placement: Placement, sheets: [Frozen<Glass>]) -> Marks {
  judge(pane.ring, read_under(pane, placement, sheets))
}

fn look_at(pane: Pane, placement: Placement, sheets: [Frozen<Glass>]) -> Candidate {
  Candidate { placement, marks: marks_at(pane, placement, sheets) }
}

// Whether a pane would pass with its template there, on a sheet that the scheme allows it.
pub fn suits(layout: Layout, index: Size, place: Placement, sheets: [Frozen<Glass>]) -> Bool {
  require index < layout.placements.size

  pane = layout.design.panes()[index]
  layout.scheme.allows(pane, place.sheet()) and marks_at(pane, place, sheets).are_enough()
}

// A place that's blocked would suit the pane, but has other templates in its way.
pub type Hint = chalk(Placement) | blocked(Placement) | nothing

pub fn hint_for(survey: Survey, index: Size, edit planner: Planner) -> Hint {
  require index < survey.layout.placements.size
  spec templates = survey.layout
  spec pane = templates.design.panes()[index]
  claim if result is :chalk(place) | :blocked(place) {
    (templates.wanted(index) is none or templates.wanted(index) == place.sheet())
      and marks_at(pane, place, survey.sheets).are_enough()
  }

  claim if result is :chalk(place) { templates.fits(index, place) }

  // Templates are named only if they're all that keeps this one from the place.
  claim if result is :blocked(place) {
    is_on_sheet(place, trace(pane, place)) and not templates.fits(index, place)
  }

  // A pane that passes always has a hint, which never lowers the sum of its marks.
  claim if suits(templates, index, templates.placements[index], survey.sheets) {
    result is :chalk(place)
      and total(marks_at(pane, place, survey.sheets))
        >= total(marks_at(pane, templates.placements[index], survey.sheets))
  }

  (layout, sheets) = (survey.layout, survey.sheets)
  here = layout.placements[index]
  if layout.wanted(index) is some(sheet) {
    if not suits(layout, index, here, sheets) {
      place = planner.propose(survey, index, sheet) else return :nothing
      is_within_edges = is_on_sheet(place, trace(layout.design.panes()[index], place))
      if not is_within_edges or not suits(layout, index, place, sheets) { return :nothing }
      return if layout.fits(index, place) { :chalk(place) } else { :blocked(place) }
    }

    // Better glass for a pane that passes might be the only glass for one that doesn't.
    if failing(survey.grades()).any(other => layout.wanted(other) == sheet) { return :chalk(here) }
  }

  :chalk(good_place(layout, index, sheets) else return :nothing)
}

// The template's own sheet is tried first, since the player may have chosen it for its color. A
// pane that passes there isn't sent to another.
pub fn good_place(layout: Layout, index: Size, sheets: [Frozen<Glass>]) -> Placement? {
  require index < layout.placements.size
  claim if result is some(found) {
    layout.fits(index, found) and suits(layout, index, found, sheets)
  }

  // A pane that passes always has a hint, which never lowers the sum of its marks.
  spec now = marks_at(layout.design.panes()[index], layout.placements[index], sheets)
  claim if suits(layout, index, layout.placements[index], sheets) {
    result is some(found)
      and total(marks_at(layout.design.panes()[index], found, sheets)) >= total(now)
  }

  pane = layout.design.panes()[index]
  here = look_at(pane, layout.placements[index], sheets)
  own = here.placement.sheet()
  passes_here = suits(layout, index, here.placement, sheets)
  for sheet in Sheet.all.sorted_by(it => it != own) {
    if sheet != own and passes_here { break }
    if not layout.scheme.allows(pane, sheet) { continue }
    found = look_at(pane, best_on(layout, index, sheet, sheets) else continue, sheets)
    if passes_here and found.merit() <= here.merit() { continue }
    place = found.placement
    if layout.fits(index, place) and suits(layout, index, place, sheets) { return place }
  }

  if passes_here { here.placement } else { none }
}

fn best_on(layout: Layout, index: Size, sheet: Sheet, sheets: [Frozen<Glass>]) -> Placement? {
  pane = layout.design.panes()[index]
  glass = sheets[Int(sheet)].value
  var looked_at = List<Candidate>()
  for placement in glance_over(pane, sheet, glass, grid, _ => true, it => it.merit >= least_merit) {
    if looked_at.size == close_looks { break }
    if not layout.fits(index, placement) { continue }
    looked_at.push(look_at(pane, placement, sheets))
  }

  looked_at.filter(it => it.marks.are_enough()).max_by(it => it.merit())?.placement
}
