// Shares out a sheet among the panes that want its color. A plan is a place for each of them, and
// is kept from one hint to the next. So a template that has been put in its place is never in the
// way of another, and following the hints can't go round in circles.
import ./bench { Sheet }
import ./layout { Layout }
import ./packing { Calipers, Spot, left_over, pack, prospects }
import ./placement { Placement }
import ./rose { Ring }
import ./survey { Survey }

// What has been worked out for one window and one batch of glass. A plan is for a sheet, and for
// how many panes of each ring want it.
pub type Planner {
  found: Map<(Sheet, Ring), List<Spot>> = Map(),
  plans: Map<(Sheet, List<Int>), List<Spot>> = Map(),
}

pub fn Planner.new() -> Planner { Planner {} }

// The hardest sheet of the patron's schemes takes 115 steps.
const steps_to_plan = 180
const steps_to_revise = 70

// The other templates on a sheet. `done` are those that pass and want its color, `passing` has
// those of any color too, and `loose` has the rest.
data Company { done: List<Spot> = [], passing: List<Spot> = [], loose: List<Spot> = [] }

fn Company.of(survey: Survey, index: Size, sheet: Sheet) -> Company {
  var company = Company {}
  for other, marks in survey.all_marks() {
    placement = survey.layout.placements[other]
    if other == index or placement.sheet() != sheet { continue }
    spot = Spot { ring: survey.layout.design.panes()[other].ring, placement }
    if marks.passes() { company.passing.push(spot) } else { company.loose.push(spot) }
    if marks.passes() and survey.layout.wanted(other) == sheet { company.done.push(spot) }
  }

  company
}

// A place on this sheet for a pane that doesn't pass. Other templates may be in its way.
pub fn Planner.propose(edit self, survey: Survey, index: Size, sheet: Sheet) -> Placement? {
  layout = survey.layout
  (design, glass) = (layout.design, survey.sheets[Int(sheet)].value)
  ring = design.panes()[index].ring
  wanted = Ring.all.map(it => {
    Int(design.panes().count(pane => pane.ring == it and layout.scheme.wanted(pane) == sheet))
  })

  var spots = List<Spot>()
  for needy in Ring.all.filter(it => wanted[Int(it)] > 0) {
    if not @found.has((sheet, needy)) {
      @found[(sheet, needy)] = prospects(design, needy, sheet, glass)
    }

    spots.extend(@found[(sheet, needy)])
  }

  // The first plan ignores the bench, so no state of the bench can keep it from being found.
  demand = (sheet, copy wanted)
  if not @plans.has(demand) {
    @plans[demand] = pack(design, glass, spots, wanted, steps_to_plan)
  }

  edit plan = @plans[demand]
  (company, calipers) = (Company.of(survey, index, sheet), Calipers(design))
  upsets_passing_panes = plan.any(spot => {
    not company.done.has(spot) and company.passing.any(other => calipers.clash(spot, other))
  })

  offer = easiest(plan, company, layout, index)
  if offer is some((0, place)) and not upsets_passing_panes { return place }

  // Another plan may leave the panes that pass where they are, or have less in the way of this one.
  left = left_over(design, spots, ring, company.passing, company.loose)
  missing = Ring.all.map(it => wanted[Int(it)] - company.done.count(spot => spot.ring == it))
  revised = company.done + pack(design, glass, left, missing, steps_to_revise)
  new_offer = easiest(revised, company, layout, index)
  is_better = if upsets_passing_panes {
    // Panes that pass are moved only for the sake of a plan that has room for all.
    revised.size == wanted.sum() or plan.size < wanted.sum()
  } else {
    revised.size >= plan.size
      and new_offer is some((new, _))
      and (offer is not some((now, _)) or new < now)
  }

  if is_better { plan = revised }
  if (if is_better { new_offer } else { offer }) is some((_, place)) { return place }

  // The sheet hasn't room for all, so this pane takes what it can get.
  alone = pack(design, glass, left, Ring.all.map(it => if it == ring { 1 } else { 0 }), 1)
  alone.first()?.placement
}

// The plan's place for this pane that's the least trouble to clear, and how much trouble that is.
fn easiest(plan: [Spot], company: Company, layout: Layout, index: Size) -> (Int, Placement)? {
  panes = layout.design.panes()
  open = plan.filter(spot => spot.ring == panes[index].ring and not company.done.has(spot))
  offers = open.map(spot => {
    trouble = layout.in_the_way(index, spot.placement).sum(other => {
      lying = Spot { ring: panes[other].ring, placement: layout.placements[other] }
      if company.passing.has(lying) { panes.size } else { 1 }
    })

    (Int(trouble), spot.placement)
  })

  offers.min_by(((trouble, _)) => trouble)
}
