// Shares out a sheet among the panes that want its color. A plan is a place for each of them, and
// is kept from one hint to the next. So a template that has been put in its place is never in the
// way of another, and following the hints can't go round in circles.
import ./bench { Sheet }
import ./furnace { Batch }
import ./glass { Glass }
import ./layout { Layout }
import ./packing { Calipers, Spot, left_over, pack, prospects }
import ./placement { Placement }
import ./rose { Design, Ring }
import ./survey { Survey }

// What has been worked out for one window and one batch of glass. A plan is for a sheet, and for
// how many panes of each ring want it.
pub type Planner {
  made_for: (Design, Batch)? = none,
  found: Map<(Sheet, Ring), List<Spot>> = Map(),
  plans: Map<(Sheet, List<Int>), List<Spot>> = Map(),
}

pub fn Planner.new() -> Planner { Planner {} }

// What was worked out for another window or batch is forgotten.
pub fn Planner.prepare_for(edit self, design: Design, batch: Batch) {
  if @made_for != (design, batch) { self = Planner { made_for: (design, batch) } }
}

// The hardest sheet of the patron's schemes takes 115 steps.
const steps_to_plan = 180
const steps_to_revise = 70

// The other templates on a sheet. `done` are those that pass and want its color, `passing` has
// those of any color too, and `loose` has the rest.
data Company { done: List<Spot> = [], passing: List<Spot> = [], loose: List<Spot> = [] }

fn Company.of(survey: Survey, index: Size, sheet: Sheet) -> Company {
  var company = Company {}
  for other, grade in survey.grades() {
    placement = survey.layout.placements[other]
    if other == index or placement.sheet() != sheet { continue }
    spot = Spot { ring: survey.layout.design.panes()[other].ring, placement }
    if grade.passes() { company.passing.push(spot) } else { company.loose.push(spot) }
    if grade.passes() and survey.layout.wanted(other) == sheet { company.done.push(spot) }
  }

  company
}

// Whether following the plan would move a pane that passes.
fn Company.is_upset_by(self, plan: [Spot], design: Design) -> Bool {
  calipers = Calipers(design)
  plan.any(spot => not @done.has(spot) and @passing.any(other => calipers.clash(spot, other)))
}

// One pane's need for a place on a sheet. `wanted` counts each ring's panes that want that sheet.
data Request {
  layout: Layout,
  index: Size,
  sheet: Sheet,
  glass: Frozen<Glass>,
  wanted: List<Int>,
  company: Company,
}

fn Request.new(survey: Survey, index: Size, sheet: Sheet) -> Request {
  layout = survey.layout
  wanted = Ring.all.map(ring => {
    Int(layout.design.panes().count(it => it.ring == ring and layout.scheme.wanted(it) == sheet))
  })

  company = Company.of(survey, index, sheet)
  Request { layout, index, sheet, glass: survey.sheets[Int(sheet)], wanted, company }
}

fn Request.ring(self) -> Ring { @layout.design.panes()[@index].ring }

// Each template that's in the way of a place adds 1 to its trouble. One that passes adds more than
// all the others could.
data Offer { place: Placement, trouble: Int }

// A plan, and its least troublesome place for the pane that's asking.
data Proposal { plan: List<Spot>, offer: Offer? }

// A place on this sheet for a pane that doesn't pass. Other templates may be in its way.
pub fn Planner.propose(edit self, survey: Survey, index: Size, sheet: Sheet) -> Placement? {
  request = Request(survey, index, sheet)
  (design, company) = (survey.layout.design, request.company)
  spots = @prospects_for(request)
  var proposal = request.proposal_from(@plan_for(request, spots))
  is_upsetting = company.is_upset_by(proposal.plan, design)
  if proposal.offer is some(offer) and offer.trouble == 0 and not is_upsetting {
    return offer.place
  }

  // Another plan may leave the panes that pass where they are, or have less in the way of this one.
  left = left_over(design, spots, request.ring(), company.passing, company.loose)
  revised = request.proposal_from(request.revised_plan(left))
  if is_better(revised, proposal, is_upsetting, request.wanted.sum()) {
    @plans[(sheet, copy request.wanted)] = revised.plan
    proposal = revised
  }

  if proposal.offer is some(offer) { offer.place } else { request.last_resort(left) }
}

// Where any of the panes that want the sheet might pass.
fn Planner.prospects_for(edit self, request: Request) -> List<Spot> {
  var spots = List<Spot>()
  for ring in Ring.all.filter(it => request.wanted[Int(it)] > 0) {
    key = (request.sheet, ring)
    if not @found.has(key) {
      @found[key] = prospects(request.layout.design, ring, request.sheet, request.glass.value)
    }

    spots.extend(@found[key])
  }

  spots
}

// The first plan ignores the bench, so no state of the bench can keep it from being found.
fn Planner.plan_for(edit self, request: Request, spots: [Spot]) -> List<Spot> {
  key = (request.sheet, copy request.wanted)
  if not @plans.has(key) {
    @plans[key] = request.pack(spots, request.wanted, steps_to_plan)
  }

  @plans[key]
}

fn Request.pack(self, spots: [Spot], counts: [Int], steps: Int) -> List<Spot> {
  pack(@layout.design, @glass.value, spots, counts, steps)
}

// This keeps the panes that are done, and fits the rest into the spots that are left.
fn Request.revised_plan(self, left: [Spot]) -> List<Spot> {
  missing = Ring.all.map(ring => @wanted[Int(ring)] - @company.done.count(it => it.ring == ring))
  @company.done + @pack(left, missing, steps_to_revise)
}

// The sheet hasn't room for all, so this pane takes what it can get.
fn Request.last_resort(self, left: [Spot]) -> Placement? {
  just_this_pane = Ring.all.map(ring => if ring == @ring() { 1 } else { 0 })
  @pack(left, just_this_pane, 1).first()?.placement
}

fn Request.proposal_from(self, take plan: List<Spot>) -> Proposal {
  open = plan.filter(spot => spot.ring == @ring() and not @company.done.has(spot))
  offer = open.map(spot => @offer_of(spot.placement)).min_by(it => it.trouble)
  Proposal { plan, offer }
}

fn Request.offer_of(self, place: Placement) -> Offer {
  panes = @layout.design.panes()
  trouble = @layout.in_the_way(@index, place).sum(other => {
    lying = Spot { ring: panes[other].ring, placement: @layout.placements[other] }
    if @company.passing.has(lying) { panes.size } else { 1 }
  })

  Offer { place, trouble }
}

fn is_better(revised: Proposal, kept: Proposal, kept_upsets: Bool, panes_wanting: Int) -> Bool {
  // Panes that pass are moved only for the sake of a plan that has room for all.
  if kept_upsets {
    return revised.plan.size == panes_wanting or kept.plan.size < panes_wanting
  }

  if revised.plan.size < kept.plan.size { return false }
  new_offer = revised.offer else return false
  old_offer = kept.offer else return true
  new_offer.trouble < old_offer.trouble
}
