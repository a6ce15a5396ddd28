import random
import ./furnace { batch_count }
import ./glass { Glass }
import ./hint { Hint, hint_for }
import ./marks { failing }
import ./rose { Design }
import ./samples { finished_job, move_aside, pour_all, scattered }
import ./scheme { Preset, Scheme }

const patrons: List<Preset> = [:garden, :ember, :twilight]

fn start(take layout: Layout, scheme: Scheme, sheets: [Frozen<Glass>]) -> Survey {
  layout.set_scheme(scheme)
  Survey(layout, sheets)
}

// Asks for a pane's hint, and does as it says. Returns false if there's none.
fn take_hint(
  edit survey: Survey,
  index: Size,
  edit planner: Planner,
  edit rng: random.Rng,
) -> Bool {
  var layout = copy survey.layout
  match hint_for(survey, index, edit planner) {
    :nothing => return false
    :chalk(place) => expect layout.place(index, place)
    :blocked(place) => for other in layout.in_the_way(index, place) {
      move_aside(edit layout, other, edit rng)
    }
  }

  survey.follow(layout)
  true
}

// This player takes the panes in any order, drops what's in the way anywhere, even on the same
// sheet, and needn't come back to the same pane next.
fn play(edit survey: Survey, edit planner: Planner, seed: u64) {
  var rng = random.new(seed)
  for _ in 0..5 * survey.readings.size {
    left = failing(survey.grades())
    if left.is_empty() { return }
    expect take_hint(edit survey, left[rng.below(left.size)], edit planner, edit rng)
  }

  expect failing(survey.grades()).is_empty()
}

test "from the rows, the hints finish each patron's scheme in every window with every batch" {
  set_time_limit(10m)
  batch = each(1..=batch_count)
  sheets = pour_all(batch)
  for design in Design.all {
    var planner = Planner()
    for preset in patrons {
      // Only the glances are shared between games, since they're slow and don't depend on a scheme.
      planner.plans = Map()
      var survey = start(Layout(design), preset.scheme(design), sheets)
      play(edit survey, edit planner, u64(batch))
      expect survey.summary().passed == design.panes().size

      // With every first plan complete, no order of play can come to a dead end.
      for (sheet, wanted), _ in planner.plans {
        spots =
          Ring.all.filter(it => wanted[Int(it)] > 0).flat_map(it => planner.found[(sheet, it)])
        expect pack(design, sheets[Int(sheet)].value, spots, wanted, steps_to_plan).size
          == wanted.sum()
      }
    }
  }
}

test "the hints finish a scheme from a finished window, or a jumble, and across a reload" {
  set_time_limit(10m)
  design = each(Design.chapel, :abbey, :cathedral)
  job = finished_job(design)
  sheets = pour_all(job.batch)
  var planner = Planner(), rng = random.new(1)
  for layout in [job.layout(), scattered(design, 1)] {
    var survey = start(layout, Preset.ember.scheme(design), sheets)
    for index in failing(survey.grades())[..5] {
      expect take_hint(edit survey, index, edit planner, edit rng)
    }

    planner.plans = Map()
    play(edit survey, edit planner, 1)
  }
}

test "panes that pass aren't named while there's room round them" {
  set_time_limit(3m)
  job = finished_job(:abbey)
  var survey = start(job.layout(), Preset.garden.scheme(:abbey), pour_all(job.batch))
  var planner = Planner()
  play(edit survey, edit planner, 1)
  for index in [0, 1, 3, 6, 8, 13, 15, 23] {
    expect survey.layout.placements[index] == job.placements[index]
  }
}

test "a scheme that the glass can't meet gets hints while there's glass, and then none" {
  set_time_limit(5m)
  scheme = Scheme { heart: :honey, inner: :one(:honey), outer: :one(:honey), rim: :one(:honey) }
  var survey = start(Layout(:abbey), scheme, pour_all(1))
  var planner = Planner(), rng = random.new(1), most = 0
  for _ in 0..4 {
    for index in failing(survey.grades()) {
      _ = take_hint(edit survey, index, edit planner, edit rng)

      // No pane that passes is given up for one that doesn't.
      expect survey.summary().passed >= most
      most = survey.summary().passed
    }
  }

  expect 7 <= most < 17
  for index in failing(survey.grades()) { expect hint_for(survey, index, edit planner) == :nothing }
}

test "a pane that passes gets better glass only once no other is waiting for its sheet" {
  set_time_limit(3m)
  sheets = pour_all(1)
  var layout = Layout(:abbey), planner = Planner()
  so_so = Placement { x: 480, y: 260, turn: 0 }
  expect layout.place(0, so_so)
  waiting = start(layout, Preset.garden.scheme(:abbey), sheets)
  expect waiting.grades()[0].passes() and hint_for(waiting, 0, edit planner) == :chalk(so_so)
  alone = start(layout, Scheme { heart: :honey }, sheets)
  expect hint_for(alone, 0, edit planner) is :chalk(better) and better != so_so
}
