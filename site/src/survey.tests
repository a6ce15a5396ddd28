import random
import ./bench
import ./cutter { Game, in_pane }
import ./placement { Placement }
import ./plane { vector }
import ./rose { Design }
import ./samples { finished_job, pour_all }
import ./saved { Job }
import ./scheme { Preset }
import ./player

fn mean(values: [F64]) -> F64 { values.sum() / F64(values.size) }

test "every pane's shade and fade are those of the glass that it shows in the window" {
  set_time_limit(3m)
  game = Game(each(Design.chapel, :abbey, :cathedral))
  readings = game.survey().readings
  for index, pane in game.layout.design.panes() {
    var inner = List<F64>(), outer = List<F64>()
    for step in 0..100 * 100 {
      spot = vector(F64(step % 100), F64(step / 100)) * 2.0 - 99.0
      if not pane.shape.contains(spot) { continue }
      seen = game.glass_for(index, in_pane(pane, spot))
      shade = (0.299 * seen.red + 0.587 * seen.green + 0.114 * seen.blue) / 2.55
      if spot.x < 0.0 { inner.push(shade) } else { outer.push(shade) }
    }

    // On this test's own 2 mm grid, only rounding differs. The page samples every 4 mm.
    placement = game.layout.placements[index]
    fine = reading.read(pane, placement, game.sheets[Int(placement.sheet())].value, spacing: 2.0)
    for (found, allowance) in [(fine, 0.51), (readings[index], 1.5)] {
      expect (F64(found.shade) - mean(inner + outer)).abs() < allowance
      expect (F64(found.fade) - (mean(inner) - mean(outer))).abs() < allowance
    }
  }
}

// It doesn't everywhere. README.md's Limits has a place where "Swap its ends" repeats for ever.
test "from a sample of places in the chapel, turning and swapping as advised comes to an end" {
  set_time_limit(3m)
  var survey = Game(:chapel).survey(), rng = random.new(1), moves = 0
  for _ in 0..20_000 {
    var layout = copy survey.layout
    index = 1 + rng.below(12)
    (x, y) = (rng.below(bench.width), rng.below(bench.height))
    var wanted = Placement { x, y, turn: rng.below(360) }, steps = 0
    while layout.place(index, wanted) {
      expect steps < 12
      survey.follow(layout)
      wanted = wanted.turned_by(match survey.advice(index) {
        :turn(angle) => angle
        :swap_ends => 180
        else => break
      })

      steps += 1
    }

    moves += steps
  }

  expect moves > 500
}

test "under Garden, the finished abbey keeps its figures, and only 8 panes have the right color" {
  set_time_limit(2m)
  job = Job { ..finished_job(:abbey), scheme: Preset.garden.scheme(:abbey) }
  survey = Survey(job.layout(), pour_all(job.batch))
  var passing = List<Text>()
  for index, found in survey.grades() {
    if found.passes() { passing.push(Design.abbey.panes()[index].label()) }
  }

  expect passing.join(" ") == "H A1 A3 A6 A8 B5 B7 C7"
  expect survey.summary() == Summary { panes: 25, passed: 8, streaks: 96, glow: 98 }
  expect survey.advice(2) == :change_color(:ruby) and survey.summary().verdict() == :patchwork
}

test "after a trade, each of the two panes shows the other's glass, and has its measurements" {
  set_time_limit(3m)
  before = Game(each(Design.chapel, :abbey, :cathedral))
  (panes, readings) = (before.layout.design.panes(), before.survey().readings)
  var survey = before.survey()
  for a, pane in panes {
    for b in 0..a {
      var after = copy before
      expect after.layout.trade(a, b) == (pane.ring == panes[b].ring)
      if pane.ring != panes[b].ring { continue }
      survey.follow(after.layout)
      expect survey.readings[a] == readings[b] and survey.readings[b] == readings[a]
      for spot in cutter.spread_over(pane.shape) {
        (now, then) =
          (after.glass_for(a, in_pane(pane, spot)), before.glass_for(b, in_pane(panes[b], spot)))
        expect player.difference(now, then) < 0.001
      }
    }
  }
}
