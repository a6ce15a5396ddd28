// An outer petal should have a shade of 48.
const ideal = Reading { slant: 6, lean: 0, shade: 48, fade: 2 }

test "streaks lose marks past 10 degrees, and have none at 50" {
  marks = [0, 10, 18, 19, 30, 50, 90].map(slant => judge(:outer, Reading { ..ideal, slant }))
  expect marks.filter_map(it => it.streaks) == [100, 100, 80, 78, 50, 0, 0]
}

test "glow loses marks for the wrong shade, either way, and for fading backward" {
  expect [45, 51, 41, 55, 56, 71].map(shade => judge(:outer, Reading { ..ideal, shade }).glow)
    == [100, 100, 80, 80, 75, 0]
  expect [30, 0, -3, -30].map(fade => judge(:outer, Reading { ..ideal, fade }).glow)
    == [100, 100, 88, 60]
}

test "the heart is judged by its shade alone" {
  expect judge(:heart, Reading { slant: 90, lean: 90, shade: 84, fade: -50 })
    == Marks { streaks: none, glow: 100 }
}

test "the advice names what's wrong" {
  expect advise(:outer, ideal, 6) == :leave_it
  expect advise(:outer, Reading { ..ideal, shade: 40, slant: 60 }, 6) == :find_paler
  expect advise(:outer, Reading { ..ideal, shade: 56 }, 6) == :find_deeper
  expect advise(:outer, Reading { ..ideal, slant: 31, lean: -30 }, 6) == :turn(-30)
  expect advise(:outer, Reading { ..ideal, slant: 31, lean: 2 }, 6) == :find_straighter
  expect advise(:outer, Reading { ..ideal, slant: 31, lean: -30 }, 31) == :find_straighter
  expect advise(:outer, Reading { ..ideal, fade: -9 }, 6) == :swap_ends
}

test "the heart doesn't count toward the average for streaks" {
  all = [
    Marks { streaks: none, glow: 100 },
    Marks { streaks: 90, glow: 79 },
    Marks { streaks: 81, glow: 90 },
  ].map(marks => Grade { marks, has_its_color: true })

  expect summarize(all) == Summary { panes: 3, passed: 2, streaks: 85, glow: 89 }
}

test "each verdict begins where the help says" {
  fine = Summary { panes: 13, passed: 13, streaks: 95, glow: 95 }
  expect fine.verdict() == :masterpiece
  expect Summary { ..fine, glow: 94 }.verdict() == :accepted
  expect Summary { ..fine, streaks: 94 }.verdict() == :accepted
  expect Summary { ..fine, passed: 7 }.verdict() == :promising
  expect Summary { ..fine, passed: 6 }.verdict() == :patchwork
}

test "a pane may be less pale at the rim, the further its shade is from its ring's" {
  (shade, most) = each((48, 5), (45, 5), (52, 3), (43, 2), (54, 1), (41, 0))
  expect judge(:outer, Reading { ..ideal, shade, fade: -most }).are_enough()
  expect not judge(:outer, Reading { ..ideal, shade, fade: -most - 1 }).are_enough()
}
