// What the commission makes of a pane's glass, and of the whole window.
import ./bench { Sheet }
import ./reading { Lean, Reading, Slant }
import ./rose { Ring }

pub type Mark = Int where 0 <= it <= 100

pub const pass_mark = 80

// These are the limits that the page tells the player. `judge` claims that the marks agree.
pub const greatest_slant = 18
pub const shade_leeway = 7

// What a pane's glass earns, whatever its color. The heart has no mark for its streaks, since every
// way is outward from there.
pub data Marks { streaks: Mark?, glow: Mark }

pub fn Marks.are_enough(self) -> Bool { (@streaks else 100) >= pass_mark and @glow >= pass_mark }

// All that decides whether a pane passes. The wrong color fails it, and leaves its marks alone.
pub data Grade { marks: Marks, has_its_color: Bool }

pub fn Grade.passes(self) -> Bool { @marks.are_enough() and @has_its_color }

// Rule 4 for the glass, whatever its color. The numbers are written out, so that no constant can
// change them.
pub spec fn meets_commission(ring: Ring, reading: Reading) -> Bool {
  shade_is_off_by = (reading.shade - [84, 66, 48, 30][Int(ring)]).abs()
  rim_may_be_paler_by = [5, 5, 5, 5, 3, 2, 1, 0]
  shade_is_off_by <= 7
    and (ring == :heart
      or (reading.slant <= 18 and -reading.fade <= rim_may_be_paler_by[shade_is_off_by]))
}

pub fn judge(ring: Ring, reading: Reading) -> Marks {
  claim result.are_enough() == meets_commission(ring, reading)

  spec points_outward = ring == :heart or reading.slant <= greatest_slant
  spec has_its_shade = (reading.shade - ring.shade).abs() <= shade_leeway
  spec brightens_inward = ring == :heart or reading.fade >= 0
  claim (result.streaks is none) == (ring == :heart)
  claim if result.are_enough() { points_outward and has_its_shade }
  claim if points_outward and has_its_shade and brightens_inward { result.are_enough() }

  // No pane passes if it grows plainly lighter toward the rim.
  claim if ring != :heart and reading.fade < -5 { not result.are_enough() }

  streaks = (100 - (reading.slant - 10) * 5 / 2).clamp(0, 100)
  wrong_shade = max((reading.shade - ring.shade).abs() - 3, 0) * 5
  Marks {
    streaks: if ring == :heart { none } else { streaks },
    glow: max(100 - wrong_shade - backward_penalty(ring, reading), 0),
  }
}

fn backward_penalty(ring: Ring, reading: Reading) -> Int {
  if ring == :heart { 0 } else { (-reading.fade * 4).clamp(0, 40) }
}

// Whatever glass is chosen, panes that pass make a window that brightens toward its center.
pub proof fn passing_panes_brighten_inward(inner: Ring, a: Reading, outer: Ring, b: Reading) {
  require Int(inner) < Int(outer), judge(inner, a).are_enough(), judge(outer, b).are_enough()
  claim a.shade > b.shade
}

// A player is never marked down for improving a pane.
pub proof fn better_glass_never_loses_marks(ring: Ring, worse: Reading, better: Reading) {
  require better.slant <= worse.slant, better.fade >= worse.fade
  require (better.shade - ring.shade).abs() <= (worse.shade - ring.shade).abs()
  claim (judge(ring, better).streaks else 100) >= (judge(ring, worse).streaks else 100)
  claim judge(ring, better).glow >= judge(ring, worse).glow
}

// The most useful thing to do next for a pane.
pub type Advice =
  | leave_it
  | change_color(Sheet)
  | turn(Lean)
  | find_straighter
  | find_paler
  | find_deeper
  | swap_ends

// `slant_if_turned` is the slant that the pane would have if its template were turned by its lean.
// That brings other glass under it, which in an eddy may be no better.
pub fn advise(ring: Ring, reading: Reading, slant_if_turned: Slant) -> Advice {
  claim (result == :leave_it) == judge(ring, reading).are_enough()
  claim result is not :change_color(_)
  claim (result == :find_paler) == (reading.shade < ring.shade - shade_leeway)
  claim (result == :find_deeper) == (reading.shade > ring.shade + shade_leeway)
  claim if result is :turn(_) | :find_straighter { reading.slant > greatest_slant }
  claim if result is :turn(angle) { angle == reading.lean and angle != 0 }
  claim if result is :turn(_) { slant_if_turned < reading.slant }

  // Swapping ends is advised only when the paler end is all that's wrong.
  claim if result == :swap_ends {
    reading.fade < 0 and meets_commission(ring, Reading { ..reading, fade: 0 })
  }

  marks = judge(ring, reading)
  if marks.are_enough() { return :leave_it }

  // The shade comes first, since moving to other glass changes the streaks too.
  if reading.shade < ring.shade - shade_leeway { return :find_paler }
  if reading.shade > ring.shade + shade_leeway { return :find_deeper }
  if (marks.streaks else 100) >= pass_mark { return :swap_ends }
  is_worth_turning = reading.lean.abs() >= 5 and slant_if_turned < reading.slant
  if is_worth_turning { :turn(reading.lean) } else { :find_straighter }
}

// The positions of the panes that don't pass.
pub fn failing(all: [Grade]) -> List<Size> {
  claim every i in result { i < all.size }
  claim every i in 0..all.size { result.has(i) == not all[i].passes() }

  var found = List<Size>()
  for i, grade in all {
    if not grade.passes() { found.push(i) }
  }

  found
}

// The first pane after `from` that doesn't pass, wrapping round to `from` itself.
pub fn next_to_fix(all: [Grade], from: Size) -> Size? {
  claim (result is none) == every grade in all { grade.passes() }
  claim if result is some(next) { next < all.size and not all[next].passes() }
  claim if result is some(next) {
    every i in 0..all.size {
      is_skipped = if from < next { from < i < next } else { from < i or i < next }
      not is_skipped or all[i].passes()
    }
  }

  for i, grade in all {
    if i > from and not grade.passes() { return i }
  }

  all.find_where(grade => not grade.passes())
}

pub data Summary { panes: Size, passed: Size, streaks: Int, glow: Int }

// The averages are rounded down, so 100 means that every pane has full marks.
pub fn summarize(all: [Grade]) -> Summary {
  claim result.panes == all.size and result.passed == all.count(grade => grade.passes())
  claim (result.passed == result.panes) == every grade in all { grade.passes() }

  Summary {
    panes: all.size,
    passed: all.count(grade => grade.passes()),
    streaks: average(all.filter_map(grade => grade.marks.streaks)),
    glow: average(all.map(grade => grade.marks.glow)),
  }
}

fn average(marks: [Mark]) -> Int {
  if marks.is_empty() { 0 } else { marks.sum(mark => Int(mark)) / marks.size }
}

pub table Verdict | title: Str             | stars: Int | remark: Str {
  patchwork       | "A patchwork"          | 0          | "There is color here, but no rose yet."
  promising       | "A rose in bud"        | 1          | "It has begun to open, though some panes still pull against it."
  accepted        | "Commission fulfilled" | 2          | "The streaks reach outward, and the light gathers at the heart."
  masterpiece     | "A masterpiece"        | 3          | "It looks as though the glass had grown this way."
}

pub const masterpiece_mark = 95

pub fn Summary.verdict(self) -> Verdict {
  // High averages never make up for a pane that doesn't pass.
  claim (result is :accepted | :masterpiece) == (@passed == @panes)
  claim (result == :masterpiece) == (@passed == @panes and @streaks >= 95 and @glow >= 95)

  if @passed != @panes {
    return if @passed * 2 >= @panes { :promising } else { :patchwork }
  }

  if min(@streaks, @glow) >= masterpiece_mark { :masterpiece } else { :accepted }
}
