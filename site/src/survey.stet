// The measurements of every pane, and the marks that they earn.
import ./glass { Glass }
import ./layout { Layout }
import ./marks { Advice, Grade, Summary, advise, judge, meets_commission, summarize }
import ./reading { Reading, read_under }

pub type Survey {
  pub readonly layout: Layout,
  pub readonly sheets: List<Frozen<Glass>>,
  pub readonly readings: List<Reading>,
}
  // No reading is out of date. Each is of the glass that's under its pane's template now.
  claim @readings.size == @layout.placements.size
  claim every i in 0..@readings.size {
    @readings[i] == read_under(@layout.design.panes()[i], @layout.placements[i], @sheets)
  }

pub fn Survey.new(layout: Layout, sheets: [Frozen<Glass>]) -> Survey {
  claim result.layout == layout and result.sheets == sheets

  var readings = List<Reading>()
  for i, pane in layout.design.panes() {
    readings.push(read_under(pane, layout.placements[i], sheets))
  }

  Survey { layout, sheets, readings }
}

// Only the panes whose templates moved are measured again, which keeps a drag smooth.
pub fn Survey.follow(edit self, layout: Layout) {
  require layout.design == @layout.design
  claim @layout == layout and identical(@sheets, old @sheets)

  for i, placement in layout.placements {
    if placement != @layout.placements[i] {
      @readings[i] = read_under(layout.design.panes()[i], placement, @sheets)
    }
  }

  @layout = layout
}

pub fn Survey.grades(self) -> List<Grade> {
  claim result.size == @readings.size
  claim every i in 0..result.size { result[i].passes() == @meets_commission(i) }

  // The scheme changes neither figure.
  claim every i in 0..result.size {
    result[i].marks == judge(@layout.design.panes()[i].ring, @readings[i])
  }

  List.filled_by(@readings.size, i => {
    marks = judge(@layout.design.panes()[i].ring, @readings[i])
    Grade { marks, has_its_color: @layout.missing_color(i) is none }
  })
}

pub fn Survey.advice(self, index: Size) -> Advice {
  require index < @readings.size
  claim (result == :leave_it) == @meets_commission(index)
  claim (result is :change_color(_)) == not @has_its_color(index)
  claim if result is :change_color(sheet) { @layout.wanted(index) == sheet }

  spec too_pale_by = @readings[index].shade - @layout.design.panes()[index].ring.shade
  claim (result == :find_paler) == (@has_its_color(index) and too_pale_by < -7)
  claim (result == :find_deeper) == (@has_its_color(index) and too_pale_by > 7)

  // A turn that's advised brings the streaks nearer to outward, so turning can't go on for ever.
  claim if result is :turn(angle) {
    turned = @layout.placements[index].turned_by(angle)
    read_under(@layout.design.panes()[index], turned, @sheets).slant < @readings[index].slant
  }

  if @layout.missing_color(index) is some(sheet) { return :change_color(sheet) }
  (pane, reading) = (@layout.design.panes()[index], @readings[index])
  lined_up = @layout.placements[index].turned_by(reading.lean)
  advise(pane.ring, reading, read_under(pane, lined_up, @sheets).slant)
}

spec fn Survey.has_its_color(self, index: Int) -> Bool {
  wanted = @layout.scheme.wanted(@layout.design.panes()[index])
  wanted is none or wanted == @layout.placements[index].sheet()
}

spec fn Survey.meets_commission(self, index: Int) -> Bool {
  pane = @layout.design.panes()[index]
  meets_commission(pane.ring, read_under(pane, @layout.placements[index], @sheets))
    and @has_its_color(index)
}

pub fn Survey.summary(self) -> Summary {
  claim result.panes == @layout.design.panes().size

  // This is rule 5.
  claim (result.verdict() is :accepted | :masterpiece)
    == every i in 0..@layout.design.panes().size { @meets_commission(i) }

  summarize(@grades())
}
