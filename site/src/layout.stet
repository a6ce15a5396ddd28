// Where every template lies, and the scheme that they're laid out for. No other file can make or
// change a Layout, so its claims hold whatever the page does, even in the middle of a drag.
import ./bench { Sheet }
import ./outline { Point, are_a_margin_apart, are_apart, covers, have_strip_between }
import ./placement { Placement }
import ./rose { Design, Pane }
import ./scheme { Scheme }

// The template for a pane has the same index as the pane. `outlines` saves tracing each template
// again for every move.
pub type Layout {
  pub readonly design: Design,
  pub readonly placements: List<Placement>,
  pub readonly outlines: List<List<Point>>,
  pub readonly scheme: Scheme = Scheme {},
}
  // Every pane has exactly one template, which has the pane's own shape.
  claim @placements.size == @design.panes().size and @outlines.size == @placements.size
  claim every i in 0..@outlines.size { @outlines[i] == trace(@design.panes()[i], @placements[i]) }
  // Every template keeps the margin from the edges of its sheet, and from every other template.
  claim every i in 0..@outlines.size { is_on_sheet(@placements[i], @outlines[i]) }
  claim every i in 0..@outlines.size {
    every j in 0..@outlines.size { i == j or have_strip_between(@outlines[i], @outlines[j]) }
  }

pub fn trace(pane: Pane, placement: Placement) -> List<Point> { pane.shape.trace(placement.pose()) }

pub fn is_on_sheet(placement: Placement, outline: [Point]) -> Bool {
  placement.sheet().edges().has_room_for(outline)
}

// Whether every pane has a template that fits, for placements that aren't yet a layout.
pub spec fn are_lawful(design: Design, placements: [Placement]) -> Bool {
  panes = design.panes()
  placements.size == panes.size and every i in 0..panes.size {
    is_on_sheet(placements[i], trace(panes[i], placements[i])) and every j in 0..i {
      have_strip_between(trace(panes[i], placements[i]), trace(panes[j], placements[j]))
    }
  }
}

// This is none if the placements break a rule, as ones that were read from storage might.
pub fn Layout.of(design: Design, placements: [Placement]) -> Layout? {
  claim never panics
  claim (result is not none) == are_lawful(design, placements)
  claim if result is some(layout) { layout.design == design and layout.placements == placements }

  panes = design.panes()
  if placements.size != panes.size { return none }
  var outlines = List<List<Point>>()
  for i, placement in placements {
    invariant outlines.size == i
    invariant every j in 0..i { outlines[j] == trace(panes[j], placements[j]) }
    invariant every j in 0..i {
      is_on_sheet(placements[j], outlines[j])
        and every k in 0..j { have_strip_between(outlines[j], outlines[k]) }
    }

    outline = trace(panes[i], placement)
    if not is_on_sheet(placement, outline) { return none }
    if not outlines.all(other => are_apart(outline, other)) { return none }
    outlines.push(outline)
  }

  Layout { design, placements, outlines }
}

pub fn Layout.fits(self, index: Size, placement: Placement) -> Bool {
  require index < @placements.size
  spec wanted = trace(@design.panes()[index], placement)
  claim result
    == (is_on_sheet(placement, wanted) and every other in 0..@outlines.size {
      other == index or have_strip_between(wanted, @outlines[other])
    })

  outline = trace(@design.panes()[index], placement)
  if not is_on_sheet(placement, outline) { return false }
  for other, other_outline in @outlines {
    if other != index and not are_apart(outline, other_outline) { return false }
  }

  true
}

// The other templates that are too near a place for this one to go there.
pub fn Layout.in_the_way(self, index: Size, placement: Placement) -> List<Size> {
  require index < @placements.size
  spec wanted = trace(@design.panes()[index], placement)
  claim every other in result { other < @outlines.size }
  claim every other in 0..@outlines.size {
    result.has(other) == (other != index and not have_strip_between(wanted, @outlines[other]))
  }

  outline = trace(@design.panes()[index], placement)
  var found = List<Size>()
  for other, other_outline in @outlines {
    if other != index and not are_apart(outline, other_outline) { found.push(other) }
  }

  found
}

// Moves one template, if it fits there.
pub fn Layout.place(edit self, index: Size, placement: Placement) -> ignorable Bool {
  require index < @placements.size
  claim result == old @fits(index, placement)
  claim @design == old @design and @scheme == old @scheme
  claim if result { @placements[index] == placement } else { identical(self, old self) }
  claim every other in 0..@placements.size {
    other == index or @placements[other] == (old @placements)[other]
  }

  if not @fits(index, placement) { return false }
  @outlines[index] = trace(@design.panes()[index], placement)
  @placements[index] = placement
  true
}

// Exchanges the places and turns of two templates, if they're different ones of the same ring.
pub fn Layout.trade(edit self, a: Size, b: Size) -> ignorable Bool {
  require a < @placements.size, b < @placements.size
  claim result == (a != b and @design.panes()[a].ring == @design.panes()[b].ring)
  claim @design == old @design and @scheme == old @scheme
  claim result or identical(self, old self)
  claim if result {
    @placements[a] == (old @placements)[b] and @placements[b] == (old @placements)[a]
  }

  claim every other in 0..@placements.size {
    other == a or other == b or @placements[other] == (old @placements)[other]
  }

  // Each template then covers exactly the glass that the other did.
  claim if result {
    @outlines[a] == (old @outlines)[b] and @outlines[b] == (old @outlines)[a]
  }

  if a == b or @design.panes()[a].ring != @design.panes()[b].ring { return false }
  proof rose.a_ring_has_one_shape(@design, a, b)
  @placements.swap(a, b)
  @outlines.swap(a, b)
  true
}

// The color that the scheme wants for a pane, or none if any will do.
pub fn Layout.wanted(self, index: Size) -> Sheet? {
  require index < @placements.size

  @scheme.wanted(@design.panes()[index])
}

// The color that the scheme wants for a pane, if its template lies on another sheet.
pub fn Layout.missing_color(self, index: Size) -> Sheet? {
  require index < @placements.size

  @scheme.missing_color(@design.panes()[index], @placements[index].sheet())
}

// Any scheme is accepted, even one that the glass can't meet.
pub fn Layout.set_scheme(edit self, scheme: Scheme) {
  claim identical(self, Layout { ..old self, scheme })

  @scheme = scheme
}

// These two say what the rules are for. Cutting out one pane never spoils another, and no pane
// needs glass that isn't there.
pub proof fn no_glass_is_wanted_twice(layout: Layout, i: Size, j: Size, p: Point, q: Point) {
  require i < layout.outlines.size, j < layout.outlines.size, i != j
  require covers(layout.outlines[i], p), covers(layout.outlines[j], q)
  claim are_a_margin_apart(p, q)

  outline.strip_keeps_glass_apart(layout.outlines[i], layout.outlines[j], p, q)
}

pub proof fn no_template_nears_an_edge(layout: Layout, i: Size, point: Point) {
  require i < layout.outlines.size, covers(layout.outlines[i], point)

  spec edges = layout.placements[i].sheet().edges()
  claim edges.left + 120 <= point.x <= edges.right - 120
  claim edges.top + 120 <= point.y <= edges.bottom - 120

  outline.room_keeps_glass_from_edges(edges, layout.outlines[i], point)
}

// The templates start in tidy rows, a ring to a sheet, with no thought for the glass.
pub fn Layout.new(design: Design) -> Layout {
  placements = design.panes().map(pane => in_rows(design, pane))
  Layout.of(design, placements) else panic("each ring fits on a sheet in two rows")
}

fn in_rows(design: Design, pane: Pane) -> Placement {
  sheet = Sheet.all[Int(pane.ring)]
  count = design.panes().count(other => other.ring == pane.ring)
  rows = min(count, 2)
  columns = count / rows
  (row, column) = ((pane.number - 1) / columns, (pane.number - 1) % columns)
  Placement {
    x: sheet.left + spread(bench.sheet_width, column, columns),
    y: sheet.top + spread(bench.sheet_height, row, rows),
    turn: if row == 0 { 270 } else { 90 },
  }
}

// The middle of one of `count` equal parts, leaving out half a margin at each end.
fn spread(length: Int, position: Int, count: Int) -> Int {
  outline.margin_mm / 2 + (length - outline.margin_mm) * (2 * position + 1) / (2 * count)
}
