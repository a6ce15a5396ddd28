// Paints the sheets, and the paper templates on them.
import browser
import ./bench { Sheet }
import ./layout { Layout }
import ./outline
import ./pen { Pen, briefly, disc, fill, line_through, path_of, posed, stroke }
import ./placement { Placement }
import ./plane { Vector, vector }
import ./rose { Pane }
import ./stock { Stock }
import ./tint { tint_of }

const paper = "#f4ead2"
const chosen_paper = "#ffffff"
const warning = "#ff9d85"
const approval = "#14532d"
const ink = "#2b2118"

pub data Scene {
  layout: Layout,
  passing: List<Bool>,
  selected: Size,
  partner: Size?,
  knob: Vector,
  chalk: Placement?,
  refused: Placement?,
}

pub fn paint(canvas: HTMLCanvasElement, stock: Stock, scene: Scene) {
  on = pen.fresh(canvas, F64(bench.width))
  for sheet in Sheet.all { paint_sheet(on, stock, sheet) }
  (panes, placements) = (scene.layout.design.panes(), scene.layout.placements)
  for i, pane in panes {
    if i != scene.selected { paint_template(on, pane, placements[i], i == scene.partner) }
  }

  paint_knob(on, panes[scene.selected], placements[scene.selected], scene.knob)
  paint_template(on, panes[scene.selected], placements[scene.selected], true)
  for i, passes in scene.passing {
    if scene.layout.wanted(i) is some(sheet) { paint_wanted_color(on, placements[i], sheet) }
    paint_label(on, panes[i], placements[i], passes)
  }

  if scene.chalk is some(place) { paint_ghost(on, panes[scene.selected], place, chosen_paper) }
  if scene.refused is some(wanted) {
    posed(
      on,
      wanted.pose(),
      () => fill(on, path_of(panes[scene.selected].shape), "rgb(0 0 0 / 0.4)"),
    )
    paint_ghost(on, panes[scene.selected], wanted, warning)
  }
}

fn paint_sheet(on: Pen, stock: Stock, sheet: Sheet) {
  briefly(on, () => {
    on.translate(sheet.left, sheet.top)
    stock.paint(on, sheet)
    on.stroke_style = "rgb(255 255 255 / 0.35)"
    on.line_width = 2
    on.stroke_rect(1, 1, bench.sheet_width - 2, bench.sheet_height - 2)
    on.fill_style = "#b9ab94"
    on.font = "italic 22px Georgia, serif"
    on.fill_text(sheet.title, 2, -8)
  })
}

// A template is a paper frame, whose opening is exactly its pane. The paper is half a margin wide,
// so two templates are as close as they may be when their paper touches.
fn paint_template(on: Pen, pane: Pane, placement: Placement, is_selected: Bool) {
  opening = path_of(pane.shape)
  posed(on, placement.pose(), () => {
    if pane.ring != :heart { paint_arrow(on, pane.shape.tip) }
    outside = Path2D(opening)
    outside.rect(-200, -200, 400, 400)
    on.clip(outside, :evenodd)
    stroke(on, opening, "rgb(0 0 0 / 0.16)", F64(outline.margin_mm) + 9.0)
    stroke(on, opening, "rgb(0 0 0 / 0.3)", F64(outline.margin_mm) + 3.0)
    if is_selected {
      stroke(on, opening, "rgb(255 255 255 / 0.55)", F64(outline.margin_mm) + 17.0)
      stroke(on, opening, ink, F64(outline.margin_mm) + 11.0)
    }

    stroke(on, opening, if is_selected { chosen_paper } else { paper }, F64(outline.margin_mm))
  })
}

fn paint_knob(on: Pen, pane: Pane, placement: Placement, knob: Vector) {
  stalk = line_through([placement.pose().place(vector(pane.shape.tip + 6.0, 0.0)), knob])
  stroke(on, stalk, ink, 8.0)
  fill(on, disc(knob, 16.0), ink)
  fill(on, disc(knob, 13.5), chosen_paper)
  posed(on, plane.Pose { ..placement.pose(), center: knob }, () => {
    curl = Path2D()
    curl.arc(0, 0, 7.5, 0.5, 4.7)
    curl.add_path(line_through([vector(-1.0, -10.5), vector(3.0, -7.0), vector(-1.0, -3.5)]))
    stroke(on, curl, ink, 2.2)
  })
}

// A dashed outline, for a place where a template isn't.
fn paint_ghost(on: Pen, pane: Pane, placement: Placement, color: Str) {
  posed(on, placement.pose(), () => {
    opening = path_of(pane.shape)
    paint_arrow(on, pane.shape.tip)
    stroke(on, opening, "rgb(0 0 0 / 0.7)", 9.0)
    on.set_line_dash([10, 10])
    stroke(on, opening, color, 4.5)
  })
}

// The arrow points to the end that will face the window's rim.
fn paint_arrow(on: Pen, tip: F64) {
  head = [vector(tip - 16.0, -6.0), vector(tip - 7.0, 0.0), vector(tip - 16.0, 6.0)]
  arrow = line_through(head)
  arrow.add_path(line_through([vector(0.0, 0.0), head[1]]))
  stroke(on, arrow, "rgb(0 0 0 / 0.35)", 5.0)
  stroke(on, arrow, paper, 2.2)
}

fn paint_label(on: Pen, pane: Pane, placement: Placement, passes: Bool) {
  words = if passes { "✓{pane.label()}" } else { pane.label() }
  width = 12 + 12 * words.char_count()
  tag = Path2D()
  tag.round_rect(placement.x - width / 2, placement.y - 12, width, 24, 6)
  fill(on, tag, if passes { approval } else { paper })
  briefly(on, () => {
    on.fill_style = if passes { chosen_paper } else { ink }
    on.font = "600 18px system-ui, sans-serif"
    on.text_align = :center
    on.fill_text(words, placement.x, placement.y + 6)
  })
}

// This joins the label on the side away from the arrow, which on a small template it would hide.
fn paint_wanted_color(on: Pen, placement: Placement, sheet: Sheet) {
  top = placement.y + (if placement.turn < 180 { -36 } else { 12 })
  tag = Path2D()
  tag.round_rect(placement.x - 30, top, 60, 24, 6)
  stroke(on, tag, paper, 5.0)
  fill(on, tag, tint_of(sheet).color(if sheet == :honey { 0.55 } else { 0.36 }, 0.0).css())
  briefly(on, () => {
    on.fill_style = if sheet == :honey { ink } else { chosen_paper }
    on.font = "600 16px system-ui, sans-serif"
    on.text_align = :center
    on.fill_text(sheet.name, placement.x, top + 17, 54)
  })
}
