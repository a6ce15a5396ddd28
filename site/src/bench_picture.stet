// Paints the sheets, and the paper templates on them.
import browser
import ./bench { Sheet }
import ./layout { Layout }
import ./outline
import ./pen { Pen, briefly, fill, line_through, path_of, posed, stroke }
import ./placement { Placement }
import ./plane { vector }
import ./rose { Pane }
import ./stock { Stock }

const paper = "#f4ead2"
const ink = "#2b2118"

pub data Scene { layout: Layout }

pub fn paint(canvas: HTMLCanvasElement, stock: Stock, scene: Scene) {
  on = pen.fresh(canvas, F64(bench.width))
  for sheet in Sheet.all { paint_sheet(on, stock, sheet) }
  for i, pane in scene.layout.design.panes() {
    paint_template(on, pane, scene.layout.placements[i])
  }
}

fn paint_sheet(on: Pen, stock: Stock, sheet: Sheet) {
  briefly(on, () => {
    on.translate(sheet.left, sheet.top)
    stock.paint(on, sheet)
    on.stroke_style = "rgb(255 255 255 / 0.35)"
    on.line_width = 2
    on.stroke_rect(1, 1, bench.sheet_width - 2, bench.sheet_height - 2)
    on.fill_style = "#b9ab94"
    on.font = "italic 22px Georgia, serif"
    on.fill_text(sheet.title, 2, -8)
  })
}

// A template is a paper frame, whose opening is exactly its pane. The paper is half a margin wide,
// so two templates are as close as they may be when their paper touches.
fn paint_template(on: Pen, pane: Pane, placement: Placement) {
  opening = path_of(pane.shape)
  posed(on, placement.pose(), () => {
    if pane.ring != :heart { paint_arrow(on, pane.shape.tip) }
    outside = Path2D(opening)
    outside.rect(-200, -200, 400, 400)
    on.clip(outside, :evenodd)
    stroke(on, opening, "rgb(0 0 0 / 0.16)", F64(outline.margin_mm) + 9.0)
    stroke(on, opening, "rgb(0 0 0 / 0.3)", F64(outline.margin_mm) + 3.0)
    stroke(on, opening, paper, F64(outline.margin_mm))
  })

  paint_label(on, pane, placement)
}

// The arrow points to the end that will face the window's rim.
fn paint_arrow(on: Pen, tip: F64) {
  head = [vector(tip - 21.0, -6.0), vector(tip - 12.0, 0.0), vector(tip - 21.0, 6.0)]
  arrow = line_through(head)
  arrow.add_path(line_through([vector(0.0, 0.0), head[1]]))
  stroke(on, arrow, "rgb(0 0 0 / 0.35)", 5.0)
  stroke(on, arrow, paper, 2.2)
}

fn paint_label(on: Pen, pane: Pane, placement: Placement) {
  width = 14 + 12 * pane.label().size
  tag = Path2D()
  tag.round_rect(placement.x - width / 2, placement.y - 12, width, 24, 6)
  fill(on, tag, paper)
  briefly(on, () => {
    on.fill_style = ink
    on.font = "600 18px system-ui, sans-serif"
    on.text_align = :center
    on.fill_text(pane.label(), placement.x, placement.y + 6)
  })
}
