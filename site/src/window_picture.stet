// Paints the assembled window. Its pen measures in millimeters from the window's center.
import browser
import math { tau }
import ./layout { Layout }
import ./pen { Pen, briefly, disc, fill, path_of, posed, stroke }
import ./placement { Placement }
import ./plane { heading, vector }
import ./reading { Cut }
import ./rose { Design, Pane }
import ./stock { Stock }

pub data Scene { layout: Layout, selected: Size, partner: Size? }

const frame_width = 44.0
const center = vector(0.0, 0.0)

// From the center to the outside of the stone frame.
pub fn reach(design: Design) -> F64 { design.radius + frame_width }

// Wipes a canvas that the window is to fill.
pub fn centered(canvas: HTMLCanvasElement, design: Design) -> Pen {
  on = pen.fresh(canvas, 2.0 * reach(design))
  on.translate(reach(design), reach(design))
  on
}

pub fn paint(canvas: HTMLCanvasElement, stock: Stock, scene: Scene) {
  on = centered(canvas, scene.layout.design)
  panes = scene.layout.design.panes()
  if scene.partner is some(index) { stroke(on, opening_of(panes[index]), "#ffc857", 24.0) }
  stroke(on, opening_of(panes[scene.selected]), "#fff", 11.0)
  paint_glass(on, stock, scene.layout)
}

// A broken line runs round each pane that doesn't pass, on a canvas that's behind the glass.
pub fn paint_faults(canvas: HTMLCanvasElement, scene: Scene, failing: [Size]) {
  on = centered(canvas, scene.layout.design)
  on.line_cap = :butt
  on.set_line_dash([13, 9])
  for index in failing {
    // The selected pane's has to show beyond its white line.
    width = if index == scene.selected { 24.0 } else { 13.0 }
    stroke(on, opening_of(scene.layout.design.panes()[index]), "#ff9d85", width)
  }
}

pub fn paint_glass(on: Pen, stock: Stock, layout: Layout) {
  for i, pane in layout.design.panes() { paint_pane(on, stock, pane, layout.placements[i]) }
}

// The whole sheet is laid behind the pane, turned so that the template's opening falls on it.
fn paint_pane(on: Pen, stock: Stock, pane: Pane, placement: Placement) {
  cut = Cut(pane, placement)
  opening = path_of(pane.shape)
  posed(on, cut.in_window, () => {
    on.clip(opening, :nonzero)
    posed(on, cut.on_sheet.inverse(), () => stock.paint(on, placement.sheet()))
    stroke(on, opening, "rgb(10 6 4 / 0.3)", 3.0)
  })
}

pub fn paint_stone(on: Pen, design: Design) {
  fill(on, disc(center, reach(design) - 1.0), "#27231f")
  paint_frame(on, design.radius)
  openings = Path2D()
  for pane in design.panes() { openings.add_path(opening_of(pane)) }

  paint_molding(on, openings, 22.0)
  stroke(on, openings, "#15110e", 6.0)
}

fn opening_of(pane: Pane) -> Path2D {
  path = pen.line_through(pane.shape.corners.map(corner => pane.pose.place(corner)))
  path.close_path()
  path
}

// The frame is a ring of blocks with a boss on each, between two moldings.
fn paint_frame(on: Pen, radius: F64) {
  middle = radius + frame_width / 2.0
  stroke(on, disc(center, middle), "#453e36", frame_width - 4.0)
  blocks = 48
  for block in 0..blocks {
    joint = heading(F64(block) * tau / F64(blocks))
    stroke(on, pen.line_through([joint * radius, joint * (middle + 18.0)]), "#2a2520", 1.5)
    paint_molding(on, disc(heading((F64(block) + 0.5) * tau / F64(blocks)) * middle, 2.0), 7.0)
  }

  paint_molding(on, disc(center, radius + 3.0), 12.0)
  paint_molding(on, disc(center, radius + frame_width - 8.0), 9.0)
}

// A rounded bar of stone, lit from the top left.
fn paint_molding(on: Pen, path: Path2D, width: F64) {
  layers = [(2.2, "#171411", 1.0), (-1.2, "#8d8272", 0.95), (0.3, "#5f564b", 0.9)]
  for (shift, color, share) in layers {
    briefly(on, () => {
      on.translate(shift, shift)
      stroke(on, path, color, width * share)
    })
  }
}
