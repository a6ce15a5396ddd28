// What a press on the bench hits.
import ./layout { Layout }
import ./outline { margin_mm }
import ./plane { Vector, vector }

pub type Target = knob | template(index: Size)

// The selected template is turned by a knob, which stands this far past its tip.
const knob_stalk = 28.0

// A template's paper is half a margin wide.
const paper_width = F64(margin_mm) / 2.0

pub fn knob_of(layout: Layout, selected: Size) -> Vector {
  tip = layout.design.panes()[selected].shape.tip
  layout.placements[selected].pose().place(vector(tip + knob_stalk, 0.0))
}

// What a press at this point would take hold of. It may miss by `slack`.
pub fn target_at(layout: Layout, selected: Size, point: Vector, slack: F64) -> Target? {
  (index, gap) = nearest_template(layout, point)
  to_knob = (point - knob_of(layout, selected)).length()
  to_label = (point - layout.placements[index].center()).length()

  // The knob often lies over another template, which keeps the part that's nearer to its label.
  if gap == 0.0 and (index == selected or to_label < to_knob) { return :template(index) }
  if to_knob <= slack + 12.0 { return :knob }
  if gap <= max(slack, paper_width) { :template(index) } else { none }
}

// The template at this point, whether or not the knob is over it.
pub fn template_at(layout: Layout, point: Vector, slack: F64) -> Size? {
  (index, gap) = nearest_template(layout, point)
  if gap <= max(slack, paper_width) { index } else { none }
}

// Its index, and how far the point is from it.
fn nearest_template(layout: Layout, point: Vector) -> (Size, F64) {
  gaps = List.filled_by(layout.placements.size, i => {
    (i, layout.design.panes()[i].shape.distance_to(layout.placements[i].pose().locate(point)))
  })

  gaps.min_by(((_, gap)) => gap) else panic("every window has panes")
}
