// A plain model of rule 3, which goes from a point of a pane to a pixel of the poured glass. It
// uses none of the poses, cuts or pictures that the page does.
import json
import math { pi }
import test_tabs { BrowserTab }
import ./bench { Sheet }
import ./furnace { Batch }
import ./glass { Glass }
import ./layout { Layout }
import ./placement { Placement }
import ./plane { Vector, vector }
import ./player { open_saved_workshop }
import ./rose { Design, Pane }
import ./samples { pour_all, scattered }
import ./saved { Job, Saved }
import ./shape { Shape }
import ./survey { Survey }
import ./tint { Color }

// A game in progress, and the glass for it.
pub data Game { layout: Layout, batch: Batch, sheets: List<Frozen<Glass>> }

pub fn Game.new(design: Design) -> Game {
  batch: Batch = [2, 7, 11][Int(design)]
  Game { layout: scattered(design, 1), batch, sheets: pour_all(batch) }
}

pub fn Game.survey(self) -> Survey { Survey(@layout, @sheets) }

pub fn Game.open(self) -> BrowserTab { open_saved_workshop(@saved_text()) }

pub fn Game.saved_text(self) -> Text {
  job = Job { design: @layout.design, batch: @batch, placements: @layout.placements }
  json.encode(Saved { design: job.design, jobs: [job] })
}

fn turned(point: Vector, angle: F64) -> Vector {
  (cos, sin) = (angle.cos(), angle.sin())
  vector(point.x * cos - point.y * sin, point.x * sin + point.y * cos)
}

// A pane points away from the window's center, and the heart points up.
fn outward(pane: Pane) -> F64 {
  if pane.ring == :heart { -pi / 2.0 } else { pane.pose.center.y.atan2(pane.pose.center.x) }
}

// From a point of a pane's shape to where that is in the window, or on the bench.
pub fn in_pane(pane: Pane, point: Vector) -> Vector {
  pane.pose.center + turned(point, outward(pane))
}

pub fn in_template(placement: Placement, point: Vector) -> Vector {
  vector(F64(placement.x), F64(placement.y)) + turned(point, F64(placement.turn) * pi / 180.0)
}

// Points all round a shape, this many millimeters outside its edge, or inside if that's negative.
pub fn round_edge(shape: Shape, distance: F64) -> List<Vector> {
  [2, 6, 9, 13, 18, 22, 25, 29].map(i => {
    (from, to) = (shape.corners[i], shape.corners[i + 1])
    from.mix(to, 0.5) + turned(to - from, -pi / 2.0) * (distance / (to - from).length())
  })
}

// Points from near a shape's middle to just inside its edge.
pub fn spread_over(shape: Shape) -> List<Vector> {
  round_edge(shape, -4.0).flat_map(point => [point, point * 0.7, point * 0.4])
}

// The color of the glass at a point of the bench, blended from the four nearest pixels.
pub fn Game.glass_at(self, point: Vector) -> Color {
  sheet = Sheet.all.first_where(it => {
    0.0 < point.x - F64(it.left) < 640.0 and 0.0 < point.y - F64(it.top) < 540.0
  }) else panic("no glass is there")

  spot = (point - vector(F64(sheet.left), F64(sheet.top))) * 1.5 - 0.5
  (column, row) = (spot.x.floor().to_int_clamped(0, 958), spot.y.floor().to_int_clamped(0, 808))
  [upper, lower] = [row, row + 1].map(y => {
    left = pixel(@sheets[Int(sheet)].value, column, y)
    left.mix(pixel(@sheets[Int(sheet)].value, column + 1, y), spot.x - F64(column))
  }) else panic("there are two rows")

  upper.mix(lower, spot.y - F64(row))
}

fn pixel(sheet: Glass, column: Int, row: Int) -> Color {
  bytes = sheet.pixels[(row * 960 + column) * 4..]
  Color { red: F64(bytes[0]), green: F64(bytes[1]), blue: F64(bytes[2]) }
}

// The color that a pane should show at a point of the window.
pub fn Game.glass_for(self, index: Size, point: Vector) -> Color {
  pane = @layout.design.panes()[index]
  in_shape = turned(point - pane.pose.center, -outward(pane))
  @glass_at(in_template(@layout.placements[index], in_shape))
}
