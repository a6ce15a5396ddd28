// What all the pictures need from a canvas.
import browser
import math { tau }
import ./plane { Pose, Vector }
import ./shape { Shape }

pub type Pen = CanvasRenderingContext2D

// A pen for a new canvas that isn't on the page.
pub fn scratch(width: Int, height: Int) -> Pen {
  canvas = document.create_element("canvas")
  canvas.width = width
  canvas.height = height
  pen_of(canvas)
}

pub fn pen_of(canvas: HTMLCanvasElement) -> Pen {
  canvas.get_context("2d") else panic("every canvas here has a 2D context")
}

// Wipes a canvas and gives it a pixel for each of the screen's. The pen measures in units of which
// the canvas is `width` across.
pub fn fresh(canvas: HTMLCanvasElement, width: F64) -> Pen {
  density = min(window.device_pixel_ratio, 2.0)
  columns = (F64(canvas.client_width) * density).to_int_clamped(1, 8192)
  rows = (F64(canvas.client_height) * density).to_int_clamped(1, 8192)
  if canvas.width != columns or canvas.height != rows {
    canvas.width = columns
    canvas.height = rows
  }

  pen = pen_of(canvas)
  pen.reset()
  pen.scale(F64(columns) / width, F64(columns) / width)
  pen.line_join = :round
  pen.line_cap = :round
  pen
}

// Whatever `paint` does to the pen's settings is undone afterward.
pub fn briefly(pen: Pen, paint: fn()) {
  pen.save()
  paint()
  pen.restore()
}

// Paints in a shape's own coordinates, with the shape lying in this pose.
pub fn posed(pen: Pen, pose: Pose, paint: fn()) {
  briefly(pen, () => {
    (x, y) = (pose.outward.x, pose.outward.y)
    pen.transform(x, y, -y, x, pose.center.x, pose.center.y)
    paint()
  })
}

pub fn path_of(shape: Shape) -> Path2D {
  path = line_through(shape.corners)
  path.close_path()
  path
}

pub fn line_through(points: [Vector]) -> Path2D {
  path = Path2D()
  for point in points { path.line_to(point.x, point.y) }

  path
}

pub fn disc(center: Vector, radius: F64) -> Path2D {
  path = Path2D()
  path.arc(center.x, center.y, radius, 0, tau)
  path
}

pub fn fill(pen: Pen, path: Path2D, color: Str) {
  pen.fill_style = color
  pen.fill(path, :nonzero)
}

pub fn stroke(pen: Pen, path: Path2D, color: Str, width: F64) {
  pen.stroke_style = color
  pen.line_width = width
  pen.stroke(path)
}
