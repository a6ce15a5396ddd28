// Paints the west end of the church, before the sun is added. The pen's origin is at the middle of
// the picture, which reaches at least 500 each way.
import browser
import ./pen { Pen, briefly, fill, line_through, stroke }
import ./plane { Vector, vector }
import ./rose { Design }
import ./window_picture

pub const rose_center = vector(0.0, -140.0)
pub const rose_radius = 305.0
pub const floor_line = 290.0

// Everything is seen from this height, which is where the lines of the floor meet.
const eye_level = 170.0
const far = 3000.0

pub fn paint(on: Pen, design: Design) {
  paint_wall(on)
  paint_floor(on)
  for bay in -3..=3 { paint_niche(on, F64(bay) * 98.0) }
  for bay in 0..6 { paint_arch(on, bay) }
  briefly(on, () => {
    on.translate(rose_center.x, rose_center.y)
    scale = rose_radius / window_picture.reach(design)
    on.scale(scale, scale)
    window_picture.paint_stone(on, design)
  })
}

fn paint_wall(on: Pen) {
  on.fill_style = "#211c19"
  on.fill_rect(-far, -far, 2.0 * far, 2.0 * far)
  for course in 0..30 {
    for block in -6..6 {
      // Any rule will do that makes neighboring blocks differ.
      lightness = 20.0 + F64((course * 7 + block * block * 3 + block * course).floor_mod(5)) * 0.8
      on.fill_style = "hsl(28 13% {lightness}%)"
      on.fill_rect(block * 76 + course % 2 * 38, floor_line - F64(course + 1) * 34.0, 74.5, 32.5)
    }
  }
}

fn paint_floor(on: Pen) {
  on.fill_style = "#2b2522"
  on.fill_rect(-far, floor_line, 2.0 * far, far)
  for row in 0..16 {
    (back, front) = (1.16.pow(F64(row)), 1.16.pow(F64(row + 1)))
    for column in -4..4 {
      (left, right) = (F64(column) * 95.0, F64(column + 1) * 95.0)
      corners = [(left, back), (right, back), (right, front), (left, front)]
      tile = line_through(corners.map(((x, nearness)) => closer(vector(x, floor_line), nearness)))
      fill(on, tile, if (row + column) % 2 == 0 { "#463d36" } else { "#38302b" })
    }
  }
}

// Where a point of the far wall would appear if it were this many times closer.
fn closer(point: Vector, nearness: F64) -> Vector {
  eye = vector(0.0, eye_level)
  eye + (point - eye) * nearness
}

fn pointed_arch(middle: F64, half_width: F64, spring: F64, apex: F64) -> Path2D {
  arch = Path2D()
  shoulder = spring + (apex - spring) * 0.62
  arch.move_to(middle - half_width, floor_line)
  arch.line_to(middle - half_width, spring)
  arch.quadratic_curve_to(middle - half_width, shoulder, middle, apex)
  arch.quadratic_curve_to(middle + half_width, shoulder, middle + half_width, spring)
  arch.line_to(middle + half_width, floor_line)
  arch
}

fn paint_niche(on: Pen, middle: F64) {
  niche = pointed_arch(middle, 38.0, 236.0, 186.0)
  fill(on, niche, "#1d1816")
  stroke(on, niche, "#574c42", 6.0)
}

// Each arch of the nave is closer and darker than the last, and hides whatever is outside it.
fn paint_arch(on: Pen, bay: Int) {
  briefly(on, () => {
    nearness = 1.3.pow(F64(bay))
    on.translate(0, eye_level * (1.0 - nearness))
    on.scale(nearness, nearness)
    on.line_cap = :butt
    arch = pointed_arch(0.0, 380.0, -200.0, -560.0)
    surround = Path2D(arch)
    for corner in [(far, floor_line), (far, -far), (-far, -far), (-far, floor_line)] {
      surround.line_to(corner.0, corner.1)
    }

    light = 0.78.pow(F64(bay))
    fill(on, surround, "hsl(26 14% {14.0 * light}%)")
    for (width, lightness) in [(46.0, 21.0), (34.0, 11.0), (28.0, 27.0), (12.0, 34.0)] {
      stroke(on, arch, "hsl(28 15% {lightness * light}%)", width)
    }
  })
}
