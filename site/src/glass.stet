// A sheet of glass is a picture. The page draws these pixels and the marks are measured from them,
// so what's judged is what the player sees.
import ./bench
import ./plane { Vector }
import ./tint { Color }

pub const pixels_per_mm = 1.5
pub const columns = bench.sheet_width * 3 / 2
pub const rows = bench.sheet_height * 3 / 2

// There are four bytes for each pixel, as in a canvas's ImageData.
pub data Glass { pixels: List<u8> } where pixels.size == columns * rows * 4

// Makes a sheet from its color at each point, in millimeters from its top left corner.
pub fn Glass.painted(color_at: fn(Vector) -> Color) -> Glass {
  var pixels = List.filled(columns * rows * 4, u8(255))
  for row in 0..rows {
    for column in 0..columns {
      color = color_at(plane.vector(F64(column) + 0.5, F64(row) + 0.5) / pixels_per_mm)
      at = (row * columns + column) * 4
      pixels[at] = byte(color.red)
      pixels[at + 1] = byte(color.green)
      pixels[at + 2] = byte(color.blue)
    }
  }

  Glass { pixels }
}

fn byte(channel: F64) -> u8 { u8((channel + 0.5).to_int_clamped(0, 255)) }

// The shade at a point of the sheet, blended from the four nearest pixels.
pub fn Glass.shade_at(self, point: Vector) -> F64 {
  spot = point * pixels_per_mm - 0.5
  column = spot.x.floor().to_int_clamped(0, columns - 2)
  row = spot.y.floor().to_int_clamped(0, rows - 2)
  (right, down) = (spot.x - F64(column), spot.y - F64(row))
  upper = @shade_of(column, row) * (1.0 - right) + @shade_of(column + 1, row) * right
  lower = @shade_of(column, row + 1) * (1.0 - right) + @shade_of(column + 1, row + 1) * right
  upper * (1.0 - down) + lower * down
}

fn Glass.shade_of(self, column: Int, row: Int) -> F64 {
  at = (row * columns + column) * 4
  Color { red: F64(@pixels[at]), green: F64(@pixels[at + 1]), blue: F64(@pixels[at + 2]) }.shade()
}

// A bubble bends light away from its rim, which looks dark, and lets more through its middle.
pub fn Glass.trap_bubble(edit self, center: Vector, radius: F64) {
  (middle, reach) = (center * pixels_per_mm, radius * pixels_per_mm)
  for row in pixel(middle.y - reach - 1.0, rows)..pixel(middle.y + reach + 2.0, rows) {
    for column in pixel(middle.x - reach - 1.0, columns)..pixel(middle.x + reach + 2.0, columns) {
      offset = plane.vector(F64(column), F64(row)) - middle
      rim = max(1.0 - (offset.length() - reach).abs(), 0.0)
      gleam = max(1.0 - (offset + reach * 0.2).length() / reach, 0.0)
      at = (row * columns + column) * 4
      for edit channel in @pixels[at..at + 3] {
        channel = byte(F64(channel) * (1.0 - 0.3 * rim) + (255.0 - F64(channel)) * 0.85 * gleam)
      }
    }
  }
}

fn pixel(position: F64, limit: Int) -> Int { position.floor().to_int_clamped(0, limit) }
