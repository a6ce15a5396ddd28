// The bench, and the four sheets of glass that lie on it. Lengths are in millimeters, from the
// bench's top left corner.
import json { Json }
import ./outline { Rectangle, ticks_per_mm }
import ./plane { Vector, vector }

pub const sheet_width = 640
pub const sheet_height = 540
pub const width = 1380
pub const height = 1180

pub type Across = Int where 0 <= it <= width
pub type Down = Int where 0 <= it <= height

pub table Sheet | title: Str | left: Across | top: Down {
  honey         | "Honey"    | 34           | 34
  ruby          | "Ruby"     | 706          | 34
  cobalt        | "Cobalt"   | 34           | 606
  moss          | "Moss"     | 706          | 606
}

pub Sheet is Json

pub fn Sheet.corner(self) -> Vector { vector(F64(@left), F64(@top)) }

pub fn Sheet.edges(self) -> Rectangle {
  Rectangle {
    left: @left * ticks_per_mm,
    top: @top * ticks_per_mm,
    right: (@left + sheet_width) * ticks_per_mm,
    bottom: (@top + sheet_height) * ticks_per_mm,
  }
}

// The sheet that a point is on, or else the nearest one.
pub fn sheet_at(x: Across, y: Down) -> Sheet {
  // So no two sheets overlap, and a template is never held to the edges of another sheet.
  claim every sheet: Sheet {
    if sheet.left <= x <= sheet.left + sheet_width and sheet.top <= y <= sheet.top + sheet_height {
      result == sheet
    }
  }

  match (x < width / 2, y < height / 2) {
    (true, true) => :honey
    (false, true) => :ruby
    (true, false) => :cobalt
    (false, false) => :moss
  }
}
