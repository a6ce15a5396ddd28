// The colors that a window's panes should have. A color is one of the four sheets.
import json { Json }
import ./bench { Sheet }
import ./rose { Design, Pane, Ring }

pub type Colors = any_color | one(Sheet) | by_turns(odd: Sheet, even: Sheet)
pub Colors is Json

// The heart is a single pane, so it has one color, or none if any will do.
pub data Scheme {
  heart: Sheet? = none,
  inner: Colors = :any_color,
  outer: Colors = :any_color,
  rim: Colors = :any_color,
}

pub Scheme is Json

// This is none if the pane may be any color.
pub fn Scheme.wanted(self, pane: Pane) -> Sheet? {
  spec colors = [@inner, @inner, @outer, @rim][Int(pane.ring)]
  claim if pane.ring == :heart { result == @heart }
  claim pane.ring == :heart or match colors {
    :any_color => result is none
    :one(sheet) => result == sheet
    :by_turns(first, second) => result == [second, first][pane.number.floor_mod(2)]
  }

  @colors(pane.ring).at(pane.number)
}

pub fn Scheme.colors(self, ring: Ring) -> Colors {
  match ring {
    :heart => if @heart is some(sheet) { :one(sheet) } else { :any_color }
    :inner => @inner
    :outer => @outer
    :rim => @rim
  }
}

pub fn Scheme.recolored(self, ring: Ring, colors: Colors) -> Scheme {
  claim every other: Ring { other == ring or result.colors(other) == @colors(other) }
  claim ring == :heart and colors is :by_turns(_, _) or result.colors(ring) == colors

  match ring {
    :heart => Scheme { ..self, heart: colors.at(1) }
    :inner => Scheme { ..self, inner: colors }
    :outer => Scheme { ..self, outer: colors }
    :rim => Scheme { ..self, rim: colors }
  }
}

fn Colors.at(self, number: Int) -> Sheet? {
  match self {
    :any_color => none
    :one(sheet) => sheet
    :by_turns(odd, even) => if number % 2 == 0 { even } else { odd }
  }
}

// The color that's wanted for a pane, if a template on this sheet wouldn't give it that.
pub fn Scheme.missing_color(self, pane: Pane, sheet: Sheet) -> Sheet? {
  wanted = try @wanted(pane)
  if wanted == sheet { none } else { wanted }
}

pub fn Scheme.allows(self, pane: Pane, sheet: Sheet) -> Bool {
  claim result == (@wanted(pane) is none or @wanted(pane) == sheet)

  @missing_color(pane, sheet) is none
}

// The schemes that one choice sets. All but the first are the patron's.
pub table Preset | title: Str {
  any_color      | "Any color"
  garden         | "Garden"
  ember          | "Ember"
  twilight       | "Twilight"
}

// A ring that the window lacks is left at any color, so that schemes which look alike are equal.
pub fn Preset.scheme(self, design: Design) -> Scheme {
  (inner, outer, rim): (Colors, Colors, Colors) = match self {
    :any_color => return Scheme {}
    :garden => (:by_turns(:honey, :ruby), :by_turns(:cobalt, :moss), :by_turns(:ruby, :cobalt))
    :ember => (:by_turns(:ruby, :honey), :by_turns(:ruby, :moss), :by_turns(:cobalt, :moss))
    :twilight => (:by_turns(:honey, :ruby), :by_turns(:ruby, :cobalt), :by_turns(:cobalt, :moss))
  }

  Scheme { heart: :honey, inner, outer, rim: if design.has(:rim) { rim } else { :any_color } }
}
