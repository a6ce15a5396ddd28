// Makes the sheets. Each begins as straight streaks, which eddies then stir into swirls. The same
// batch always gives the same glass, so only its number has to be saved.
import math { tau }
import random { Rng }
import extra/perlin { Noise }
import ./bench { Sheet, sheet_height, sheet_width }
import ./glass { Glass }
import ./plane { Vector, heading, vector }
import ./tint { Color, Tint }

// Only these batches are offered, since a test shows that each can fulfill every commission.
pub const batch_count = 12
pub type Batch = Int where 1 <= it <= batch_count

// An eddy turns the glass about its center by `twist` radians, and less further out.
data Eddy { center: Vector, radius: F64, twist: F64 }

// A patch adds clarity to the glass round its center, or takes some away.
data Patch { center: Vector, radius: F64, clarity: F64 }

data Recipe {
  tint: Tint,
  clarity: F64,
  grain: Vector,
  eddies: List<Eddy>,
  patches: List<Patch>,
  noise: Noise,
}

table usual_clarity(sheet: Sheet) -> F64 {
  :honey  => 0.48
  :ruby   => 0.53
  :cobalt => 0.44
  :moss   => 0.43
}

const bubbles_in_a_sheet = 110

export fn pour(batch: Batch, sheet: Sheet) -> Glass {
  var rng = random.stream(batch, Int(sheet))
  recipe = Recipe.draw(edit rng, sheet)
  var made = Glass.painted(point => recipe.color_at(point))
  for _ in 0..bubbles_in_a_sheet {
    made.trap_bubble(anywhere(edit rng), 1.1 + 3.2 * rng.float().pow(4.0))
  }

  made
}

fn Recipe.draw(edit rng: Rng, sheet: Sheet) -> Recipe {
  // Eddies and patches get a quarter of the sheet each, so that no sheet is dull or all one shade.
  var quarters = [vector(0.0, 0.0), vector(0.5, 0.0), vector(0.0, 0.5), vector(0.5, 0.5)]
  rng.shuffle(edit quarters)
  eddies = [
    Eddy { center: within(edit rng, quarters[0]), radius: 105.0, twist: twist(edit rng, 3.0) },
    Eddy { center: within(edit rng, quarters[1]), radius: 230.0, twist: twist(edit rng, 0.7) },
  ]

  patches = [
    Patch { center: within(edit rng, quarters[1]), radius: 170.0, clarity: 0.2 },
    Patch { center: within(edit rng, quarters[2]), radius: 140.0, clarity: 0.31 },
    Patch { center: within(edit rng, quarters[3]), radius: 150.0, clarity: -0.19 },
  ]

  Recipe {
    tint: tint.tint_of(sheet),
    clarity: usual_clarity(sheet),
    grain: heading((rng.float() - 0.5) * tau / 5.0),
    eddies,
    patches,
    noise: Noise { grid_spacing: 1.0, seed: rng.next() },
  }
}

fn anywhere(edit rng: Rng) -> Vector {
  vector(rng.float() * F64(sheet_width), rng.float() * F64(sheet_height))
}

// A point near the middle of a quarter, whose corner is given as a fraction of the sheet.
fn within(edit rng: Rng, quarter: Vector) -> Vector {
  fraction = quarter + vector(0.17 + 0.16 * rng.float(), 0.17 + 0.16 * rng.float())
  vector(fraction.x * F64(sheet_width), fraction.y * F64(sheet_height))
}

fn twist(edit rng: Rng, typical: F64) -> F64 {
  typical * (0.8 + 0.4 * rng.float()) * (if rng.chance(0.5) { 1.0 } else { -1.0 })
}

// Falls smoothly from 1 at the center to 0 at twice the radius.
fn nearness(point: Vector, center: Vector, radius: F64) -> F64 {
  rest = max(1.0 - (point - center).length_squared() / (4.0 * radius * radius), 0.0)
  rest * rest * rest * rest
}

// Where the glass at a point came from, before it was stirred. There, the streaks run along x.
fn Recipe.unstirred(self, point: Vector) -> Vector {
  var source = point
  for eddy in @eddies {
    angle = eddy.twist * nearness(source, eddy.center, eddy.radius)
    if angle != 0.0 {
      source = eddy.center + (source - eddy.center).rotate(heading(angle))
    }
  }

  straight = source.rotate(@grain)
  vector(straight.x, straight.y + 13.0 * @noise.sample(straight.x / 420.0, straight.y / 300.0))
}

fn Recipe.color_at(self, point: Vector) -> Color {
  source = @unstirred(point)
  bands = @streaks(source, 520.0, 46.0)
  threads = @streaks(source, 300.0, 13.0)
  hairs = @streaks(source, 210.0, 4.2)

  // A patch's edge is ragged, since it's drawn out along the streaks.
  ragged = 1.0 + 0.22 * threads + 0.15 * bands
  patches = @patches.sum(patch => patch.clarity * nearness(point, patch.center, patch.radius))
  wisp = max(1.0 - 7.0 * (bands + 0.25 * threads - 0.3).abs(), 0.0)
  clarity = @clarity + patches * ragged + 0.06 * bands + 0.065 * threads + 0.04 * hairs
  @tint.color(clarity + 0.15 * wisp * wisp, 0.3 + 0.75 * @streaks(source, 640.0, 88.0))
}

// Noise from -1 to 1, in streaks of about this length and width.
fn Recipe.streaks(self, source: Vector, length: F64, width: F64) -> F64 {
  @noise.sample(source.x / length + width, source.y / width)
}
