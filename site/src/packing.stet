// Looks for a way to cut many panes from one sheet. This only proposes places, and the layout and
// the marks decide. The exports run as Wasm, since as JavaScript they'd be too slow for a phone.
import ./bench { Sheet }
import ./glance { Glance, Grid, glance_over }
import ./glass { Glass }
import ./layout { is_on_sheet, trace }
import ./marks { greatest_slant, judge, shade_leeway }
import ./outline { margin_mm }
import ./placement { Placement }
import ./plane { heading, radians }
import ./reading { read }
import ./rose { Design, Pane, Ring }

// A place for any one of a ring's panes, since they all have the same shape.
pub data Spot { ring: Ring, placement: Placement }

// The tightest of the patron's schemes need this fine a grid, and petals that are tilted a little
// from the streaks so that they nest. The narrowest template's middle can come about 45 mm from an
// edge. So the grid begins at 46, and runs on toward 40 to bring its last row as near the far edge.
const petal_grid = Grid { near_inset: 46, far_inset: 40, step: 10, tilts: [0, -9, 9] }
const circle_grid = Grid { ..petal_grid, tilts: [0] }

// A glance can be off, so its limits are a little wide. Turning a template brings other glass under
// it, so until then the shade's limit is wider still.
const unturned_shade_leeway = 2 * shade_leeway
const glance_shade_leeway = shade_leeway + 1
const greatest_glance_slant = greatest_slant + 4

// Where a ring's panes might pass, with the most promising first.
export fn prospects(design: Design, ring: Ring, sheet: Sheet, glass: Glass) -> List<Spot> {
  pane = a_pane_of(design, ring)
  is_round = pane.shape.corners.all(corner => corner.length() > pane.shape.tip - 1.0)
  places = glance_over(
    pane,
    sheet,
    glass,
    if is_round { circle_grid } else { petal_grid },
    unturned => (unturned.shade - ring.shade).abs() <= unturned_shade_leeway,
    glance => might_pass(pane, glance),
  )

  places.map(placement => Spot { ring, placement })
}

fn might_pass(pane: Pane, glance: Glance) -> Bool {
  (glance.reading.shade - pane.ring.shade).abs() <= glance_shade_leeway
    and (pane.ring == :heart or glance.reading.slant <= greatest_glance_slant)
    and is_on_sheet(glance.placement, trace(pane, glance.placement))
}

fn a_pane_of(design: Design, ring: Ring) -> read Pane {
  panes = design.panes()
  panes[panes.find_where(pane => pane.ring == ring) else panic("the window has this ring")]
}

// How far each ring's shape reaches at each whole degree from its tip. That tells whether two
// templates clash far sooner than their outlines do.
pub type Calipers { reaches: List<List<F64>> }

const compass = List.filled_by(360, degrees => heading(radians(F64(degrees))))

pub fn Calipers.new(design: Design) -> Calipers {
  reaches = Ring.all.filter(ring => design.has(ring)).map(ring => {
    corners = a_pane_of(design, ring).shape.corners
    compass.map(way => corners.map(corner => corner.dot(way)).max() else panic("it has corners"))
  })

  Calipers { reaches }
}

// The extra half millimeter covers the layout's rounding, so it accepts whatever this does.
const safe_gap = F64(margin_mm) + 0.5

pub fn Calipers.clash(self, a: Spot, b: Spot) -> Bool {
  (dx, dy) = (F64(b.placement.x - a.placement.x), F64(b.placement.y - a.placement.y))
  a_reach = @reaches[Int(a.ring)]
  b_reach = @reaches[Int(b.ring)]
  tip_to_tip = a_reach[0] + b_reach[0] + safe_gap + 1.0
  if dx * dx + dy * dy > tip_to_tip * tip_to_tip { return false }
  for degrees in 0..360 by 6 {
    ahead = dx * compass[degrees].x + dy * compass[degrees].y
    if ahead < safe_gap { continue }
    taken = a_reach[(degrees + 360 - a.placement.turn) % 360]
      + b_reach[(degrees + 540 - b.placement.turn) % 360]
    if ahead - taken >= safe_gap { return false }
  }

  true
}

// The spots that are clear of the `fixed` templates. Those where a pane of this ring could go at
// once come first, and then those with the fewest `loose` ones in the way.
export fn left_over(
  design: Design,
  spots: [Spot],
  ring: Ring,
  fixed: [Spot],
  loose: [Spot],
) -> List<Spot> {
  calipers = Calipers(design)
  var ranked = List<(Int, Spot)>()
  for spot in spots {
    if fixed.any(other => calipers.clash(spot, other)) { continue }
    crowd = loose.count(other => calipers.clash(spot, other))
    ranked.push((if crowd == 0 and spot.ring == ring { 0 } else { 1 + crowd }, spot))
  }

  ranked.sorted_by(((rank, _)) => rank).map(((_, spot)) => spot)
}

type Standing = unread | passes | chosen | fails_marks

// `clashes` counts the chosen spots that are in its way. `wear` grows each time that it or a close
// neighbor is chosen, which sends the search on to other glass.
data Option { spot: Spot, standing: Standing = :unread, clashes: Int = 0, wear: Int = 0 }

data Choice { index: Size, clashes_with: List<Size> }

const cost_of_a_clash = 100
const wear_of_a_choice = 30
const wear_of_a_neighbor = 10
const neighbor_distance = 30

// Chooses spots that pass and are clear of each other, as many for each ring as `wanted` says. Each
// step takes the spot with the least in its way, and gives up whatever is. Earlier spots win ties.
// If the steps run out, this gives the most that it held at once.
export fn pack(
  design: Design,
  glass: Glass,
  spots: [Spot],
  wanted: [Int],
  steps: Int,
) -> List<Spot> {
  calipers = Calipers(design)
  var options = spots.map(spot => Option { spot }), missing = wanted.map(count => count)
  var held = List<Choice>(), best = List<Spot>()
  for _ in 0..steps {
    index = cheapest_that_passes(edit options, missing, design, glass) else break
    for choice in held.filter(it => it.clashes_with.has(index)) {
      options[choice.index].standing = :passes
      missing[Int(spots[choice.index].ring)] += 1
      for other in choice.clashes_with { options[other].clashes -= 1 }
    }

    held.retain(choice => options[choice.index].standing == :chosen)
    held.push(choose(edit options, index, calipers))
    missing[Int(spots[index].ring)] -= 1
    if held.size > best.size { best = held.map(choice => spots[choice.index]) }
  }

  best
}

// A close look is slow, so a spot gets one only when it's about to be chosen.
fn cheapest_that_passes(
  edit options: List<Option>,
  missing: [Int],
  design: Design,
  glass: Glass,
) -> Size? {
  loop {
    var cheapest: Size? = none, least = 0
    for index, option in options {
      if option.standing is :chosen | :fails_marks or missing[Int(option.spot.ring)] == 0 {
        continue
      }

      cost = option.clashes * cost_of_a_clash + option.wear
      if cheapest is none or cost < least { (cheapest, least) = (index, cost) }
    }

    index = try cheapest
    if options[index].standing == :passes { return index }
    spot = options[index].spot
    close_look = read(a_pane_of(design, spot.ring), spot.placement, glass)
    if judge(spot.ring, close_look).are_enough() { return index }
    options[index].standing = :fails_marks
  }
}

fn choose(edit options: List<Option>, index: Size, calipers: Calipers) -> Choice {
  spot = copy options[index].spot
  options[index].standing = :chosen
  options[index].wear += wear_of_a_choice
  var clashes_with = List<Size>()
  for other in 0..options.size {
    edit option = options[other]
    if not calipers.clash(spot, option.spot) { continue }
    clashes_with.push(other)
    option.clashes += 1
    (dx, dy) =
      (option.spot.placement.x - spot.placement.x, option.spot.placement.y - spot.placement.y)
    if dx * dx + dy * dy < neighbor_distance * neighbor_distance {
      option.wear += wear_of_a_neighbor
    }
  }

  Choice { index, clashes_with }
}
