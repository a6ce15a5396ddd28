import random
import ./outline { are_apart }
import ./reading { read_under }
import ./samples { pour_all }
import ./tint { Color }

test "the calipers accept only what the layout does, and refuse little more" (
  design: Design,
  seed: u64,
) {
  var rng = random.new(seed)
  (panes, calipers) = (design.panes(), Calipers(design))
  (a, b) = (panes[rng.below(panes.size)], panes[rng.below(panes.size)])
  fixed = Spot { ring: a.ring, placement: Placement { x: 690, y: 590, turn: rng.below(360) } }
  (turn, direction) = (rng.below(360), heading(rng.float() * 6.3))
  var refused_needlessly = 0
  for distance in 0..250 {
    center = fixed.placement.center() + direction * F64(distance)
    moved = Spot { ring: b.ring, placement: Placement { ..fixed.placement, turn }.moved_to(center) }
    is_lawful = are_apart(trace(a, fixed.placement), trace(b, moved.placement))
    expect is_lawful or calipers.clash(fixed, moved)
    if is_lawful and calipers.clash(fixed, moved) { refused_needlessly += 1 }
  }

  expect refused_needlessly <= 12
}

test "what's packed passes and keeps the margins, whether or not there's room for all" {
  set_time_limit(3m)
  sheets = pour_all(3)
  ruby = sheets[Int(Sheet.ruby)].value
  spots = prospects(:abbey, :inner, :ruby, ruby) + prospects(:abbey, :outer, :ruby, ruby)
  expect spots.all(it => is_on_sheet(it.placement, trace(a_pane_of(:abbey, it.ring), it.placement)))
  for count in [4, 8] {
    packed = pack(:abbey, ruby, spots, [0, count, count, 0], 300)
    if count == 4 {
      expect packed.size == 8 and packed.count(spot => spot.ring == :inner) == 4
    } else {
      expect 8 <= packed.size < 16
    }

    outlines = packed.map(spot => trace(a_pane_of(:abbey, spot.ring), spot.placement))
    for i, spot in packed {
      expect judge(spot.ring, read_under(a_pane_of(:abbey, spot.ring), spot.placement, sheets))
        .are_enough()
      expect spot.placement.sheet() == :ruby and is_on_sheet(spot.placement, outlines[i])
      expect outlines[..i].all(other => are_apart(outlines[i], other))
    }
  }
}

test "glass that suits nothing gives an empty packing" {
  black = Glass.painted(_ => Color { red: 0.0, green: 0.0, blue: 0.0 })
  expect prospects(:chapel, :outer, :moss, black).is_empty()
  wrong = Spot { ring: :outer, placement: Placement { x: 1026, y: 876, turn: 0 } }
  expect pack(:chapel, black, [wrong], [0, 0, 1, 0], 300).is_empty()
}
