import ./plane { heading, radians }
import ./rose { Design }
import ./tint { Color }

fn gray(shade: F64) -> Color { Color { red: 1.0, green: 1.0, blue: 1.0 } * (shade * 2.55) }

// Straight stripes at shade 50, which run at this many degrees.
fn stripes(turn: F64) -> Glass {
  across = heading(radians(turn)).perpendicular()
  Glass.painted(point => gray(50.0 + 10.0 * (point.dot(across) / 2.3).sin()))
}

fn mid_sheet(turn: Int) -> Placement { Placement { x: 1026, y: 876, turn } }

test "streaks are judged by the template's turn, wherever its pane is in the ring" {
  sheet = stripes(30.0)
  for pane in Design.abbey.panes().filter(it => it.ring == :outer) {
    // The lines from the center fan out across a petal, so straight streaks are a little off.
    along = read(pane, mid_sheet(30), sheet)
    expect 4 <= along.slant <= 6 and along.lean.abs() <= 1 and along.shade == 50
    expect 4 <= read(pane, mid_sheet(210), sheet).slant <= 6
    expect 84 <= read(pane, mid_sheet(120), sheet).slant <= 86
    askew = read(pane, mid_sheet(0), sheet)
    expect 29 <= askew.slant <= 31 and 29 <= askew.lean <= 31
    expect -41 <= read(pane, mid_sheet(70), sheet).lean <= -39
  }
}

// The average angle between straight streaks and the lines from the window's center.
fn slant_by_protractor(pane: Pane, degrees_from_arrow: Int) -> F64 {
  points = pane.shape.samples(2.0)
  total = points.sum(point => {
    radial = degrees(point.y.atan2(point.x + pane.pose.center.length()))
    degrees(radians(F64(degrees_from_arrow) - radial).cos().abs().acos())
  })

  total / F64(points.size)
}

test "every pane of every window has the slant that a protractor finds, on any sheet" {
  set_time_limit(2m)
  sheet = stripes(30.0)
  for design in Design.all {
    for index, pane in design.panes() {
      if pane.ring == :heart { continue }
      for askew in [0, 17, -20, 47, -75, 163] {
        (x, y) = (if index % 2 == 0 { 300 } else { 1100 }, if index % 4 < 2 { 250 } else { 900 })
        found = read(pane, Placement { x, y, turn: (30 - askew).floor_mod(360) }, sheet)
        expect (F64(found.slant) - slant_by_protractor(pane, askew)).abs() < 1.5
        expect (found.lean - ((askew + 90).floor_mod(180) - 90)).abs() <= 1
      }
    }
  }
}

test "streaks that fan out from where the window's center would be are perfect" {
  // An inner petal's middle is 158 mm from the center, and this template's is at (320, 270).
  sheet = Glass.painted(point => {
    gray(50.0 + 10.0 * (angle_of(point - vector(162.0, 270.0)) * 50.0).sin())
  })

  expect read(Design.abbey.panes()[3], mid_sheet(0), sheet).slant <= 2
}

test "turning a template end for end reverses its fade" {
  sheet = Glass.painted(point => gray(if point.x < 320.0 { 70.0 } else { 40.0 }))
  rim_light = Design.abbey.panes()[20]
  expect read(rim_light, mid_sheet(0), sheet) is Reading { shade: 55, fade: 30, .. }
  expect read(rim_light, mid_sheet(180), sheet) is Reading { shade: 55, fade: -30, .. }
  expect read(rim_light, mid_sheet(90), sheet) is Reading { shade: 55, fade: 0, .. }
}

test "only the glass under the template counts" {
  sheet = Glass.painted(point => {
    gray(if (point - vector(320.0, 270.0)).length() < 46.0 { 20.0 } else { 90.0 })
  })

  expect read(Design.abbey.panes()[20], mid_sheet(77), sheet) is Reading { shade: 20, fade: 0, .. }
}

test "plain glass doesn't pass for well-aimed streaks" {
  expect read(Design.abbey.panes()[1], mid_sheet(0), Glass.painted(_ => gray(40.0))).slant == 45
}

test "a bubble hardly changes the slant" {
  var sheet = stripes(0.0)
  sheet.trap_bubble(vector(320.0, 270.0), 4.3)
  expect read(Design.abbey.panes()[20], mid_sheet(0), sheet).slant <= 5
}
