// The first letter of each pane's wanted color, in the window's order, or a dot for any color.
fn letters(scheme: Scheme, design: Design) -> Text {
  design.panes().map(pane => scheme.wanted(pane).map(it => "{it.name[..1]}") else ".").join("")
}

test "the patron's schemes have a honey heart, and each ring's own two colors by turns" {
  expect letters(Preset.garden.scheme(:abbey), :abbey) == "h" + "hrhrhrhr" + "cmcmcmcm" + "rcrcrcrc"
  expect letters(Preset.ember.scheme(:abbey), :abbey) == "h" + "rhrhrhrh" + "rmrmrmrm" + "cmcmcmcm"
  expect letters(Preset.twilight.scheme(:cathedral), :cathedral)
    == "h" + "hr".repeat(6) + "rc".repeat(6) + "cm".repeat(6)
  expect letters(Preset.any_color.scheme(:chapel), :chapel) == ".".repeat(13)
}

test "each ring has its own colors" {
  own = Scheme { outer: :one(:moss), rim: :by_turns(:cobalt, :honey) }
  expect letters(own, :abbey) == "." + "........" + "mmmmmmmm" + "chchchch"
}

test "the chapel's schemes ask nothing of ring C" (preset: Preset) {
  expect preset.scheme(:chapel) == Scheme { ..preset.scheme(:abbey), rim: :any_color }
}
