test "every glass comes in every shade that the commission asks for" (sheet: Sheet) {
  for shade in [30.0, 48.0, 66.0, 84.0] {
    expect (tint_of(sheet).color_of_shade(shade).shade() - shade).abs() < 1.0
  }
}
