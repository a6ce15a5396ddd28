import ./outline { are_apart }
import ./plane { vector }

expect Design.all.map(design => design.panes().size) == [13, 25, 37]
expect Design.abbey.panes()[0].title() == "Heart"
expect Design.abbey.panes()[11].title() == "Outer petal B3"
expect [Design.abbey.labels([0]), Design.abbey.labels([1, 10, 11])] == ["H", "A1, B2 and B3"]

test "there is stone between any two panes, and all are inside the rim" (design: Design) {
  panes = design.panes()
  for i, pane in panes {
    expect pane.shape.corners.all(corner => pane.pose.place(corner).length() < design.radius)
    for other in panes[..i] {
      expect are_apart(pane.shape.trace(pane.pose), other.shape.trace(other.pose))
    }
  }
}

// The proof that the glow brightens inward goes by the rings' order, and not by where they are.
test "each ring lies further from the center than the one before" (design: Design) {
  for pane in design.panes() {
    for other in design.panes().filter(it => Int(it.ring) > Int(pane.ring)) {
      expect pane.pose.center.length() < other.pose.center.length()
    }
  }
}

test "every shape is convex, which `contains` relies on" (design: Design) {
  for pane in design.panes() {
    expect pane.shape.corners.all(corner => pane.shape.contains(corner * 0.999))
    expect not pane.shape.corners.any(corner => pane.shape.contains(corner * 1.001))
  }
}

test "a pane's tip is its furthest point from the center" (design: Design) {
  for pane in design.panes() {
    tip = pane.pose.place(vector(pane.shape.tip, 0.0)).length()
    expect pane.shape.corners.all(corner => pane.pose.place(corner).length() < tip + 0.001)
  }
}

test "locating a point undoes placing it" (design: Design, x: i8, y: i8) {
  point = vector(F64(x), F64(y))
  for pane in design.panes() {
    expect (pane.pose.locate(pane.pose.place(point)) - point).length() < 1e-9
  }
}

test "a shape's samples are inside it, and account for its area" (design: Design) {
  for pane in design.panes() {
    corners = pane.shape.corners
    var area = 0.0
    for i, corner in corners { area += corner.cross(corners[(i + 1) % corners.size]) / 2.0 }
    samples = pane.shape.samples(4.0)
    expect samples.all(point => pane.shape.contains(point * 0.999))
    expect (F64(samples.size) * 16.0 / area - 1.0).abs() < 0.03
  }
}
