// What the page tests share. Positions are in millimeters, whatever size the page is drawn at.
import test_tabs { BrowserTab, TestColor, css, open_tab, wait }
import ./bench
import ./placement { Placement }
import ./plane { Vector }
import ./rose { Design }
import ./window_picture

pub fn open_workshop() -> BrowserTab {
  tab = open_tab("/")
  wait(1s)
  tab
}

pub fn on_bench(tab: BrowserTab, point: Vector) -> Vector {
  point * (tab.bounding_box(css("#bench")).width / F64(bench.width))
}

pub fn bench_color(tab: BrowserTab, point: Vector) -> TestColor {
  pixel = on_bench(tab, point)
  tab.color_at(css("#bench"), pixel.x, pixel.y)
}

// The point is measured from the window's center.
pub fn in_window(tab: BrowserTab, design: Design, point: Vector) -> Vector {
  reach = window_picture.reach(design)
  (point + reach) * (tab.bounding_box(css("#window")).width / (2.0 * reach))
}

pub fn window_color(tab: BrowserTab, design: Design, point: Vector) -> TestColor {
  pixel = in_window(tab, design, point)
  tab.color_at(css("#window"), pixel.x, pixel.y)
}

// The largest difference in any channel.
pub fn difference(a: TestColor, b: TestColor) -> Int {
  max((a.r - b.r).abs(), max((a.g - b.g).abs(), (a.b - b.b).abs()))
}

// Compares points of a pane on the screen with the same points of its template, and returns the
// average difference. The points keep clear of the template's label and arrow.
pub fn mismatch(tab: BrowserTab, design: Design, index: Size, placement: Placement) -> Int {
  pane = design.panes()[index]
  points = pane.shape.corners.map(it => it * 0.75).filter(it => it.y.abs() > 16.0)
  total = points.sum(point => {
    shown = window_color(tab, design, pane.pose.place(point))
    difference(shown, bench_color(tab, placement.pose().place(point)))
  })

  total / points.size
}
