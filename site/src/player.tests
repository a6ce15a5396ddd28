// What the page tests share. Positions are in millimeters, whatever size the page is drawn at.
import test_tabs { BrowserTab, TestColor, css, open_tab, wait }
import ./bench
import ./plane { Vector }

pub fn open_workshop() -> BrowserTab {
  tab = open_tab("/")
  wait(1s)
  tab
}

pub fn on_bench(tab: BrowserTab, point: Vector) -> Vector {
  point * (tab.bounding_box(css("#bench")).width / F64(bench.width))
}

pub fn bench_color(tab: BrowserTab, point: Vector) -> TestColor {
  pixel = on_bench(tab, point)
  tab.color_at(css("#bench"), pixel.x, pixel.y)
}
