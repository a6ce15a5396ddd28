// What the page tests share. Positions are in millimeters, whatever size the page is drawn at.
import json
import test_tabs { BrowserTab, TabStorageArea, TestColor, css, open_blank_tab, open_tab, wait }
import ./bench
import ./placement { Placement }
import ./plane { Vector, vector }
import ./rose { Design }
import ./samples { finished }
import ./saved { Saved }
import ./tint { Color }
import ./window_picture

pub fn open_workshop() -> BrowserTab {
  tab = open_tab("/")
  wait(1s)
  tab
}

pub const storage_key = "choosing-the-glass"

// Opens the page at the large size, in a browser that has already saved this text. The first
// release saved in :local.
pub fn open_saved_workshop(text: Str, area: TabStorageArea = :unsent) -> BrowserTab {
  tab = open_blank_tab()
  tab.resize(2560, 1600)

  // Only an open page can find the keys of :unsent.
  if area == :unsent { tab.visit("/") }
  tab.store(area, storage_key, text, is_heard: false)
  if area == :unsent { tab.reload() } else { tab.visit("/") }
  wait(1s)
  tab
}

pub fn open_on_touch_screen(width: Int, height: Int) -> BrowserTab {
  tab = open_blank_tab()
  tab.add_touch_screen()
  tab.resize(width, height)
  tab.visit("/")
  wait(1s)
  tab
}

// Opens one of the first release's finished windows.
pub fn open_finished(design: Design) -> BrowserTab {
  tab = open_blank_tab()
  tab.resize(1280, 800)
  tab.store(:local, storage_key, finished, is_heard: false)
  tab.visit("/")
  tab.click(design.title)
  wait(1s)
  tab
}

pub fn choose_scheme(tab: BrowserTab, title: Str) {
  tab.click("Colors")
  tab.click(css(".presets button", text: title))
  tab.click("Done")
}

pub fn saved_work(tab: BrowserTab) -> Saved {
  json.decode<Saved>(tab.stored(:unsent, storage_key) else panic("nothing has been saved"))
}

pub fn saved_places(tab: BrowserTab, design: Design) -> List<Placement> {
  saved_work(tab).job(design).placements
}

// The selected pane's label.
pub fn current(tab: BrowserTab) -> Text { tab.texts(css(".current")).join("") }

// What the line under the bench says.
pub fn line(tab: BrowserTab) -> Text { tab.texts(css(".guide"))[0] }

pub fn on_bench(tab: BrowserTab, point: Vector) -> Vector {
  point * (tab.bounding_box(css("#bench")).width / F64(bench.width))
}

pub fn bench_color(tab: BrowserTab, point: Vector) -> TestColor {
  pixel = on_bench(tab, point)
  tab.color_at(css("#bench"), pixel.x, pixel.y)
}

// The point is measured from the window's center.
pub fn in_window(tab: BrowserTab, design: Design, point: Vector) -> Vector {
  reach = window_picture.reach(design)
  (point + reach) * (tab.bounding_box(css("#window")).width / (2.0 * reach))
}

pub fn window_color(tab: BrowserTab, design: Design, point: Vector) -> TestColor {
  pixel = in_window(tab, design, point)
  tab.color_at(css("#window"), pixel.x, pixel.y)
}

// The largest difference in any channel.
pub fn difference(a: Color, b: Color) -> F64 {
  max((a.red - b.red).abs(), max((a.green - b.green).abs(), (a.blue - b.blue).abs()))
}

// A canvas that's `width` units across, and has the point `middle` at its middle.
pub type Picture { tab: BrowserTab, canvas: Text, corner: Vector, unit: F64, on_page: F64 }

pub fn Picture.new(tab: BrowserTab, canvas: Str, width: F64, middle: Vector) -> Picture {
  box = tab.bounding_box(css(canvas))
  corner = middle - vector(width, width * box.height / box.width) / 2.0
  columns = tab.attribute(css(canvas), "width")?.to_float() else panic("it hasn't been painted")
  Picture { tab, canvas, corner, unit: width / columns, on_page: box.width / columns }
}

pub fn picture_of_bench(tab: BrowserTab) -> Picture {
  Picture(tab, "#bench", 1380.0, vector(690.0, 590.0))
}

// A pixel of the canvas itself, which may be a fraction wider or narrower than one of the page's.
fn Picture.color_of(self, pixel: Vector) -> Color {
  spot = (pixel + 0.4) * @on_page
  found = @tab.color_at(css(@canvas), spot.x, spot.y)
  Color { red: F64(found.r), green: F64(found.g), blue: F64(found.b) }
}

// Streaks are only a few pixels wide, so this says just where the pixel's middle is.
pub fn Picture.pixel_near(self, point: Vector) -> (Vector, Color) {
  pixel = ((point - @corner) / @unit).map(F64.floor)
  (@corner + (pixel + 0.5) * @unit, @color_of(pixel))
}

pub fn Picture.is_clear_at(self, point: Vector) -> Bool {
  spot = (point - @corner) / @unit * @on_page
  @tab.color_at(css(@canvas), spot.x, spot.y).a == 0
}

fn Picture.blended_at(self, point: Vector) -> Color {
  spot = (point - @corner) / @unit - 0.5
  pixel = spot.map(F64.floor)
  rows = [0.0, 1.0].map(down => {
    left = @color_of(pixel + vector(0.0, down))
    left.mix(@color_of(pixel + vector(1.0, down)), spot.x - pixel.x)
  })

  rows[0].mix(rows[1], spot.y - pixel.y)
}

// Compares points of a pane on the screen with the same points of its template, and returns the
// average difference. The points keep clear of the template's label and arrow.
pub fn mismatch(tab: BrowserTab, design: Design, index: Size, placement: Placement) -> F64 {
  pane = design.panes()[index]
  points = [4, 7, 9, 12, 20, 23, 25, 28].map(corner => pane.shape.corners[corner] * 0.75)
  window = Picture(tab, "#window", 2.0 * window_picture.reach(design), vector(0.0, 0.0))
  sheets = picture_of_bench(tab)
  total = points.sum(point => {
    (middle, color) = window.pixel_near(pane.pose.place(point))
    difference(color, sheets.blended_at(placement.pose().place(pane.pose.locate(middle))))
  })

  total / F64(points.size)
}

pub fn point_on_bench(tab: BrowserTab, point: Vector) {
  pixel = on_bench(tab, point)
  tab.point_at(css("#bench"), pixel.x, pixel.y)
}

// Presses at one point and moves to another, without letting go.
pub fn carry(tab: BrowserTab, from: Vector, to: Vector) {
  point_on_bench(tab, from)
  tab.pointer_down()
  point_on_bench(tab, to)
}

pub fn drag(tab: BrowserTab, from: Vector, to: Vector) {
  carry(tab, from, to)
  tab.pointer_up()
}

// At this size, a pixel is small beside a streak, so the two canvases can be compared.
pub fn open_large_workshop() -> BrowserTab {
  tab = open_workshop()
  tab.resize(2560, 1600)
  wait(100ms)
  tab
}

// Whether the abbey's pane shows the glass at this placement, and the bench has paper round it.
pub fn lies_at(tab: BrowserTab, index: Size, placement: Placement) -> Bool {
  shape = Design.abbey.panes()[index].shape
  side = shape.corners[8] * (1.0 + 3.0 / shape.corners[8].length())
  paper = bench_color(tab, placement.pose().place(side))
  min(paper.r, paper.b) >= 210 and mismatch(tab, :abbey, index, placement) <= 4.0
}

pub fn choose_pane(tab: BrowserTab, design: Design, index: Size) {
  pixel = in_window(tab, design, design.panes()[index].pose.center)
  tab.point_at(css("#window"), pixel.x, pixel.y)
  tab.pointer_down()
  tab.pointer_up()
}

// The whole numbers in what these elements show, in order.
pub fn numbers(tab: BrowserTab, selector: Str) -> List<Int> {
  numbers_in(tab.texts(css(selector)).join(" "))
}

pub fn numbers_in(shown: Str) -> List<Int> {
  digits = shown.bytes.map(byte => if byte.is_digit() { byte } else { u8(' ') }).utf8_lossy()
  digits.words().list().filter_map(word => word.to_int())
}
