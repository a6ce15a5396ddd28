// Paints the finished window in its church, with the sun behind it.
import browser
import random
import ./daylight { Daylight }
import ./layout { Layout }
import ./nave_picture { floor_line, rose_center, rose_radius }
import ./pen { Pen, briefly, disc, fill, scratch }
import ./plane { Vector, vector }
import ./stock { Stock }
import ./window_picture

// The parts that stay the same as the sun moves.
pub type Setting { nave: HTMLCanvasElement, glass: HTMLCanvasElement, lit: Pen, haze: Pen }

// The haze has no sharp edges, so it's painted this many times smaller and then stretched.
const haze_coarseness = 5

pub fn Setting.new(width: Int, height: Int, stock: Stock, layout: Layout) -> Setting {
  nave = scratch(width, height)
  center_on(nave)
  nave_picture.paint(nave, layout.design)

  size = max(min(width, height) * 2 / 3, 1)
  glass = scratch(size, size)
  reach = window_picture.reach(layout.design)
  glass.scale(F64(size) / (2.0 * reach), F64(size) / (2.0 * reach))
  glass.translate(reach, reach)
  window_picture.paint_glass(glass, stock, layout)
  Setting {
    nave: nave.canvas,
    glass: glass.canvas,
    lit: scratch(size, size),
    haze: scratch(width.ceil_div(haze_coarseness), height.ceil_div(haze_coarseness)),
  }
}

// Wipes a canvas, and makes its pen measure as the nave does.
fn center_on(on: Pen) {
  (width, height) = (F64(on.canvas.width), F64(on.canvas.height))
  scale = min(width / 700.0, height / 1000.0)
  on.reset()
  on.set_transform(scale, 0, 0, scale, width / 2.0, height / 2.0)
}

fn cover(on: Pen, picture: HTMLCanvasElement) {
  briefly(on, () => {
    on.reset_transform()
    on.draw_image(picture, 0, 0, on.canvas.width, on.canvas.height)
  })
}

fn stamp(on: Pen, picture: HTMLCanvasElement, center: Vector, radii: Vector) {
  on.draw_image(picture, center.x - radii.x, center.y - radii.y, 2.0 * radii.x, 2.0 * radii.y)
}

pub fn Setting.paint(self, on: Pen, light: Daylight) {
  @light_the_glass(light)
  @paint_haze(light)
  center_on(on)
  on.fill_style = "#080509"
  on.fill_rect(-5000, -5000, 10_000, 10_000)
  on.global_alpha = light.ambient
  cover(on, @nave)
  on.global_alpha = 1
  on.global_composite_operation = :screen
  cover(on, @haze.canvas)

  // The window goes over the haze, which would otherwise wash out its stone and its streaks.
  on.global_composite_operation = :source_over
  shade_the_stone(on, light)
  stamp(on, @lit.canvas, rose_center, vector(rose_radius, rose_radius))
  on.global_composite_operation = :screen
  on.global_alpha = 0.22
  cover(on, @haze.canvas)
  on.global_alpha = 0.5 * light.blaze
  stamp(on, blurred(@lit.canvas, 160), pool_center(light), pool_radii(light))
  paint_dust(on, light)
}

fn shade_the_stone(on: Pen, light: Daylight) {
  (x, y) = (rose_center.x, rose_center.y)
  shadow = on.create_radial_gradient(x, y, rose_radius * 0.7, x, y, rose_radius * 1.05)
  shadow.add_color_stop(0, "rgb(20 6 2 / {0.72 * light.blaze})")
  shadow.add_color_stop(1, "rgb(20 6 2 / 0)")
  on.fill_style = shadow
  on.fill(disc(rose_center, rose_radius * 1.05), :nonzero)
}

// The glass takes the color of the sky, and flares where the sun is right behind it.
fn Setting.light_the_glass(self, light: Daylight) {
  on = @lit
  size = F64(on.canvas.width)
  on.reset()
  cover(on, @glass)
  on.global_composite_operation = :multiply
  on.fill_style = light.sky.css()
  on.fill_rect(0, 0, size, size)

  sun = vector(0.5 + (0.33 - light.height) * 0.25, 0.5 + (0.33 - light.height) * 0.7) * size
  flare = on.create_radial_gradient(sun.x, sun.y, 0, sun.x, sun.y, size * 0.55)
  flare.add_color_stop(0, "rgb(255 240 205 / {0.7 * light.blaze})")
  flare.add_color_stop(1, "rgb(255 200 140 / {0.1 * light.blaze})")
  on.global_composite_operation = :overlay
  on.fill_style = flare
  on.fill_rect(0, 0, size, size)
  on.global_composite_operation = :destination_in
  cover(on, @glass)
}

// Halving a picture again and again blurs it, in browsers that have no blur filter too.
fn blurred(picture: HTMLCanvasElement, size: Int) -> HTMLCanvasElement {
  var smaller = picture
  while smaller.width > size {
    half = scratch(max(smaller.width / 2, size), max(smaller.width / 2, size))
    cover(half, smaller)
    smaller = half.canvas
  }

  smaller
}

// The lower the sun, the further down the nave its light lands.
fn pool_center(light: Daylight) -> Vector {
  vector(light.height * 260.0 - 150.0, floor_line + 150.0 - light.height * 100.0)
}

fn pool_radii(light: Daylight) -> Vector {
  vector(rose_radius * (1.75 - 0.7 * light.height), 125.0 - light.height * 60.0)
}

// A shaft of light is the window stamped faintly, many times, on its way to the floor.
fn Setting.paint_haze(self, light: Daylight) {
  on = @haze
  soft = blurred(@lit.canvas, 80)
  center_on(on)
  on.fill_style = "#000"
  on.fill_rect(-5000, -5000, 10_000, 10_000)
  on.global_composite_operation = :lighter
  glow = on.create_radial_gradient(0, rose_center.y, 0, 0, rose_center.y, 900)
  for step in 0..=6 {
    glow.add_color_stop(
      F64(step) / 6.0,
      "rgb(255 125 50 / {0.42 * light.blaze * (1.0 - F64(step) / 6.0).pow(2.5)})",
    )
  }

  on.fill_style = glow
  on.fill_rect(-5000, -5000, 10_000, 10_000)
  on.global_alpha = 0.1 + 0.2 * light.blaze
  stamp(on, blurred(soft, 28), rose_center, vector(rose_radius, rose_radius) * 1.04)

  stamps = 48
  for step in 1..=stamps {
    along = F64(step) / F64(stamps)
    on.global_alpha = light.blaze * (0.034 - 0.02 * along)
    radii = vector(rose_radius, rose_radius).mix(pool_radii(light), along)
    stamp(on, soft, rose_center.mix(pool_center(light), along), radii)
  }
}

fn paint_dust(on: Pen, light: Daylight) {
  var rng = random.new(1)
  for _ in 0..140 {
    along = 0.25 + 0.7 * rng.float()
    drift = vector(rng.normal() * 150.0, rng.normal() * 60.0 + light.height * rng.normal() * 90.0)
    on.global_alpha = light.blaze * rng.float() * 0.6
    mote = rose_center.mix(pool_center(light), along) + drift
    fill(on, disc(mote, 0.5 + 1.2 * rng.float()), "#ffe2b0")
  }
}
