// The bench on the page, and what the pointer does on it.
import browser
import ./bench
import ./bench_picture { Scene }
import ./chalk
import ./graphics
import ./placement { Placement }
import ./plane { Vector, vector }
import ./target { Target, knob_of, target_at, template_at }
import ./trade
import ./workshop

// Only the pointer that took hold of a template can move it, so a second finger does no harm.
var holder: Int? = none
var hovered: Target? = none

// Where on the screen a press began, for as long as it may be only a click.
var click_start: Vector? = none

// A wheel reports pixels, and a trackpad reports a few at a time, so parts of a degree are kept.
const degrees_per_wheel_pixel = 0.04
var wheel_remainder = 0.0

// The wheel keeps its template, even if that turns out from under the pointer, until the pointer
// moves or something else chooses or moves a template. This is how the wheel left it.
var spun: (Size, Placement)? = none
live selection = (workshop.work.selected, workshop.work.placement())

live scene = Scene {
  layout: workshop.layout,
  passing: workshop.grades.map(grade => grade.passes()),
  selected: workshop.work.selected,
  partner: workshop.work.partner,
  knob: knob_of(workshop.layout, workshop.work.selected),
  chalk: chalk.shown,
  refused: workshop.work.refused,
}

fn point_of(event: PointerEvent) -> Vector {
  vector(event.x, event.y) * (F64(bench.width) / event.width)
}

fn on_screen(event: PointerEvent) -> Vector { vector(event.client_x, event.client_y) }

// A hand slips a little as it clicks, and a finger slips further.
fn is_still_a_click(event: PointerEvent) -> Bool {
  leeway_pixels = if event.touch { 10.0 } else { 4.0 }
  @click_start is some(start) and (on_screen(event) - start).length() <= leeway_pixels
}

fn target_of(event: PointerEvent) -> Target? {
  if workshop.stock is none { return none }
  slack_pixels = if event.touch { 14.0 } else { 5.0 }
  (point, slack) = (point_of(event), slack_pixels * F64(bench.width) / event.width)
  if workshop.work.is_trading() {
    return :template(try template_at(workshop.layout, point, slack))
  }

  target_at(workshop.layout, workshop.work.selected, point, slack)
}

fn press(event: PointerEvent) {
  if event.button != 0 or workshop.work.is_held() { return }
  target = target_of(event) else return
  if workshop.work.is_trading() and target is :template(index) { return trade.finish_with(index) }
  @holder = event.id
  @click_start = on_screen(event)
  workshop.change(it => it.take_hold(target, point_of(event)))
}

fn move(event: PointerEvent) {
  @spun = none
  if not workshop.work.is_held() {
    @hovered = target_of(event)
  } else if @holder == event.id and not is_still_a_click(event) {
    @click_start = none
    workshop.change(it => it.drag_to(point_of(event)))
  }
}

// The wheel turns the template that's held or under the pointer. Elsewhere it scrolls the page.
fn spin(event: PointerEvent) {
  if event.ctrl or workshop.work.is_trading() { return }
  if not workshop.work.is_held() and @spun != @selection {
    target = target_of(event) else return
    if target is :template(index) and index != workshop.work.selected {
      workshop.change(it => it.select(index))
    }
  }

  event.prevent_default()
  angle = @wheel_remainder + event.dy * degrees_per_wheel_pixel
  whole = angle.round().to_int_clamped(-45, 45)
  @wheel_remainder = angle - angle.round()
  if whole != 0 { workshop.change(it => it.turn_by(whole)) }
  @spun = @selection
}

// A button that's let go in another window is never reported.
task let_go_on_leaving {
  loop {
    await Window.wait_for(["blur"])
    workshop.change(it => it.let_go())
  }
}

pub view Bench() {
  var width = 0

  task repaint {
    restart on @scene, @width, workshop.stock is none, graphics.restorations

    await next_draw()
    stock = workshop.stock else return
    bench_picture.paint(document.element("canvas#bench"), stock, @scene)
  }

  <canvas
    id="bench"
    role="img"
    aria-label="Four sheets of glass, with {workshop.layout.placements.size} templates on them"
    class.can-hold={@hovered is not none}
    class.holding={workshop.work.is_held()}
    on.mount={ResizeObserver(_ => @width = element.client_width).observe(element)}
    on.pointerdown={press(event)}
    on.pointermove={move(event)}
    on.pointerup={if @holder == event.id { workshop.change(it => it.let_go()) }}
    on.pointercancel={if @holder == event.id { workshop.change(it => it.put_back()) }}
    on.wheel={spin(event)}
  ></canvas>
}
