import browser
import ./graphics
import ./plane { vector }
import ./trade
import ./window_picture { Scene }
import ./workshop

fn pane_under(event: PointerEvent) -> Size? {
  design = workshop.layout.design
  point = (vector(event.x, event.y) * (2.0 / event.width) - 1.0) * window_picture.reach(design)
  design.panes().find_where(pane => pane.shape.contains(pane.pose.locate(point)))
}

fn pick(index: Size) {
  if workshop.work.is_trading() { return trade.finish_with(index) }
  workshop.change(it => it.select(index))
}

pub view RoseWindow() {
  var width = 0
  var is_over_pane = false
  live scene = Scene {
    layout: workshop.layout,
    selected: workshop.work.selected,
    partner: workshop.work.partner,
  }

  // The stone never moves, so it has a canvas of its own behind the glass.
  task repaint_stone {
    restart on workshop.layout.design, @width, graphics.restorations

    await next_draw()
    design = workshop.layout.design
    on = window_picture.centered(document.element("canvas#stone"), design)
    window_picture.paint_stone(on, design)
  }

  task repaint_faults {
    restart on workshop.failing,
      workshop.work.selected,
      workshop.layout.design,
      @width,
      graphics.restorations

    await next_draw()
    window_picture.paint_faults(document.element("canvas#faults"), @scene, workshop.failing)
  }

  task repaint_glass {
    restart on @scene, @width, workshop.stock is none, graphics.restorations

    await next_draw()
    stock = workshop.stock else return
    window_picture.paint(document.element("canvas#window"), stock, @scene)
  }

  <canvas id="stone" aria-hidden="true"></canvas>
  <canvas
    id="faults"
    role="img"
    aria-label="Panes that don't pass: {workshop.layout.design.labels(workshop.failing)}"
    aria-hidden={workshop.failing.is_empty()}
  ></canvas>
  <canvas
    id="window"
    role="img"
    aria-label="The rose window, with {workshop.layout.placements.size} panes"
    class.can-choose={@is_over_pane}
    on.pointermove={@is_over_pane = pane_under(event) is not none}
    on.pointerup={if pane_under(event) is some(index) { pick(index) }}
    on.mount={ResizeObserver(_ => @width = element.client_width).observe(element)}
  ></canvas>
}
