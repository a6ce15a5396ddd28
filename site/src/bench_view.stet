import browser
import ./bench_picture { Scene }
import ./workshop

pub view Bench() {
  var width = 0
  live scene = Scene { layout: workshop.layout }

  task repaint {
    restart on @scene, @width, workshop.stock is none

    await next_draw()
    stock = workshop.stock else return
    bench_picture.paint(document.element("canvas#bench"), stock, @scene)
  }

  <canvas
    id="bench"
    role="img"
    aria-label="Four sheets of glass, with {workshop.layout.placements.size} templates on them"
    on.mount={ResizeObserver(_ => @width = element.client_width).observe(element)}
  ></canvas>
}
