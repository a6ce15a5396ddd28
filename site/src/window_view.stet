import browser
import ./window_picture { Scene }
import ./workshop

pub view RoseWindow() {
  var width = 0
  live scene = Scene { layout: workshop.layout }

  task repaint {
    restart on @scene, @width, workshop.stock is none

    await next_draw()
    stock = workshop.stock else return
    window_picture.paint(document.element("canvas#window"), stock, @scene)
  }

  <canvas
    id="window"
    role="img"
    aria-label="The rose window, with {workshop.layout.placements.size} panes"
    on.mount={ResizeObserver(_ => @width = element.client_width).observe(element)}
  ></canvas>
}
