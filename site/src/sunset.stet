// The finished window at sunset, with the patron's verdict.
import browser
import icons { Icon }
import widgets/dialog { Dialog }
import ./daylight { Minute, best_minute, clock_time, daylight_at, last_minute }
import ./graphics
import ./marks { Summary }
import ./panel { Totals }
import ./pen
import ./sunset_picture { Setting }
import ./workshop

const milliseconds_to_set = 4500.0

pub view Sunset(on.close) {
  var minute: Minute = 0
  var is_setting = true
  var size = (0, 0)
  var setting: Setting? = none
  var settings_made = 0

  // The sun sinks until it's behind the heart, unless the person takes over with the slider.
  task sink {
    run while @is_setting

    if Window.matches_media("(prefers-reduced-motion: reduce)") { @minute = best_minute }
    start = await Window.next_frame()
    while @minute < best_minute {
      left = max(1.0 - (await Window.next_frame() - start) / milliseconds_to_set, 0.0)
      @minute = (F64(best_minute) * (1.0 - left * left)).round().to_int_clamped(0, best_minute)
    }
  }

  task prepare {
    restart on @size, workshop.layout, workshop.stock is none, graphics.restorations

    await next_draw()
    stock = workshop.stock else return
    canvas = pen.fresh(document.element("canvas#sunset"), 1.0).canvas
    @setting = Setting(canvas.width, canvas.height, stock, workshop.layout)
    @settings_made += 1
  }

  task repaint {
    restart on @minute, @settings_made

    ready = @setting else return
    ready.paint(pen.pen_of(document.element("canvas#sunset")), daylight_at(@minute))
  }

  <Dialog class="sunset dark" aria-label="The window at sunset" on.close={on.close()}>
    <canvas
      id="sunset"
      role="img"
      aria-label="The window in its church, at {clock_time(@minute)}"
      on.mount={ResizeObserver(_ => @size = (element.client_width, element.client_height))
        .observe(element)}
    ></canvas>
    <div class="placard">
      if workshop.summary is some(summary) {
        <Judgment summary={summary}/>
      } else {
        <p class="remark">"Pouring the glass…"</p>
      }
      <label class="hour">
        <span>{clock_time(@minute)}</span>
        <input
          type="range"
          aria-label="Time of day"
          aria-valuetext={clock_time(@minute)}
          min="0"
          max={last_minute}
          value={edit @minute}
          on.input={@is_setting = false}
        />
      </label>
      <div class="choices">
        <button autofocus on.click={on.close()}>"Back to the bench"</button>
        <button on.click={await save_picture()}><Icon name={icons.download}/>"Save picture"</button>
      </div>
    </div>
  </Dialog>
}

view Judgment(summary: Summary) {
  verdict = summary.verdict()

  <p class="stars" role="img" aria-label="{verdict.stars} of 3 stars">
    for star in 1..=3 { <span class.earned={star <= verdict.stars}>"★"</span> }
  </p>
  <h2>{verdict.title}</h2>
  <p class="remark">{verdict.remark}</p>
  <Totals summary={summary}/>
}

fn save_picture() {
  picture = await document.element("canvas#sunset").blob("image/png") else return
  Files.download(File([picture], "{workshop.layout.design.name}-rose.png"))
}
