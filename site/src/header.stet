import icons { Icon }
import widgets/dialog
import widgets/tabs { Tabs }
import ./layout { Layout }
import ./rose { Design }
import ./sunset { Sunset }
import ./workshop

action ask_for_new_glass() {
  skip if running

  design = workshop.layout.design
  if workshop.layout.placements != Layout(design).placements {
    is_sure = await dialog.confirm(
      "Start again with new glass?",
      detail: "The {design.name}'s templates go back to their rows, and this can't be undone.",
      accept: "Start again",
      is_destructive: true,
    )

    if not is_sure { return }
  }

  workshop.order_new_glass()
}

pub view Header() {
  var shows_sunset = false

  <header>
    <h1>"Choosing the Glass"</h1>
    // While a tab has the focus, the arrow keys choose a window and mustn't slide a template too.
    <nav on.keydown={if event.key is "ArrowLeft" | "ArrowRight" { event.stop_propagation() }}>
      <Tabs
        id="designs"
        aria-label="Window"
        items={Design.all}
        selected={workshop.layout.design}
        on.select={workshop.choose_design(value)}
      >
        view label(design) { {design.title} }
      </Tabs>
    </nav>
    <div class="actions">
      <button class="ghost" on.click={ask_for_new_glass()}>
        <Icon name={icons.flame}/>"New glass"
      </button>
      <button class="primary" disabled={workshop.stock is none} on.click={@shows_sunset = true}>
        <Icon name={icons.sunset}/>"See it at sunset"
      </button>
    </div>
  </header>
  if @shows_sunset { <Sunset on.close={@shows_sunset = false}/> }
}
