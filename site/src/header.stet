import icons { Icon }
import widgets/dialog
import widgets/tabs { Tabs }
import ./help { Help }
import ./layout { Layout }
import ./rose { Design }
import ./sunset { Sunset }
import ./workshop

action ask_for_new_glass() {
  skip if running

  design = workshop.layout.design
  if workshop.layout.placements != Layout(design).placements {
    is_sure = await dialog.confirm(
      "Start again with new glass?",
      detail: "The {design.name}'s templates go back to their rows, and this can't be undone.",
      accept: "Start again",
      is_destructive: true,
    )

    if not is_sure { return }
  }

  workshop.order_new_glass()
}

pub view Header() {
  var shows_help = false
  var shows_sunset = false

  <header>
    <h1>"Choosing the Glass"</h1>
    <nav>
      <Tabs
        id="designs"
        aria-label="Window"
        items={Design.all}
        selected={workshop.layout.design}
        on.select={workshop.choose_design(value)}
      >
        view label(design) { {design.title} }
      </Tabs>
    </nav>
    <p class="motto">"Aim the streaks outward, and brighten the glow toward the center."</p>
    <div class="actions">
      <button class="ghost" on.click={@shows_help = true}>
        <Icon name={icons.circle_question_mark}/><span>"Help"</span>
      </button>
      <button class="ghost" on.click={ask_for_new_glass()}>
        <Icon name={icons.flame}/><span>"New glass"</span>
      </button>
      <button class="primary" disabled={workshop.stock is none} on.click={@shows_sunset = true}>
        <Icon name={icons.sunset}/><span>"See it at sunset"</span>
      </button>
    </div>
  </header>
  if @shows_help { <Help on.close={@shows_help = false}/> }
  if @shows_sunset { <Sunset on.close={@shows_sunset = false}/> }
}
