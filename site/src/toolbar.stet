// The buttons under the bench, and a line that says what to do.
import icons { Icon }
import ./chalk
import ./commands { Order }
import ./outline { margin_mm }
import ./workshop

// The other pane of a trade, once the keys have reached one.
live offered = if workshop.work.partner is some(index) and index != workshop.work.selected {
  workshop.layout.design.panes()[index].label()
} else {
  none
}

data Message { words: Text, is_warning: Bool }

fn plain(words: Str) -> Message { Message { words, is_warning: false } }
fn warning(words: Str) -> Message { Message { words, is_warning: true } }

live message = if @offered is some(other) {
  plain("Press Enter to trade {workshop.work.pane().label()} with {other}, or Escape to cancel.")
} else if workshop.work.is_trading() {
  plain(
    "Pick another pane of ring {workshop.work.pane().ring.letter} to trade with {workshop.work.pane().label()}, or step to one with N and P."
  )
} else if workshop.work.refused is not none {
  warning(
    "No room there. A template keeps {margin_mm} mm from the others and from the sheet's edge."
  )
} else if chalk.shown is some(place) {
  plain(
    "The dashed outline on the {place.sheet().name} sheet would suit {workshop.work.pane().label()}."
  )
} else if chalk.obstacles is some(words) {
  warning(words)
} else if workshop.summary is some(summary) and summary.passed == summary.panes {
  plain("Every pane passes. Go and see it at sunset.")
} else {
  plain(
    "Drag a template to any sheet, and turn it by its knob until its arrow follows the streaks."
  )
}

pub view Toolbar() {
  <div class="tools">
    <div class="group">
      <Tool order={:previous}><Icon name={icons.chevron_left}/></Tool>
      <span class="current">{workshop.work.pane().label()}</span>
      <Tool order={:next}><Icon name={icons.chevron_right}/></Tool>
    </div>
    <div class="group">
      <Tool order={:turn_left}><Icon name={icons.rotate_ccw}/></Tool>
      <Tool order={:turn_right}><Icon name={icons.rotate_cw}/></Tool>
      <Tool order={:swap_ends}><Icon name={icons.arrow_up_down}/></Tool>
    </div>
    <div class="group">
      <button
        class="ghost hint"
        disabled={not commands.can_run(:hint)}
        on.click={commands.run(:hint)}
      >
        <Icon name={icons.lightbulb}/>
        if chalk.shown is none { "Hint" } else { "Put it there" }
      </button>
    </div>
    <div class="group">
      <Tool order={:undo}><Icon name={icons.undo_2}/></Tool>
      <Tool order={:redo}><Icon name={icons.redo_2}/></Tool>
    </div>
    <div class="group words">
      if workshop.work.is_trading() {
        <WordTool order={:put_back}>"Cancel"</WordTool>
      } else {
        <WordTool order={:next_to_fix}>"Next to fix"</WordTool>
      }
      <WordTool order={:send_to_color} class="send">
        "Move to {workshop.work.missing_color()?.name else "color"}"
      </WordTool>
      <WordTool order={:trade} aria-pressed={workshop.work.is_trading()}>
        if @offered is some(other) { "Trade with {other}" } else { "Trade" }
      </WordTool>
    </div>
  </div>
  <p class="guide" class.refused={@message.is_warning} role="status">{@message.words}</p>
}

view Tool(order: Order, children: view()) {
  <button
    class="ghost icon"
    aria-label={order.label}
    data-tip={order.label}
    data-tip-keys={if order.keys.size == 1 { order.keys.upper_ascii() } else { none }}
    disabled={not commands.can_run(order)}
    on.click={commands.run(order)}
  >
    children()
  </button>
}

view WordTool(order: Order, children: view(), ...button) {
  <button
    class="ghost word"
    disabled={not commands.can_run(order)}
    on.click={commands.run(order)}
    ...
  >
    children()
  </button>
}
