// The buttons under the bench, and a line that says what to do.
import icons { Icon }
import ./chalk
import ./commands { Order }
import ./outline { margin_mm }
import ./workshop

live status = if workshop.work.refused is not none {
  "No room there. A template keeps {margin_mm} mm from the others and from the sheet's edge."
} else if chalk.shown is some(place) {
  "The dashed outline on the {place.sheet().name} sheet would suit {workshop.work.pane().label()}."
} else if workshop.summary is some(summary) and summary.passed == summary.panes {
  "Every pane passes. Go and see it at sunset."
} else {
  "Drag a template to any sheet, and turn it by its knob until its arrow follows the streaks."
}

pub view Toolbar() {
  <div class="tools">
    <div class="group">
      <Tool order={:previous}><Icon name={icons.chevron_left}/></Tool>
      <span class="current">{workshop.work.pane().label()}</span>
      <Tool order={:next}><Icon name={icons.chevron_right}/></Tool>
    </div>
    <div class="group">
      <Tool order={:turn_left}><Icon name={icons.rotate_ccw}/></Tool>
      <Tool order={:turn_right}><Icon name={icons.rotate_cw}/></Tool>
      <Tool order={:swap_ends}><Icon name={icons.arrow_up_down}/></Tool>
    </div>
    <div class="group">
      <button
        class="ghost hint"
        disabled={not commands.can_run(:hint)}
        on.click={commands.run(:hint)}
      >
        <Icon name={icons.lightbulb}/>
        if chalk.shown is none { "Hint" } else { "Put it there" }
      </button>
    </div>
    <div class="group">
      <Tool order={:undo}><Icon name={icons.undo_2}/></Tool>
      <Tool order={:redo}><Icon name={icons.redo_2}/></Tool>
    </div>
    <div class="group">
      <WordTool order={:next_to_fix}>"Next to fix"</WordTool>
    </div>
  </div>
  <p class="guide" class.refused={workshop.work.refused is not none} role="status">{@status}</p>
}

view Tool(order: Order, children: view()) {
  <button
    class="ghost icon"
    aria-label={order.label}
    data-tip={order.label}
    data-tip-keys={if order.keys.size == 1 { order.keys.upper_ascii() } else { none }}
    disabled={not commands.can_run(order)}
    on.click={commands.run(order)}
  >
    children()
  </button>
}

view WordTool(order: Order, children: view()) {
  <button class="ghost word" disabled={not commands.can_run(order)} on.click={commands.run(order)}>
    children()
  </button>
}
