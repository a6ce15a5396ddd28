// What the page does and says when the player trades two panes' glass.
import browser
import widgets/toasts
import ./workshop { change }

pub fn begin() {
  change(it => it.begin_trade())
  if not workshop.work.is_trading() { toasts.show("The heart has nothing to trade with.") }
}

// Picking the pane that the trade began from calls it off.
pub fn finish_with(other: Size) {
  (own, picked) = (copy workshop.work.pane(), copy workshop.layout.design.panes()[other])
  change(it => it.trade_with(other))
  if own.ring != picked.ring {
    toasts.show(
      "{own.label()} can't trade with {picked.label()}, which is in another ring and has another shape."
    )
  }
}

// The control that Tab or Shift+Tab last reached in this trade, unless it has been pressed since.
var tabbed_to: Element? = none
var is_tabbing = false

task follow_tab {
  run while workshop.work.is_trading()

  @tabbed_to = none
  @is_tabbing = false
  document.on_keydown(event => @is_tabbing = event.key == "Tab")
  document.on_focusin(_ => if replace(edit @is_tabbing, false) {
    @tabbed_to = document.active_element
  })

  document.on_pointerdown(event => {
    @is_tabbing = false
    if @tabbed_to?.contains(event.target?.as<Node>()) == true { @tabbed_to = none }
  })
}

// Enter makes the trade, unless the player has gone to a control in order to use it.
pub fn takes_enter() -> Bool {
  workshop.work.is_trading() and @tabbed_to?.is_same_node(document.active_element) != true
}
