// What the page does and says when the player trades two panes' glass.
import widgets/toasts
import ./workshop { change }

pub fn begin() {
  change(it => it.begin_trade())
  if not workshop.work.is_trading() { toasts.show("The heart has nothing to trade with.") }
}

// Picking the pane that the trade began from calls it off.
pub fn finish_with(other: Size) {
  (own, picked) = (copy workshop.work.pane(), copy workshop.layout.design.panes()[other])
  change(it => it.trade_with(other))
  if own.ring != picked.ring {
    toasts.show(
      "{own.label()} can't trade with {picked.label()}, which is in another ring and has another shape."
    )
  }
}
