// The work on the bench: the layout, the selected template, and any drag or trade that's under way.
// Each of the player's moves is a method here, and tells the journal what it changed.
import ./bench { Sheet }
import ./fitting { nearest_room, next_room }
import ./grip { Grip }
import ./journal { Change, Journal }
import ./layout { Layout }
import ./placement { Placement }
import ./plane { Vector }
import ./rose { Pane }
import ./scheme { Scheme }
import ./target { Target }

pub type Work {
  pub readonly layout: Layout,
  pub readonly selected: Size,
  // Where the last move would have put the template, if there was no room for it.
  pub readonly refused: Placement? = none,
  // During a trade, this is the pane that the keys have reached. It starts at the selected one.
  pub readonly partner: Size? = none,
  grip: Grip? = none,
  journal: Journal = Journal(),
}
  // Putting a held template back can't take back any other work.
  claim if @grip is some(grip) { differ_only_at(grip.before, @layout, @selected) }

spec fn differ_only_at(a: Layout, b: Layout, index: Int) -> Bool {
  a.design == b.design
    and a.scheme == b.scheme
    and every i in 0..a.placements.size { i == index or a.placements[i] == b.placements[i] }
}

// Whether no template has moved since `before`, but for the one that was selected then.
spec fn Work.moved_only_selected(self, before: Work) -> Bool {
  @selected == before.selected and differ_only_at(before.layout, @layout, @selected)
}

pub fn Work.new(take layout: Layout) -> Work { Work { layout, selected: 1 } }

pub fn Work.pane(self) -> read Pane { @layout.design.panes()[@selected] }
pub fn Work.placement(self) -> Placement { @layout.placements[@selected] }
pub fn Work.is_held(self) -> Bool { @grip is not none }
pub fn Work.is_trading(self) -> Bool { @partner is not none }

// The layout as it was when the last gesture ended, without a drag that's under way.
pub fn Work.settled(self) -> read Layout {
  if @grip is some(grip) { grip.before } else { @layout }
}

pub fn Work.can_undo(self) -> Bool { @journal.can_undo() }
pub fn Work.can_redo(self) -> Bool { @journal.can_redo() }

pub fn Work.select(edit self, index: Size) {
  require index < @layout.placements.size
  claim @selected == index and @layout == old @layout

  @end_what_is_under_way()
  @selected = index
}

// A drag is let go, a trade is called off, a run of small steps is over, and so is any refusal.
fn Work.end_what_is_under_way(edit self) {
  @let_go()
  @partner = none
  @journal.end_run()
  @refused = none
}

pub fn Work.forget_refusal(edit self) { @refused = none }

pub fn Work.select_along(edit self, steps: Int) {
  @select((@selected + steps).floor_mod(@layout.placements.size))
}

pub fn Work.take_hold(edit self, target: Target, point: Vector) {
  claim @layout == old @layout and @settled() == old @layout

  @end_what_is_under_way()
  if target is :template(index) { @select(index) }
  @grip = Grip(@layout, @selected, target, point)
}

pub fn Work.drag_to(edit self, point: Vector) {
  claim @moved_only_selected(old self)
  claim @settled() == old @settled()

  if edit @grip is some(grip) { grip.drag_to(point) }
  @follow_grip()
}

// With no room, a template that's being carried waits where it came from, so that it isn't dropped
// in some gap along the way. One that's being turned just stops.
fn Work.follow_grip(edit self) {
  grip = @grip else return
  found = nearest_room(@layout, @selected, grip.wanted)
  @refused = if found is none { grip.wanted } else { none }
  if found is some(room) {
    @layout.place(@selected, room)
  } else if grip.is_carrying() {
    @layout = grip.before
  }
}

pub fn Work.let_go(edit self) {
  claim @layout == old @layout and not @is_held()

  grip = @grip.take() else return
  @refused = none
  @journal.note(:other, grip.before, @layout)
}

pub fn Work.put_back(edit self) {
  claim @moved_only_selected(old self)
  claim @layout == old @settled() and not @is_held()

  @refused = none
  if @grip.take() is some(grip) { @layout = grip.before }
}

// A template can be turned while it's being carried, too.
pub fn Work.turn_by(edit self, angle: Int) {
  claim @moved_only_selected(old self)
  claim if old @is_held() { @settled() == old @settled() }

  if edit @grip is some(grip) {
    grip.turn_by(angle)
    return @follow_grip()
  }

  wanted = @placement().turned_by(angle)
  change: Change = if angle.abs() < 90 { :small_turn } else { :other }
  @try_move(nearest_room(@layout, @selected, wanted) else wanted, change)
}

pub fn Work.slide_by(edit self, offset: Vector) {
  claim @moved_only_selected(old self)

  @let_go()
  @try_move(@placement().moved_to(@placement().center() + offset), :small_slide)
}

pub fn Work.leap(edit self, direction: Vector) {
  claim @moved_only_selected(old self)

  @let_go()
  @move_to(next_room(@layout, @selected, direction) else return @slide_by(direction * 40.0))
}

pub fn Work.move_to(edit self, placement: Placement) {
  claim @moved_only_selected(old self)
  claim if old @layout.fits(@selected, placement) { @placement() == placement }

  @let_go()
  @try_move(placement, :other)
}

// The sheet that the scheme wants for the selected template, if it lies on another.
pub fn Work.missing_color(self) -> Sheet? {
  claim result
    == if @layout.scheme.allows(@pane(), @placement().sheet()) {
      none
    } else {
      @layout.scheme.wanted(@pane())
    }

  @layout.missing_color(@selected)
}

pub fn Work.can_send_to_color(self) -> Bool { @missing_color() is not none and not @is_held() }

// If the matching spot is taken, the template gives way or is refused, as it would be in a drag.
pub fn Work.send_to_color(edit self) {
  spec from = old @placement()
  spec wanted = old @layout.scheme.wanted(@pane())
  claim @moved_only_selected(old self)
  claim @placement() == from or @placement().sheet() == wanted and @placement().turn == from.turn
  claim if wanted is some(sheet) and sheet != from.sheet() and not old @is_held() {
    every to: Placement {
      if are_matching(from, to, sheet) and (old @layout).fits(@selected, to) { @placement() == to }
    }
  } else {
    identical(self, old self)
  }

  // One Undo puts it back exactly.
  claim if @placement() != from {
    if after_undo(self) returns undone { undone.layout == old @layout }
  }

  if @is_held() { return }
  sheet = @missing_color() else return
  spot = @placement().matching_spot(sheet)
  place = nearest_room(@layout, @selected, spot) else spot
  if place.sheet() != sheet { panic("a template can't give way as far as another sheet") }
  @try_move(place, :other)
}

spec fn are_matching(from: Placement, to: Placement, sheet: Sheet) -> Bool {
  to.x - sheet.left == from.x - from.sheet().left
    and to.y - sheet.top == from.y - from.sheet().top
    and to.turn == from.turn
}

fn Work.try_move(edit self, wanted: Placement, change: Change) {
  before = @layout
  @refused = if @layout.place(@selected, wanted) { none } else { wanted }
  @journal.note(change, before, @layout)
}

// The heart is alone in its ring, so no trade begins there.
pub fn Work.begin_trade(edit self) {
  claim @layout == old @layout and @is_trading() == (@pane().ring != :heart)

  @end_what_is_under_way()
  if @pane().ring != :heart { @partner = @selected }
}

pub fn Work.offer_along(edit self, steps: Int) {
  claim @layout == old @layout

  @partner = @layout.design.round_ring(@partner else return, steps)
}

// This ends the trade, even if it's refused.
pub fn Work.trade_with(edit self, other: Size) {
  require other < @layout.placements.size
  spec before = old @layout
  claim @selected == old @selected and @layout.scheme == before.scheme and not @is_trading()
  claim if before.design.panes()[other].ring == before.design.panes()[@selected].ring {
    @placement() == before.placements[other]
      and @layout.placements[other] == before.placements[@selected]
  } else {
    @layout == before
  }

  claim every i in 0..before.placements.size {
    i == @selected or i == other or @layout.placements[i] == before.placements[i]
  }

  @end_what_is_under_way()
  earlier = @layout
  @layout.trade(@selected, other)
  @journal.note(:other, earlier, @layout)
}

pub fn Work.cancel_trade(edit self) { @partner = none }

pub fn Work.set_scheme(edit self, scheme: Scheme) {
  claim @layout.scheme == scheme and @layout.placements == old @layout.placements

  @end_what_is_under_way()
  before = @layout
  @layout.set_scheme(scheme)
  @journal.note(:other, before, @layout)
}

pub fn Work.undo(edit self) {
  @end_what_is_under_way()
  before = @layout.placements
  @journal.undo(edit @layout)
  @select_first_moved(before)
}

pub fn Work.redo(edit self) {
  @end_what_is_under_way()
  before = @layout.placements
  @journal.redo(edit @layout)
  @select_first_moved(before)
}

fn Work.select_first_moved(edit self, before: [Placement]) {
  for index, placement in before {
    if placement != @layout.placements[index] { return @select(index) }
  }
}

// Only claims call this, to say what Undo would do. It can't be a spec function, since the one in
// workshop.stet is a tested claim, which has to run it.
pub fn after_undo(take work: Work) -> Work {
  work.undo()
  work
}
