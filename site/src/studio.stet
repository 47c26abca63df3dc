// The sheet that's being worked on, and every change that can be made to it.
import storage
import extra/undo { History }
import widgets/toasts
import ./card { Card, Margin, Orientation, PageSize, Words }
import ./cutter { Flaw, Smoothing }
import ./example
import ./motion
import ./pattern { Pattern }
import ./pens { Ink, Paper, Pen }
import ./rolling
import ./saved { SavedSheet }
import ./sheet { Loop, Pass, Sheet }
import ./vector { Vector }

var example = example.sheet()

// It's the one area that outlasts a crash.
live store = storage.slot(
  "sheet",
  SavedSheet.of(@example),
  from_text: saved.read,
  area: :unsent,
  on.outside_change: take_other_tabs_sheet(),
)

pub var sheet = stored_sheet()

var history = History<Sheet>.new(max_steps: 200)

// However many changes come in a row from one of these controls, they're undone as one.
type Control = smoothing | margin | words

var last_control: Control? = none

pub live ring = @sheet.shape.ring
pub live can_undo = @history.can_undo()
pub live can_redo = @history.can_redo()
pub live can_move_lace = not @sheet.strays().is_empty()

pub live is_example = @sheet.passes == @example.passes

// Earlier versions saved the sheet in another area. That one serves until there's a newer one.
fn earlier_text() -> Text? {
  if @store.found is none and not @store.is_unreadable {
    Storage.get(:local, "sheet")
  } else {
    none
  }
}

fn last_saved() -> SavedSheet? {
  if earlier_text() is some(text) { saved.read(text) } else { @store.found }
}

fn stored_sheet() -> Sheet { last_saved()?.restored() else @example }

task greet {
  if last_saved() is not none { return }
  if @store.is_unreadable or earlier_text() is not none {
    toasts.show("Your last sheet couldn't be read, so here is the example.", kind: :warning)
  }

  if not motion.is_unwanted() { rolling.start(@sheet.passes.last() else return) }
}

fn take_other_tabs_sheet() {
  rolling.put_away()
  @history.clear()
  @last_control = none
  @sheet = stored_sheet()
}

pub fn draw_loop(stroke: [Vector]) {
  // A stroke that's refused changes nothing.
  claim if refuse called { change never called }

  sketch = cutter.closed(stroke) catch flaw { return refuse(flaw) }
  present = @sheet.shape.next_smoothing()
  if Loop.faithful(sketch, present) is some(shape) {
    lay_ring(shape)
    if shape.smoothing < present {
      toasts.show("Lowered Smoothing to {shape.smoothing} to keep the shape.")
    }
  } else {
    lay_ring(Loop.cut(sketch, present) catch flaw { return refuse(flaw) })
    toasts.show("Part of that loop was too thin to keep.", kind: :warning)
  }
}

pub fn borrow(sketch: [Vector]) {
  lay_ring(Loop.cut(sketch, @sheet.shape.next_smoothing()) catch flaw { return refuse(flaw) })
}

// The example's lace makes way for a new loop, but someone's own is left for them to build on.
fn lay_ring(shape: Loop) {
  clears = @is_example
  change(it => {
    it.shape = shape
    if clears { it.clear() }
  })
}

pub fn set_smoothing(smoothing: Smoothing) {
  shape = Loop.cut(@sheet.shape.sketch.value, smoothing) catch flaw { return refuse(flaw) }
  begin_step(:smoothing)
  @sheet.shape = shape
  settle(control: :smoothing)
}

pub fn set_page_size(size: PageSize) { set_card(Card { ..@sheet.card, size }) }
pub fn set_orientation(orientation: Orientation) { set_card(Card { ..@sheet.card, orientation }) }
pub fn set_margin(margin: Margin) { set_card(Card { ..@sheet.card, margin }, control: :margin) }
pub fn set_words(words: Words) { set_card(Card { ..@sheet.card, words }, control: :words) }
pub fn set_words_ink(ink: Ink) { set_card(Card { ..@sheet.card, ink }) }

// No ring or pass changes, so a pass that's rolling goes on.
fn set_card(card: Card, control: Control? = none) {
  if card == @sheet.card { return }
  begin_step(control)
  @sheet.set_card(card)
  save(control)
}

fn begin_step(control: Control?) {
  if control is none or control != @last_control { @history.record(@sheet) }
}

fn refuse(flaw: Flaw) { toasts.show(flaw.advice, kind: :warning) }

// Rolling the top pass over again only replays it.
pub fn roll(pattern: Pattern, pen: Pen) {
  if not @sheet.ends_with(pattern, pen) {
    if @sheet.is_full() { return }
    change(it => it.add(pattern, pen))
  }

  rolling.start(@sheet.passes.last() else return)
}

pub fn move_lace() {
  stray_count = @sheet.strays().size
  covered_before = @sheet.covered()
  change(it => it.move_lace())
  left_behind = @sheet.strays()
  toasts.show("Moved {(stray_count - left_behind.size).with_noun("pass", "passes")}.")
  if not left_behind.is_empty() {
    toasts.show(why_left_behind(left_behind), kind: :warning, duration: 10s)
  }

  newly_covered = @sheet.covered().count(id => not covered_before.has(id))
  if newly_covered > 0 {
    toasts.show(say_covered(newly_covered), kind: :warning, duration: 10s)
  }
}

fn say_covered(count: Int) -> Text {
  if count == 1 {
    "1 pass now lies exactly under another."
  } else {
    "{count} passes now lie exactly under others."
  }
}

// It names the wheels as the list of passes does, from the top down.
fn why_left_behind(passes: [Pass]) -> Text {
  wheels =
    passes.reversed().map(pass => "{pass.pattern.setup.wheel} {pass.pattern.setup.side.name}")
  reason = if passes.size == 1 { "its wheel is" } else { "their wheels are" }
  "{passes.size.with_noun("pass", "passes")} stayed behind, since {reason} too large for this ring: {wheels.join(", ")}."
}

pub fn replace(sheet: Sheet) { change(it => it = sheet) }
pub fn clear() { change(it => it.clear()) }
pub fn set_paper(paper: Paper) { change(it => it.paper = paper) }
pub fn restack(id: Int, over: Int?) { change(it => it.restack(id, over)) }
pub fn delete(id: Int) { change(it => it.delete(id)) }
pub fn recolor(id: Int, ink: Ink) { change(it => it.recolor(id, ink)) }
pub fn set_hidden(id: Int, is_hidden: Bool) { change(it => it.set_hidden(id, is_hidden)) }

fn change(make_change: fn(edit Sheet)) {
  var changed = @sheet
  make_change(edit changed)
  if changed == @sheet { return }
  @history.record(@sheet)
  @sheet = changed
  settle()
}

pub fn undo() {
  if @history.undo(edit @sheet) { settle() }
}

pub fn redo() {
  if @history.redo(edit @sheet) { settle() }
}

// This follows every change that could touch the lace.
fn settle(control: Control? = none) {
  rolling.put_away()
  save(control)
}

fn save(control: Control?) {
  @last_control = control
  @store.set(SavedSheet.of(@sheet))
}
