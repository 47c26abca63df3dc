// The sheet that's being worked on, and every change that can be made to it.
import widgets/toasts
import ./autosave
import ./card { Card, Margin, Orientation, PageSize, Words }
import ./changes { Change, UndoHistory }
import ./cutter { Flaw, Smoothing }
import ./move_notices
import ./pattern { Pattern }
import ./pens { Ink, Paper, Pen }
import ./rolling
import ./sheet { Loop, Sheet }
import ./vector { Vector }

pub var sheet = autosave.load()

var history = UndoHistory()

pub live ring = @sheet.loop.ring
pub live can_undo = @history.can_undo()
pub live can_redo = @history.can_redo()
pub live can_move_lace = not @sheet.strays().is_empty()

pub live is_example = @sheet.passes == autosave.example.passes

// Every edit below is made here, and its kind says whether it joins a run or completes a pass.
fn apply(kind: Change, make_change: fn(edit Sheet)) {
  @history.record(@sheet, kind)
  make_change(edit @sheet)
  if kind.completes_pass { rolling.put_away() }
  autosave.save(@sheet)
}

// An ordinary edit, which is skipped if it comes to nothing.
fn change(make_change: fn(edit Sheet)) {
  var changed = copy @sheet
  make_change(edit changed)
  if changed != @sheet { apply(:other, it => it = copy changed) }
}

pub fn undo() {
  if @history.undo(edit @sheet) { after_undo_or_redo() }
}

pub fn redo() {
  if @history.redo(edit @sheet) { after_undo_or_redo() }
}

// They complete a rolling pass whatever kind of change they take back or make again.
fn after_undo_or_redo() {
  rolling.put_away()
  autosave.save(@sheet)
}

// Undo would erase the other tab's work, so it starts afresh.
pub fn take_other_tabs_sheet() {
  rolling.put_away()
  @history = UndoHistory()
  @sheet = autosave.load()
}

pub fn draw_loop(stroke: [Vector]) {
  // A stroke that's refused changes nothing.
  claim if refuse called { apply never called }

  sketch = cutter.closed(stroke) catch flaw { return refuse(flaw) }
  present = @sheet.loop.next_smoothing()
  if Loop.faithful(sketch, present) is some(cut_loop) {
    lay_ring(cut_loop)
    if cut_loop.smoothing < present {
      toasts.show("Lowered Smoothing to {cut_loop.smoothing} to keep the shape.")
    }
  } else {
    lay_ring(Loop.cut(sketch, present) catch flaw { return refuse(flaw) })
    toasts.show("Part of that loop was too thin to keep.", kind: :warning)
  }
}

pub fn borrow(sketch: [Vector]) {
  lay_ring(Loop.cut(sketch, @sheet.loop.next_smoothing()) catch flaw { return refuse(flaw) })
}

// The example's lace makes way for a new loop, but someone's own is left for them to build on.
fn lay_ring(cut_loop: Loop) {
  clears = @is_example
  change(it => {
    it.loop = cut_loop
    if clears { it.clear() }
  })
}

pub fn set_smoothing(smoothing: Smoothing) {
  cut_loop = Loop.cut(@sheet.loop.sketch.value, smoothing) catch flaw { return refuse(flaw) }
  apply(:smoothing, it => it.loop = cut_loop)
}

fn refuse(flaw: Flaw) { toasts.show(flaw.advice, kind: :warning) }

// Rolling the top pass over again only replays it.
pub fn roll(pattern: Pattern, pen: Pen) {
  if not @sheet.ends_with(pattern, pen) {
    if @sheet.is_full() { return }
    change(it => it.add(pattern, pen))
  }

  rolling.start(@sheet.passes.last() else return)
}

pub fn move_lace() {
  before = copy @sheet
  change(it => it.move_lace())
  move_notices.show(before, @sheet)
}

pub fn replace(sheet: Sheet) { change(it => it = sheet) }
pub fn clear() { change(it => it.clear()) }
pub fn set_paper(paper: Paper) { change(it => it.paper = paper) }
pub fn restack(id: Int, over: Int?) { change(it => it.restack(id, over)) }
pub fn delete(id: Int) { change(it => it.delete(id)) }
pub fn recolor(id: Int, ink: Ink) { change(it => it.recolor(id, ink)) }
pub fn set_hidden(id: Int, is_hidden: Bool) { change(it => it.set_hidden(id, is_hidden)) }

pub fn set_page_size(size: PageSize) { set_card(Card { ..@sheet.card, size }) }
pub fn set_orientation(orientation: Orientation) { set_card(Card { ..@sheet.card, orientation }) }
pub fn set_margin(margin: Margin) { set_card(Card { ..@sheet.card, margin }, kind: :margin) }
pub fn set_words(words: Words) { set_card(Card { ..@sheet.card, words }, kind: :words) }
pub fn set_words_ink(ink: Ink) { set_card(Card { ..@sheet.card, ink }) }

fn set_card(card: Card, kind: Change = :rest_of_card) {
  if card != @sheet.card { apply(kind, it => it.set_card(card)) }
}
