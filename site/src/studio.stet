// The sheet that's being worked on, and every change that can be made to it.
import extra/undo { History }
import widgets/toasts
import ./cutter { Flaw, Smoothing }
import ./pattern { Pattern }
import ./pens { Ink, Paper, Pen }
import ./rolling
import ./shapes { Shape }
import ./sheet { Loop, Pass, Sheet }
import ./vector { Vector }

pub var sheet = Sheet {
  shape: Loop.cut(Shape.puddle.sketch(), cutter.usual_smoothing) catch _ {
    panic("a puddle makes a ring")
  },
}

var history = History<Sheet>.new(max_steps: 200)

// However many moves of the Smoothing slider come in a row, they're undone as one.
var was_smoothed_last = false

pub live ring = @sheet.shape.ring
pub live can_undo = @history.can_undo()
pub live can_redo = @history.can_redo()

pub fn draw_loop(stroke: [Vector]) {
  sketch = cutter.closed(stroke) catch flaw { return refuse(flaw) }
  lay_ring(sketch)
}

pub fn lay_ring(sketch: [Vector]) {
  shape = Loop.cut(sketch, @sheet.shape.smoothing) catch flaw { return refuse(flaw) }
  change(it => it.shape = shape)
}

pub fn set_smoothing(smoothing: Smoothing) {
  shape = Loop.cut(@sheet.shape.sketch.value, smoothing) catch flaw { return refuse(flaw) }
  if @was_smoothed_last { @history.undo(edit @sheet) }
  @history.record(@sheet)
  @sheet.shape = shape
  settle()
  @was_smoothed_last = true
}

fn refuse(flaw: Flaw) { toasts.show(flaw.advice, kind: :warning) }

// Rolling the top pass over again only replays it.
pub fn roll(pattern: Pattern, pen: Pen) {
  if not @sheet.ends_with(pattern, pen) {
    if @sheet.is_full() { return }
    change(it => it.add(pattern, pen))
  }

  rolling.start(@sheet.passes.last() else return)
}

pub fn clear() { change(it => it.passes.clear()) }
pub fn set_paper(paper: Paper) { change(it => it.paper = paper) }
pub fn restack(passes: [Pass]) { change(it => it.passes = passes) }
pub fn delete(id: Int) { change(it => it.passes.retain(pass => pass.id != id)) }
pub fn recolor(id: Int, ink: Ink) { change_pass(id, pass => pass.pen.ink = ink) }
pub fn set_hidden(id: Int, is_hidden: Bool) { change_pass(id, pass => pass.is_hidden = is_hidden) }

fn change_pass(id: Int, make_change: fn(edit Pass)) {
  change(it => if edit it.passes.first_where(pass => pass.id == id) is some(pass) {
    make_change(edit pass)
  })
}

fn change(make_change: fn(edit Sheet)) {
  var changed = @sheet
  make_change(edit changed)
  if changed == @sheet { return }
  @history.record(@sheet)
  @sheet = changed
  settle()
}

pub fn undo() {
  if @history.undo(edit @sheet) { settle() }
}

pub fn redo() {
  if @history.redo(edit @sheet) { settle() }
}

// This follows every change to the sheet.
fn settle() {
  rolling.put_away()
  @was_smoothed_last = false
}
