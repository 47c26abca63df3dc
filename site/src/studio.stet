// The sheet that's being worked on, and every change that can be made to it.
import widgets/toasts
import ./cutter { Flaw, Smoothing }
import ./pattern { Pattern }
import ./pens { Ink, Paper, Pen }
import ./rolling
import ./shapes { Shape }
import ./sheet { Loop, Pass, Sheet }
import ./vector { Vector }

pub var sheet = Sheet {
  shape: Loop.cut(Shape.puddle.sketch(), cutter.usual_smoothing) catch _ {
    panic("a puddle makes a ring")
  },
}

pub live ring = @sheet.shape.ring

pub fn draw_loop(stroke: [Vector]) {
  sketch = cutter.closed(stroke) catch flaw { return refuse(flaw) }
  lay_ring(sketch)
}

pub fn lay_ring(sketch: [Vector]) { cut(sketch, @sheet.shape.smoothing) }
pub fn set_smoothing(smoothing: Smoothing) { cut(@sheet.shape.sketch.value, smoothing) }

fn cut(sketch: [Vector], smoothing: Smoothing) {
  shape = Loop.cut(sketch, smoothing) catch flaw { return refuse(flaw) }
  change(it => it.shape = shape)
}

fn refuse(flaw: Flaw) { toasts.show(flaw.advice, kind: :warning) }

// Rolling the top pass over again only replays it.
pub fn roll(pattern: Pattern, pen: Pen) {
  if not @sheet.ends_with(pattern, pen) {
    if @sheet.is_full() { return }
    change(it => it.add(pattern, pen))
  }

  rolling.start(@sheet.passes.last() else return)
}

pub fn set_paper(paper: Paper) { change(it => it.paper = paper) }
pub fn restack(passes: [Pass]) { change(it => it.passes = passes) }
pub fn delete(id: Int) { change(it => it.passes.retain(pass => pass.id != id)) }
pub fn recolor(id: Int, ink: Ink) { change_pass(id, pass => pass.pen.ink = ink) }
pub fn set_hidden(id: Int, is_hidden: Bool) { change_pass(id, pass => pass.is_hidden = is_hidden) }

fn change_pass(id: Int, make_change: fn(edit Pass)) {
  change(it => if edit it.passes.first_where(pass => pass.id == id) is some(pass) {
    make_change(edit pass)
  })
}

fn change(make_change: fn(edit Sheet)) {
  rolling.put_away()
  make_change(edit @sheet)
}
