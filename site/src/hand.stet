// What the pointer is doing on the paper. Only the first finger down counts.
import ./outline
import ./studio
import ./vector { Vector }

// Anything shorter is a click, and not an attempt at a loop.
const shortest_attempt = 30.0

var pointer: Int? = none
pub var stroke: List<Vector> = []

pub live is_drawing = @stroke.size > 1

pub fn press(id: Int, at: Vector) {
  if @pointer is not none and @pointer != id { return }
  @pointer = id
  @stroke = [at]
}

pub fn move(id: Int, to: Vector) {
  last = @stroke.last() else return
  if @pointer == id and last.distance_to(to) >= 3.0 { @stroke.push(to) }
}

pub fn lift(id: Int) {
  if @pointer != id { return }
  if outline.perimeter(@stroke) >= shortest_attempt { studio.draw_loop(@stroke) }
  let_go()
}

pub fn interrupt(id: Int) {
  if @pointer == id { let_go() }
}

pub fn let_go() {
  @pointer = none
  @stroke = []
}
