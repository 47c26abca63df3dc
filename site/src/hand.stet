// What the pointer is doing on the paper. Only the first finger down counts.
import ./bench
import ./outline
import ./rolling
import ./studio
import ./vector { Vector }
import ./viewport

// Anything shorter is a click, and not an attempt at a loop.
const shortest_attempt = 30.0

// A finger is less exact than a small wheel is large.
const grip_margin = 25.0

var pointer: Int? = none
var holds_wheel = false

// The spots on the table that the stroke has gone through so far.
pub var trail: List<Vector> = []

pub live is_drawing = @trail.size > 1

// The wheel can only be held while it's paused. Otherwise it would catch the loops that people
// begin at the top of the ring, where it waits.
pub live can_turn_wheel = rolling.is_rolling and rolling.is_paused and not bench.are_gears_lifted

fn is_on_wheel(point: Vector) -> Bool {
  journey = rolling.journey else return false
  pattern = journey.pass.pattern
  pattern.pose(journey.run.steps).hub.distance_to(point) <= pattern.wheel_radius() + grip_margin
}

fn on_paper(spot: Vector) -> Vector { spot * viewport.half_width }
fn in_stroke(spot: Vector) -> Vector { spot * viewport.stroke_half_width }

pub fn press(id: Int, at: Vector) {
  if @pointer is not none and @pointer != id { return }
  @pointer = id
  @holds_wheel = @can_turn_wheel and is_on_wheel(on_paper(at))
  @trail = if @holds_wheel { [] } else { [at] }
}

pub fn move(id: Int, to: Vector) {
  if @pointer != id { return }
  if @holds_wheel and rolling.journey is some(journey) {
    rolling.roll(journey.pass.pattern.steps_toward(on_paper(to), journey.run.steps))
  } else if @trail.last() is some(last) and in_stroke(last).distance_to(in_stroke(to)) >= 3.0 {
    @trail.push(to)
  }
}

pub fn lift(id: Int) {
  if @pointer != id { return }
  stroke = @trail.map(spot => in_stroke(spot))
  if outline.perimeter(stroke) >= shortest_attempt { studio.draw_loop(stroke) }
  let_go()
}

pub fn interrupt(id: Int) {
  if @pointer == id { let_go() }
}

pub fn let_go() {
  @pointer = none
  @holds_wheel = false
  @trail = []
}
