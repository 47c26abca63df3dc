// What the pointer is doing on the paper. Only the first finger down counts.
import ./bench
import ./outline
import ./rolling
import ./studio
import ./viewport { Spot, place_in_loop, place_shown_at }

// A stroke is a click, and not an attempt at a loop, if its perimeter once closed is under this.
const click_perimeter = 30.0

// A move of fewer units than this is too small to shape a ring, so the trail leaves it out.
const least_move = 3.0

// A finger is less exact than a small wheel is large.
const grip_margin = 25.0

var pointer: Int? = none
var holds_wheel = false

// The spots on the table that the stroke has gone through so far.
pub var trail: List<Spot> = []

pub live is_drawing = @trail.size > 1

// The wheel can only be held while it's paused. Otherwise it would catch the loops that people
// begin at the top of the ring, where it waits.
pub live can_turn_wheel = rolling.is_rolling and rolling.is_paused and not bench.are_gears_lifted

fn is_on_wheel(spot: Spot) -> Bool {
  journey = rolling.journey else return false
  pattern = journey.pass.pattern
  hub = pattern.pose(journey.run.steps).hub
  hub.distance_to(place_shown_at(spot)) <= pattern.wheel_radius() + grip_margin
}

pub fn press(id: Int, at: Spot) {
  if @pointer is not none and @pointer != id { return }
  @pointer = id
  @holds_wheel = @can_turn_wheel and is_on_wheel(at)
  @trail = if @holds_wheel { [] } else { [at] }
}

pub fn move(id: Int, to: Spot) {
  if @pointer != id { return }
  if @holds_wheel and rolling.journey is some(journey) {
    rolling.roll(journey.pass.pattern.steps_toward(place_shown_at(to), journey.run.steps))
  } else if @trail.last() is some(last)
      and place_in_loop(last).distance_to(place_in_loop(to)) >= least_move {
    @trail.push(to)
  }
}

pub fn lift(id: Int) {
  if @pointer != id { return }
  stroke = @trail.map(spot => place_in_loop(spot))
  if outline.perimeter(stroke) >= click_perimeter { studio.draw_loop(stroke) }
  let_go()
}

pub fn interrupt(id: Int) {
  if @pointer == id { let_go() }
}

pub fn let_go() {
  @pointer = none
  @holds_wheel = false
  @trail = []
}
