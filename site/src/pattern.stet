// The line that a pen draws when a wheel is rolled all the way home.
import json { Json }
import math { tau }
import ./fit { Side }
import ./gearing { Gearing, WheelTeeth, largest_wheel, steps_per_tooth }
import ./ring { Ring, radius_per_tooth }
import ./vector { Bounds, Vector }

// How far the pen hole is from the wheel's hub, as a percentage of its radius. Past the rim it's on
// an arm that swings over the ring, and the tip of each petal becomes a little loop.
pub type Hole = Int where 20 <= it <= 150

// How many teeth along the ring the wheel starts.
pub type Shift = Int where 0 <= it < largest_wheel

pub data Setup is Json { side: Side, wheel: WheelTeeth, hole: Hole, shift: Shift = 0 }

// A shift of a whole petal would draw the same line again, so it wraps round.
pub fn Setup.wrapped_for(self, ring: Ring) -> Setup {
  claim result == Setup { ..self, shift: @shift % ring.teeth.gcd(@wheel) }

  Setup { ..self, shift: @shift % Gearing { ring: ring.teeth, wheel: @wheel }.petal_spacing() }
}

// There's no such thing as a pattern whose wheel is too large for its ring.
pub type Pattern { pub readonly ring: Frozen<Ring>, pub readonly setup: Setup }
  claim @ring.takes(@setup.side, @setup.wheel)

pub fn Pattern.of(ring: Frozen<Ring>, setup: Setup) -> Pattern? {
  claim (result is not none) == ring.takes(setup.side, setup.wheel)
  claim if result is some(pattern) { pattern.setup == setup and identical(pattern.ring, ring) }

  if ring.takes(setup.side, setup.wheel) { Pattern { ring, setup } } else { none }
}

// What the same wheel draws on another ring, if it fits there.
pub fn Pattern.moved_to(self, ring: Frozen<Ring>) -> Pattern? {
  claim (result is not none) == ring.takes(@setup.side, @setup.wheel)
  claim if result is some(moved) {
    identical(moved.ring, ring) and moved.setup == @setup.wrapped_for(ring.value)
  }

  Pattern.of(ring, @setup.wrapped_for(ring.value))
}

pub fn Pattern.draws_same_line_as(self, other: Pattern) -> Bool {
  @setup.wrapped_for(@ring.value) == other.setup.wrapped_for(other.ring.value)
    and @ring == other.ring
}

pub fn Pattern.gearing(self) -> Gearing {
  claim result.ring == @ring.teeth and result.wheel == @setup.wheel

  Gearing { ring: @ring.teeth, wheel: @setup.wheel }
}

pub fn Pattern.wheel_radius(self) -> F64 { F64(@setup.wheel) * radius_per_tooth }
pub fn Pattern.hole_radius(self) -> F64 { @wheel_radius() * F64(@setup.hole) / 100.0 }

// Where the wheel is, and the angle in radians from its hub to its pen.
pub data Pose { hub: Vector, angle: F64, pen: Vector }

pub fn Pattern.pose(self, steps: Size) -> Pose { @pose_at(@gearing().contact_after(steps)) }

// The pen starts out pointing at the ring. A wheel on the inside turns against its travel, and one
// on the outside turns with it.
fn Pattern.pose_at(self, contact: gearing.Contact) -> Pose {
  station = contact.on_ring + @setup.shift * steps_per_tooth
  hub = @ring.hub(station, @setup.side, @setup.wheel)
  turned = tau * F64(contact.on_wheel) / F64(@gearing().steps_per_turn())
  angle = (@ring.point(station) - hub).angle() - F64(@setup.side.sign()) * turned
  Pose { hub, angle, pen: hub + Vector.at_angle(angle) * @hole_radius() }
}

// How many more steps bring the wheel nearest to a hand that's pulling it. It only looks a little
// way ahead, so a pull backward does nothing, and one across the ring doesn't make it jump.
pub fn Pattern.steps_toward(self, hand: Vector, from: Size) -> Size {
  var best: Size = 0
  for ahead in 1..@gearing().steps_per_lap() / 4 {
    if @pose(from + ahead).hub.distance_to(hand) < @pose(from + best).hub.distance_to(hand) {
      best = ahead
    }
  }

  best
}

// The line ends on the very point where it began.
pub proof fn closes(pattern: Pattern) {
  claim identical(pattern.pose(pattern.gearing().steps()), pattern.pose(0))
}

// At every step, a circle with the hub and the radius that are drawn touches the ring where the
// wheel has got to, and has none of the ring's points within it.
pub proof fn never_cuts_its_ring(pattern: Pattern, steps: Size, other: Int) {
  spec hub = pattern.pose(steps).hub
  spec rest = steps % (2 * pattern.ring.teeth) + 2 * pattern.setup.shift
  claim hub.distance_to(pattern.ring.point(rest)) <= pattern.wheel_radius() + 0.1
  claim hub.distance_to(pattern.ring.point(other)) >= pattern.wheel_radius() - 0.1

  ring.touches_without_cutting(
    pattern.ring.value, pattern.setup.side, pattern.setup.wheel, rest, other,
  )
}

// A rectangle that holds the wheel's hub for the whole journey, with this much to spare all round.
fn Pattern.hub_bounds(self, margin: F64) -> Bounds {
  hubs = List.filled_by(@ring.stations.size, index => @ring.hub(index, @setup.side, @setup.wheel))
  Bounds.of(hubs).widened(margin)
}

pub fn Pattern.ink_bounds(self) -> Bounds { @hub_bounds(@hole_radius()) }
pub fn Pattern.wheel_bounds(self) -> Bounds { @hub_bounds(max(@wheel_radius(), @hole_radius())) }
