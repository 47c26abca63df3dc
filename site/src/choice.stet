// Suggests wheels, and fits what someone has asked for to the ring that they have now.
import ./fit { Side }
import ./gearing { Gearing, WheelTeeth }
import ./pattern { Hole, Pattern, Setup, Shift }
import ./ring { Ring }

pub table Density | label: Str {
  sparse          | "Sparse"
  medium          | "Medium"
  dense           | "Dense"
}

// Lace is as dense as its petals are close together.
pub table density_at(petal_spacing: Int) -> Density {
  1     => :dense
  2..=3 => :medium
  else  => :sparse
}

spec fn petals(ring: Ring, wheel: WheelTeeth) -> Int {
  Gearing { ring: ring.teeth, wheel }.petals()
}

pub fn density_of(ring: Ring, wheel: WheelTeeth) -> Density {
  claim (result == :dense) == (petals(ring, wheel) == ring.teeth)
  claim (result == :medium)
    == (2 * petals(ring, wheel) == ring.teeth or 3 * petals(ring, wheel) == ring.teeth)
  claim (result == :sparse) == (4 * petals(ring, wheel) <= ring.teeth)

  density_at(Gearing { ring: ring.teeth, wheel }.petal_spacing())
}

pub fn suggestion(ring: Ring, side: Side, density: Density) -> WheelTeeth? {
  claim if result is some(wheel) {
    ring.takes(side, wheel) and density_of(ring, wheel) == density
  }

  claim if result is none {
    every wheel in ring.wheels(side) { density_of(ring, wheel) != density }
  }

  if density == :sparse and unlike_medium(ring, side) is some(wheel) { return wheel }
  best_of_kind(ring, side, density)
}

fn best_of_kind(ring: Ring, side: Side, density: Density) -> WheelTeeth? {
  best_of(ring, ring.wheels(side).filter(wheel => density_of(ring, wheel) == density))
}

// A quarter as many petals as the ring has teeth can look much like a third as many.
fn unlike_medium(ring: Ring, side: Side) -> WheelTeeth? {
  medium = Gearing { ring: ring.teeth, wheel: try best_of_kind(ring, side, :medium) }
  best_of(ring, ring.wheels(side).filter(wheel => {
    gearing = Gearing { ring: ring.teeth, wheel }
    gearing.laps() > 1 and 2 * gearing.petals() <= medium.petals()
  }))
}

// A wheel of about a fifth of the ring makes a wide border that still shows the ring's shape. One
// that's home in a single lap never crosses its own line, so it's the last resort.
fn best_of(ring: Ring, wheels: [WheelTeeth]) -> WheelTeeth? {
  wheels.min_by(wheel => (ring.teeth % wheel == 0, (5 * wheel - ring.teeth).abs()))
}

spec fn is_far_sparser(ring: Ring, wheel: WheelTeeth, than: WheelTeeth) -> Bool {
  Gearing { ring: ring.teeth, wheel }.laps() > 1 and 2 * petals(ring, wheel) <= petals(ring, than)
}

// If any wheel that fits takes several laps, and has at most half of Medium's petals, Sparse does.
pub proof fn sparse_is_unlike_medium(ring: Ring, side: Side, wheel: WheelTeeth) {
  claim if suggestion(ring, side, :medium) is some(medium)
      and ring.takes(side, wheel)
      and is_far_sparser(ring, wheel, medium) {
    suggestion(ring, side, :sparse) is some(sparse) and is_far_sparser(ring, sparse, medium)
  }
}

// On one ring, whichever their sides, a denser suggestion always has more petals.
pub proof fn denser_has_more_petals(
  ring: Ring,
  side: Side,
  other_side: Side,
  thinner: Density,
  denser: Density,
) {
  require (thinner, denser) is (:sparse, :medium) | (:sparse, :dense) | (:medium, :dense)
  claim if suggestion(ring, side, thinner) is some(one)
      and suggestion(ring, other_side, denser) is some(other) {
    petals(ring, one) < petals(ring, other)
  }
}

// This is why a ring has a multiple of 12 teeth.
pub proof fn has_sparse_lace(ring: Ring, side: Side) {
  claim (suggestion(ring, side, :sparse) is none) == ring.wheels(side).is_empty()

  prove ring.teeth.gcd(8) % 4 == 0
  prove density_of(ring, 8) == :sparse
}

// Someone who picked a suggestion gets the same kind of lace on their next ring.
pub type WheelChoice = suggested(Density) | exactly(WheelTeeth)

pub data Choice { side: Side, wheel: WheelChoice, hole: Hole, shift: Shift = 0 }

// The choice that leads to this setup, by way of a suggestion if there's one that does.
pub fn Choice.of(setup: Setup, ring: Ring) -> Choice {
  density = density_of(ring, setup.wheel)
  is_suggested = suggestion(ring, setup.side, density) == setup.wheel
  wheel = if is_suggested {
    WheelChoice.suggested(density)
  } else {
    WheelChoice.exactly(setup.wheel)
  }

  Choice { side: setup.side, wheel, hole: setup.hole, shift: setup.shift }
}

table opposite(side: Side) -> Side {
  :inside  => :outside
  :outside => :inside
}

// The nearest setup that works on this ring.
pub fn Choice.fitted_to(self, ring: Ring) -> Setup? {
  claim if result is some(setup) { ring.takes(setup.side, setup.wheel) }
  claim (result is none) == (ring.wheels(:inside).is_empty() and ring.wheels(:outside).is_empty())

  // What was asked for is only changed where it doesn't fit.
  claim if result is some(setup) {
    setup.hole == @hole and (setup.side == @side or ring.wheels(@side).is_empty())
  }

  claim if result is some(setup) and @wheel is :exactly(wanted) and ring.takes(setup.side, wanted) {
    setup.wheel == wanted
  }

  claim if result is some(setup)
      and @wheel is :suggested(density)
      and suggestion(ring, setup.side, density) is some(wheel) {
    setup.wheel == wheel
  }

  side = if ring.wheels(@side).is_empty() { opposite(@side) } else { @side }
  largest = try ring.wheels(side).last()
  wheel = match @wheel {
    :suggested(density) => suggestion(ring, side, density) else largest
    :exactly(wanted) => if ring.takes(side, wanted) { wanted } else { largest }
  }

  Setup { side, wheel, hole: @hole, shift: @shift }.wrapped_for(ring)
}

// A moved pattern is the one that's set out by asking for its side, wheel, hole and shift there.
pub proof fn moving_is_like_rolling(pattern: Pattern, ring: Frozen<Ring>) {
  spec was = pattern.setup
  spec asked = Choice {
    side: was.side,
    wheel: :exactly(was.wheel),
    hole: was.hole,
    shift: was.shift,
  }

  claim if pattern.moved_to(ring) is some(moved) {
    asked.fitted_to(ring.value) is some(setup) and Pattern.of(ring, setup) == moved
  }
}
