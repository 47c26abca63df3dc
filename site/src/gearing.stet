// The arithmetic of a wheel that rolls along a ring. It counts in whole steps, each from a tooth to
// the gap beside it or back, so no rounding can keep the pen from coming home.

pub const smallest_ring = 48
pub const largest_ring = 360
pub const smallest_wheel = 8
pub const largest_wheel = 64
pub const steps_per_tooth = 2

pub type RingTeeth = Int where smallest_ring <= it <= largest_ring
pub type WheelTeeth = Int where smallest_wheel <= it <= largest_wheel

pub data Gearing { ring: RingTeeth, wheel: WheelTeeth }

// Which part of the wheel touches which part of the ring. Each is counted in steps from where the
// two first met, and together they fix where the pen is.
pub data Contact { on_ring: Int, on_wheel: Int }

pub const home = Contact { on_ring: 0, on_wheel: 0 }

pub fn Gearing.steps_per_lap(self) -> Int { @ring * steps_per_tooth }
pub fn Gearing.steps_per_turn(self) -> Int { @wheel * steps_per_tooth }

pub fn Gearing.contact_after(self, steps: Size) -> Contact {
  Contact { on_ring: steps % @steps_per_lap(), on_wheel: steps % @steps_per_turn() }
}

// Whether the wheel makes a whole number of turns in this many laps of the ring.
spec fn comes_out_even(gearing: Gearing, laps: Int) -> Bool {
  laps * gearing.ring % gearing.wheel == 0
}

// The fewest laps that bring the pen home.
pub fn Gearing.laps(self) -> Int {
  claim 1 <= result <= @wheel and comes_out_even(self, result)
  claim every fewer in 1..result { not comes_out_even(self, fewer) }

  for laps in 1..@wheel {
    if laps * @ring % @wheel == 0 { return laps }
  }

  @wheel
}

// The length of the whole journey, at the end of which the pen is home.
pub fn Gearing.steps(self) -> Size {
  claim result == @laps() * @ring * steps_per_tooth
  claim @contact_after(result) == home

  @laps() * @steps_per_lap()
}

pub proof fn is_away_until_the_end(gearing: Gearing, steps: Size) {
  claim if 0 < steps < gearing.steps() { gearing.contact_after(steps) != home }

  // Home is on the starting tooth, which the wheel only passes at the end of a lap.
  if 0 < steps < gearing.steps() and steps % gearing.steps_per_lap() == 0 {
    laps = steps / gearing.steps_per_lap()
    prove steps == laps * gearing.ring * 2
    prove 1 <= laps < gearing.laps()
    prove not comes_out_even(gearing, laps)
    prove steps % (gearing.wheel * 2) != 0
  }
}

// A second journey would go over the same ground as the first.
pub proof fn repeats(gearing: Gearing, steps: Size) {
  require steps <= 1 << 40
  claim gearing.contact_after(gearing.steps() + steps) == gearing.contact_after(steps)
}

// The pen draws one petal for each turn of the wheel.
pub fn Gearing.petals(self) -> Int {
  claim result * @wheel == @laps() * @ring

  @laps() * @ring / @wheel
}

// How many of the ring's teeth there are from one petal to the next, once all have been drawn.
pub fn Gearing.petal_spacing(self) -> Int {
  claim result >= 1 and result * @petals() == @ring and result * @laps() == @wheel

  proof spaces_by_common_factor(self, @ring.gcd(@wheel))
  @ring.gcd(@wheel)
}

proof fn spaces_by_common_factor(gearing: Gearing, factor: Int) {
  require factor == gearing.ring.gcd(gearing.wheel)
  claim factor * gearing.petals() == gearing.ring and factor * gearing.laps() == gearing.wheel

  (ring, wheel, laps, petals) = (gearing.ring, gearing.wheel, gearing.laps(), gearing.petals())

  // The laps divide the wheel's teeth, or the remainder would be fewer laps that came out even.
  (spacing, rest) = (wheel / laps, wheel % laps)
  prove comes_out_even(gearing, rest)
  prove rest == 0

  // So the spacing is a common factor. A greater one would also bring the pen home in fewer laps.
  is_multiple(ring, petals, spacing)
  prove comes_out_even(gearing, wheel / factor)
  prove laps <= wheel / factor
  prove spacing == factor
}

proof fn is_multiple(product: Int, times: Int, part: Int) {
  require part > 0, product == times * part
  claim product % part == 0
}
