import ./helpers { ellipse, ring_like, round_ring }

// It has 120 teeth, and takes wheels of up to 36 inside.
fn oval() -> Ring { ring_like(ellipse(2.0, 1.0, count: 8000), 120) }

test "each suggestion is the largest wheel of its kind" {
  expect oval().wheels(:inside).last() == 36
  expect Density.all.map(density => suggestion(oval(), :inside, density)) == [36, 34, 31]
  expect Density.all.map(density => suggestion(oval(), :outside, density)) == [64, 63, 61]
}

test "a wheel that's home in one lap is passed over" {
  ring = ring_like(ellipse(2.0, 1.0, count: 8000), 84)
  expect ring.wheels(:inside).last() == 25
  expect suggestion(ring, :inside, :sparse) == 24

  // Here 12 and 14 are sparse too, but they divide 84, as 21 does.
  narrow = ring_like(ellipse(2.15, 1.0, count: 8000), 84)
  expect narrow.wheels(:inside).last() == 22
  expect suggestion(narrow, :inside, :sparse) == 18
}

test "a ring with a prime number of teeth has no sparse wheel" {
  expect suggestion(round_ring(97), :inside, :sparse) is none
}

test "a wheel that no longer fits gives way to the largest that does" {
  choice = Choice { side: :inside, wheel: :exactly(50), hole: 70, shift: 13 }
  expect choice.fitted_to(oval()) == Setup { side: :inside, wheel: 36, hole: 70, shift: 1 }
  expect choice.fitted_to(round_ring(100))
    == Setup { side: :inside, wheel: 50, hole: 70, shift: 13 }
}

test "a side that takes no wheel gives way to the other" {
  sliver = ring_like(ellipse(4.0, 1.0, count: 8000), 84)
  choice = Choice { side: :inside, wheel: :exactly(20), hole: 70 }
  expect choice.fitted_to(sliver) == Setup { side: :outside, wheel: 20, hole: 70 }
}
