import ./helpers { ellipse, plain_suggestions, ring_like, round_ring }

// It has 120 teeth, and takes wheels of up to 36 inside.
fn oval() -> Ring { ring_like(ellipse(2.0, 1.0, count: 8000), 120) }

// A fifth of 120 is 24, but that's home in one lap, as 20 is.
test "each suggestion is the wheel of its kind that's nearest to a fifth of the ring" {
  expect Density.all.map(density => suggestion(oval(), :inside, density)) == [25, 22, 23]
}

// This ellipse bends at its ends like a wheel of 21.3 teeth.
test "a suggestion is no larger than its side takes" {
  narrow = ring_like(ellipse(2.8, 1.0, count: 8000), 120)
  expect narrow.wheels(:inside).last() == 19
  expect Density.all.map(density => suggestion(narrow, :inside, density)) == [18, 14, 19]
  expect Density.all.map(density => suggestion(narrow, :outside, density)) == [25, 22, 23]
}

// This ellipse bends like a wheel of 12.4 teeth. Petals from 8, 9 and 10 are 4, 3 and 2 teeth
// apart.
test "a side that only takes a few wheels has no suggestion for some kinds of lace" {
  slim = ring_like(ellipse(3.1, 1.0, count: 8000), 84)
  expect slim.wheels(:inside) == [8, 9, 10]
  expect Density.all.map(density => suggestion(slim, :inside, density)) == [8, 10, none]
}

// This ring has 84 teeth, and Medium's 15 make 28 petals. Of the wheels up to 17, only 12 and 14
// make at most half as many, and each is home in one lap. So 16 stays, with its 21 petals.
test "Sparse is the best sparse wheel, if none of several laps has half of Medium's petals" {
  ring = ring_like(ellipse(2.4, 1.0, count: 8000), 84)
  expect ring.wheels(:inside).last() == 17
  expect suggestion(ring, :inside, :medium) == 15 and suggestion(ring, :inside, :sparse) == 16
}

test "the suggestions are those of a plain search, on rings of every size" {
  set_time_limit(120s)
  dozens = each(4..=30)

  // An oval leaves little room inside. The largest would run off the paper.
  ring = if dozens is 7..=20 {
    ring_like(ellipse(2.8, 1.0, count: 8000), 12 * dozens)
  } else {
    round_ring(12 * dozens)
  }

  for side in Side.all {
    largest = ring.wheels(side).last() else continue
    expect Density.all
        .map(density => suggestion(ring, side, density).map(wheel => Int(wheel)))
        .list()
      == plain_suggestions(ring.teeth, largest)
  }
}

test "a wheel that no longer fits gives way to the largest that does" {
  choice = Choice { side: :inside, wheel: :exactly(50), hole: 70, shift: 13 }
  expect choice.fitted_to(oval()) == Setup { side: :inside, wheel: 36, hole: 70, shift: 1 }
  expect choice.fitted_to(round_ring(300))
    == Setup { side: :inside, wheel: 50, hole: 70, shift: 13 }
}

test "a side that takes no wheel gives way to the other" {
  sliver = ring_like(ellipse(4.0, 1.0, count: 8000), 84)
  choice = Choice { side: :inside, wheel: :exactly(20), hole: 70 }
  expect choice.fitted_to(sliver) == Setup { side: :outside, wheel: 20, hole: 70 }
}

test "a setup is remembered as a suggestion only if it's one" {
  expect Choice.of(Setup { side: :inside, wheel: 23, hole: 70 }, oval()).wheel == :suggested(:dense)
  expect Choice.of(Setup { side: :inside, wheel: 29, hole: 70 }, oval()).wheel == :exactly(29)
}
