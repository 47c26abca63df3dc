test "laps and petals, worked out by hand" {
  (ring, wheel, laps, petals) = each(
    (96, 32, 1, 3),
    (96, 36, 3, 8),
    (144, 20, 5, 36),
    (150, 49, 49, 150),
    (359, 64, 64, 359),
    (48, 64, 4, 3),
  )
  gearing = Gearing { ring, wheel }
  expect gearing.laps() == laps
  expect gearing.petals() == petals
  expect gearing.steps() == laps * ring * 2
}

test "every pair of gears agrees with the textbook's formulas" {
  for ring in smallest_ring..=largest_ring {
    for wheel in smallest_wheel..=largest_wheel {
      gearing = Gearing { ring, wheel }
      expect gearing.laps() == wheel / ring.gcd(wheel)
      expect gearing.petals() * gearing.petal_spacing() == ring
    }
  }
}
