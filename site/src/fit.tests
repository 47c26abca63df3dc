// Two walls that face each other, this many units apart.
fn corridor(width: Int) -> List<Station> {
  [
    Station { x: 0, y: 0, inward_x: 0, inward_y: 2000 },
    Station { x: 0, y: width * 1000, inward_x: 0, inward_y: -2000 },
  ]
}

test "a wheel fits a corridor that's just as wide as itself, and no narrower" {
  expect room(corridor(80), :inside).teeth == 20
  expect room(corridor(79), :inside).teeth == 19
}

test "the far side of a wall is clear" { expect room(corridor(80), :outside).teeth == most_room }

test "the tightest place is found" {
  ledge = Station { x: 500_000, y: 0, inward_x: 2000, inward_y: 0 }
  post = Station { x: 540_000, y: 0, inward_x: 2000, inward_y: 0 }
  expect room(corridor(80) + [ledge, post], :inside) == Room { teeth: 10, tightest: 2 }
}
