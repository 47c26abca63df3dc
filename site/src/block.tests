fn plain(width: F64) -> Measured {
  Measured { text: "Hi", width, sideways: width / 2.0 - 0.02, up: 0.7, down: 0.2 }
}

test "the box is as wide as the widest line, and 1.2 high for each" {
  block = Block.of([plain(2.0), plain(5.0), plain(0.0)])
  expect block.box.distance_to(Vector { x: 5.0, y: 3.6 }) < 1e-9
  expect block.lines.map(line => line.baseline.round_to(2)) == [-0.87, 0.33, 1.53]
}

test "it grows on both sides for a letter that sticks out" {
  (line, x, y) = each(
    (Measured { ..plain(2.0), sideways: 1.25 }, 2.5, 1.2),
    (Measured { ..plain(2.0), up: 1.33 }, 2.0, 2.0),
    (Measured { ..plain(2.0), down: 0.67 }, 2.0, 2.0),
  )
  expect Block.of([line]).box.distance_to(Vector { x, y }) < 1e-9
}

expect printable(" a\tb\u{7}<é> ") == " a b\u{fffd}<é> "

test "just the characters that an SVG can't hold are set as a mark" {
  marked =
    List.filled_by(32, code => code).filter(code => code is not 9 | 13) + [0xfffd, 0xfffe, 0xffff]
  var found = List<Int>()
  for code in 0..=0x10100 {
    if printable("{Char.of(code) else continue}") == "\u{fffd}" { found.push(code) }
  }

  expect found == marked
}
