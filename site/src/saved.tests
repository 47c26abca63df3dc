import ./example
import ./helpers { ellipse, letter_c }
import ./shapes { Shape }

// The example's passes, and then one on a heart, with a star lying on the paper.
fn with_three_rings() -> Sheet {
  var sheet = example.sheet()
  heart = Loop.cut(Shape.heart.sketch(), 20)
  setup = Setup { side: :outside, wheel: 18, hole: 120, shift: 1 }
  sheet.add(Pattern.of(heart.ring, setup) else panic("it fits"), Pen { ink: :sky, nib: :bold })
  sheet.set_hidden(2, true)
  sheet.loop = Loop.cut(Shape.star.sketch(), 40)
  sheet.paper = :cream
  sheet.set_card(Card {
    size: :letter,
    orientation: :sideways,
    margin: 25,
    words: " \"Hi\"\n\n🎂",
    ink: :rose,
  })

  sheet
}

test "a sheet reads back just as it was, and each ring is saved once" {
  sheet = with_three_rings()
  saved = SavedSheet.of(sheet)
  expect saved.rings.size == 3
  expect read(json.encode(saved))?.restored() == sheet
}

test "a lowered Smoothing reads back, with the setting before it" {
  lowered = Loop.faithful(cutter.closed(letter_c(90.0)), 28) else panic("it has a faithful ring")
  expect lowered.smoothing == 20 and lowered.lowered_from == 28
  expect read(json.encode(SavedSheet.of(Sheet(lowered))))?.restored() == Sheet(lowered)
}

fn round_rim(teeth: Size) -> List<(Coordinate, Coordinate)> {
  radius = 2000.0 * F64(teeth)
  ellipse(radius, radius, count: 2 * teeth)
    .map(point => (point.x.to_int_clamped(), point.y.to_int_clamped()))
}

test "a full sheet reads back" {
  var sheet = example.sheet()
  for _ in 0..20 { sheet.add(sheet.passes[0].pattern, Pen { ink: :lime }) }
  expect sheet.passes.size == 16
  expect read(json.encode(SavedSheet.of(sheet)))?.restored() == sheet
}

test "a sheet that the page couldn't have made isn't read" {
  var saved = SavedSheet.of(with_three_rings())
  match each(0..6) {
    0 => saved.passes[0].setup.wheel = 64
    1 => saved.passes[0].ring = 3
    2 => saved.rings[1].truncate(200)
    3 => saved.rings.clear()
    4 => saved.rings.push(round_rim(100))
    else => saved.passes = List.filled(17, saved.passes[0])
  }

  expect read(json.encode(saved)) is none
}

// On this one, a wheel of 32 teeth is counted for one lap of 96 teeth, and goes round twice.
test "a saved ring that goes round twice isn't read" {
  var saved = SavedSheet.of(Sheet(Loop.cut(Shape.circle.sketch(), 28)))
  saved.rings[0] = round_rim(48) + round_rim(48)
  expect read(json.encode(saved)) is none
}

const first_sheet: [u8] = embed "golden/first_sheet.json"

// The page's first version saved this sheet, and gave these figures for it.
test "a sheet from an earlier version still draws the same lace" {
  sheet = read(first_sheet.utf8_lossy())?.restored() else panic("it reads")
  [pass] = sheet.passes else panic("one pass")
  expect sheet.loop.next_smoothing() == sheet.loop.smoothing
  expect sheet.card.size == :free and sheet.card.margin == 10
  ring = pass.pattern.ring
  expect ring.teeth == 48 and pass.pattern.gearing().laps() == 17
  expect ring.wheels(:inside).last() == 17 and ring.wheels(:outside).last() == 19
  expect ring.stations.sum(station => station.inward_x.abs() + station.inward_y.abs()) == 249_244
  expect pass.pattern.pose(0).pen.distance_to(Vector { x: -54.629, y: -94.055 }) < 0.001
  expect pass.pattern.pose(100).pen.distance_to(Vector { x: -14.841, y: -80.745 }) < 0.001
}
