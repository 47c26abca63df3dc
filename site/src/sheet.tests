import ./fit { Side }
import ./pattern { Setup }
import ./shapes { Shape }

// The circle has 156 teeth, and takes every wheel.
fn on_circle(setups: [Setup]) -> Sheet {
  var sheet = Sheet(Loop.cut(Shape.circle.sketch(), 28))
  for setup in setups {
    sheet.add(Pattern.of(sheet.loop.ring, setup) else panic("it fits"), Pen { ink: :gold })
  }

  sheet
}

test "a wheel is moved only if the new ring takes it on its own side" {
  star = Loop.cut(Shape.star.sketch(), 28)
  side = each(Side.inside, Side.outside)
  largest = star.ring.wheels(side).last() else panic("a wheel fits")
  var sheet = on_circle([
    Setup { side, wheel: largest + 1, hole: 80 },
    Setup { side, wheel: largest, hole: 80 },
  ])

  before = copy sheet.passes
  sheet.loop = star
  sheet.move_lace()
  expect sheet.strays() == [before[0]]
  expect sheet.passes.map(pass => pass.pattern.ring) == [before[0].pattern.ring, star.ring]
  expect sheet.passes[1].pattern.setup == before[1].pattern.setup
}

// On the oval's 168 teeth, the petals from these wheels are 2, 12 and 1 teeth apart.
test "a Shift wraps round only if it's beyond the slider's end on the new ring" {
  var sheet = on_circle([
    Setup { side: :inside, wheel: 26, hole: 80, shift: 13 },
    Setup { side: :outside, wheel: 36, hole: 80, shift: 11 },
    Setup { side: :outside, wheel: 13, hole: 80, shift: 1 },
  ])

  sheet.loop = Loop.cut(Shape.oval.sketch(), 28)
  sheet.move_lace()
  expect sheet.passes.map(pass => pass.pattern.setup.shift) == [1, 11, 0]
}

test "a full sheet keeps every pass in its place, even those that come out alike" {
  var sheet =
    on_circle(List.filled_by(16, shift => Setup { side: :inside, wheel: 26, hole: 80, shift }))
  sheet.restack(16, over: none)
  sheet.set_hidden(5, true)
  before = copy sheet.passes
  sheet.loop = Loop.cut(Shape.oval.sketch(), 28)
  expect sheet.strays().size == 15
  sheet.move_lace()
  expect sheet.strays().is_empty() and sheet.passes[5] == before[5]
  expect sheet.passes.map(pass => pass.id) == before.map(pass => pass.id)
}

// On the circle, the petals from 24 teeth are 12 apart.
test "a pass is covered by a visible one of the same line, even a whole petal along" {
  var sheet =
    on_circle([0, 1, 12, 1, 0].map(shift => Setup { side: :inside, wheel: 24, hole: 80, shift }))
  expect sheet.covered() == [1, 2, 3]
  sheet.set_hidden(4, true)
  sheet.set_hidden(3, true)
  expect sheet.covered() == [1]
}

test "a ring that's cut again is the same ring, and one that only has as many teeth isn't" {
  var sheet = Sheet(Loop.cut(Shape.oval.sketch(), 28))
  setup = Setup { side: :inside, wheel: 20, hole: 80 }
  sheet.add(Pattern.of(sheet.loop.ring, setup) else panic("it fits"), Pen { ink: :gold })
  sheet.loop = Loop.cut(Shape.oval.sketch(), 28)
  expect sheet.strays().is_empty()
  sheet.loop = Loop.cut(Shape.star.sketch(), 28)
  expect sheet.loop.ring.teeth == sheet.passes[0].pattern.ring.teeth and sheet.strays().size == 1
}
