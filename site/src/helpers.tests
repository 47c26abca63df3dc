import math { tau }
import ./outline
import ./pattern { Pattern, Setup }
import ./ring { Ring, tooth_pitch }
import ./vector { Bounds, Vector }

pub fn polygon(corners: [(Int, Int)]) -> List<Vector> {
  corners.map(((x, y)) => Vector { x: F64(x), y: F64(y) })
}

// It runs clockwise from its right end.
pub fn ellipse(half_width: F64, half_height: F64, count: Size = 720) -> List<Vector> {
  List.filled_by(count, index => {
    angle = tau * F64(index) / F64(count)
    Vector { x: half_width * angle.cos(), y: half_height * angle.sin() }
  })
}

// A ring of this shape, at whatever size gives it this many teeth.
pub fn ring_like(shape: [Vector], teeth: Size) -> Ring {
  sized = shape.map(point => point * (F64(teeth) * tooth_pitch / outline.perimeter(shape)))
  Ring.through(outline.divided(sized, teeth * 2)) else panic("the shape makes a ring")
}

pub fn round_ring(teeth: Size) -> Ring { ring_like(ellipse(1.0, 1.0, count: teeth * 2), teeth) }

pub fn pattern_on(ring: Ring, setup: Setup) -> Pattern {
  Pattern.of(Frozen.of(ring), setup) else panic("the wheel fits")
}

// The numbers in an attribute, which may have nothing between them but spaces and these marks.
pub fn numbers(text: Str, marks: [Str] = []) -> List<F64> {
  var spaced: Text = text
  for mark in marks { spaced = spaced.replace(mark, " ") }
  spaced.words().list().map(word => word.to_float() else panic("a number"))
}

// The counts in something that the page says, such as "30 teeth on 156 make 26 petals".
pub fn counts_in(phrase: Str) -> List<Int> {
  phrase.words().list().filter_map(word => word.to_int())
}

// The points that an SVG path passes through, which are the last two numbers of each command.
pub fn points_on(path: Str) -> List<Vector> {
  path.replace("C", "S").split('S').list().map(command => {
    [.., x, y] = numbers(command, marks: ["M", "Z"]) else panic("a point")
    Vector { x, y }
  })
}

// The sparse, medium and dense wheels for a side that takes up to `largest` teeth, worked out from
// common factors alone.
pub fn plain_suggestions(ring: Int, largest: Int) -> List<Int?> {
  wheels = List
    .filled_by(largest - 7, index => index + 8)
    .sorted_by(wheel => (ring % wheel == 0, (5 * wheel - ring).abs()))
  medium = wheels.first_where(wheel => ring.gcd(wheel) is 2..=3)
  far_sparser = wheels.first_where(wheel => {
    medium is some(other) and ring % wheel != 0 and ring.gcd(wheel) >= 2 * ring.gcd(other)
  })

  sparse = if far_sparser is none {
    wheels.first_where(wheel => ring.gcd(wheel) >= 4)
  } else {
    far_sparser
  }

  [sparse, medium, wheels.first_where(wheel => ring.gcd(wheel) == 1)]
}

// A letter C about the middle of the paper, whose outer edge has this radius. It sweeps
// clockwise from an angle, and unless those are given, it's 760 across and open to the right.
pub fn letter_c(
  thickness: F64,
  radius: F64 = 380.0,
  from: F64 = 0.6,
  sweep: F64 = tau - 1.2,
  count: Size = 100,
) -> List<Vector> {
  arc = List.filled_by(count, index => Vector.at_angle(from + sweep * F64(index) / F64(count - 1)))
  arc.map(direction => direction * radius)
    + arc.reversed().map(direction => direction * (radius - thickness))
}

// How near the points come to a box. This shares no code with the page's own measure.
pub fn distance_to_box(points: [Vector], box: Bounds) -> F64 {
  distances = points.map(point => {
    across = point.x - point.x.clamp(box.low.x, box.high.x)
    down = point.y - point.y.clamp(box.low.y, box.high.y)
    (across * across + down * down).sqrt()
  })

  distances.min() else panic("there are points")
}

// Points less than half a pixel apart along a path of M, C and S commands.
pub fn traced(path: Str, corner: Vector, scale: F64) -> List<Vector> {
  flat = numbers(path, marks: ["M", "C", "S"])
  given = flat.chunks(2).map(pair => (Vector { x: pair[0], y: pair[1] } - corner) * scale)
  var points = List<Vector>(), from = given[0], leaving = given[1]
  for at in 2..given.size by 2 {
    (arriving, to) = (given[at], given[at + 1])
    length = from.distance_to(leaving) + leaving.distance_to(arriving) + arriving.distance_to(to)
    count = (3.0 * length).to_int_clamped() + 2
    for index in 0..count {
      share = F64(index) / F64(count)
      middle = leaving.toward(arriving, share)
      early = from.toward(leaving, share).toward(middle, share)
      points.push(early.toward(middle.toward(arriving.toward(to, share), share), share))
    }

    from = to
    leaving = to * 2.0 - arriving
  }

  points
}

pub fn attribute(tag: Str, name: Str) -> Text {
  (tag.cut_text(" {name}=\"").1 else panic("the tag has {name}")).cut('"').0
}

// A plain version of Recently cleared, newest first, in which a sheet is only a number.
pub data PlainList { sheets: List<Int> = [] }

pub fn PlainList.set_aside(edit self, leaving: Int, opened: Int? = none) {
  is_new = not @sheets.has(leaving)
  @sheets.retain(sheet => sheet != leaving)
  @sheets.insert(0, leaving)
  if not is_new { return }
  var newest = @sheets.filter(sheet => sheet != opened)
  newest.truncate(5)
  @sheets.retain(sheet => sheet == opened or newest.has(sheet))
}
