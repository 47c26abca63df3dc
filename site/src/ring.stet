// A toothed ring, and the wheels that it takes.
import math { pi }
import ./fit { Coordinate, Offset, Room, Side, Station, Teeth, grains_per_tooth, grains_per_unit }
import ./gearing { RingTeeth, WheelTeeth, largest_wheel, smallest_wheel, steps_per_tooth }
import ./outline
import ./vector { Vector }

pub const radius_per_tooth = F64(grains_per_tooth) / F64(grains_per_unit)

// Every gear has teeth of the same size, so any wheel meshes with any ring.
pub const tooth_pitch = 2.0 * pi * radius_per_tooth

// A step is half of that, or 6,283 grains, give or take 2%.
const shortest_step = 6157
const longest_step = 6409

// Many wheels share a factor with a multiple of 12, so such a ring can draw sparse lace as well as
// dense. A ring with a prime number of teeth could only draw dense.
pub const teeth_multiple = 12

// Teeth stand out from a gear's rim, so a wheel needs the room of a slightly larger one.
const clearance = 2

// The stations run clockwise, and alternate between a gap and a tooth.
pub type Ring {
  pub readonly teeth: RingTeeth,
  pub readonly stations: List<Station>,
  inside: Room,
  outside: Room,
}
  claim 48 <= @teeth <= 360 and @teeth % 12 == 0
  claim @stations.size == @teeth * steps_per_tooth
  claim every index in 0..@stations.size { is_on_the_rim(@stations, index) }
  claim not outline.crosses_itself(rim(@stations))
  claim every teeth: Teeth {
    fit.rolls_freely(@stations, :inside, teeth) == (teeth <= @inside.teeth)
  }
  claim every teeth: Teeth {
    fit.rolls_freely(@stations, :outside, teeth) == (teeth <= @outside.teeth)
  }

// Whether a station is a step from the next, isn't the tip of a needle, and faces square to the
// line between its neighbors.
spec fn is_on_the_rim(stations: [Station], index: Int) -> Bool {
  require 0 <= index < stations.size

  station = stations[index]
  before = stations[if index == 0 { stations.size - 1 } else { index - 1 }]
  after = stations[if index == stations.size - 1 { 0 } else { index + 1 }]
  fit.is_within(after.x - station.x, after.y - station.y, 6157, 6409)
    and not fit.is_within(after.x - before.x, after.y - before.y, 0, 999)
    and station.is_square_to(after.x - before.x, after.y - before.y)
}

// Returns none unless the points are a step apart, run clockwise, never double back or cross, and
// make a multiple of 12 teeth.
pub fn Ring.through(points: [Vector]) -> Ring? {
  teeth = try RingTeeth.of(points.size / steps_per_tooth)
  if points.size % (teeth_multiple * steps_per_tooth) != 0 { return none }
  if outline.area(points) <= 0.0 { return none }
  var places = List<Place>()
  for point in points {
    places.push(Place {
      x: try Coordinate.of(grains(point.x)),
      y: try Coordinate.of(grains(point.y)),
    })
  }

  stations = try stations_at(places)
  if outline.crosses_itself(rim(stations)) { return none }
  Ring {
    teeth,
    inside: fit.room(stations, :inside),
    outside: fit.room(stations, :outside),
    stations,
  }
}

fn grains(units: F64) -> Int { (units * F64(grains_per_unit)).round().to_int_clamped() }

fn in_units(x: Int, y: Int) -> Vector { Vector { x: F64(x), y: F64(y) } / F64(grains_per_unit) }

fn rim(stations: [Station]) -> List<Vector> {
  stations.map(station => in_units(station.x, station.y))
}

data Place { x: Coordinate, y: Coordinate }

fn stations_at(places: [Place]) -> List<Station>? {
  claim if result is some(stations) {
    stations.size == places.size
      and every index in 0..stations.size { is_on_the_rim(stations, index) }
  }

  var stations = List<Station>()
  for index, place in places {
    before = places[if index == 0 { places.size - 1 } else { index - 1 }]
    after = places[if index == places.size - 1 { 0 } else { index + 1 }]
    if doubles_back(before, after) or not are_a_step_apart(place, after) { return none }
    stations.push(Station(place.x, place.y, after.x - before.x, after.y - before.y))
  }

  stations
}

fn squared_span(one: Place, other: Place) -> Int {
  (other.x - one.x) * (other.x - one.x) + (other.y - one.y) * (other.y - one.y)
}

fn are_a_step_apart(one: Place, other: Place) -> Bool {
  shortest_step * shortest_step <= squared_span(one, other) <= longest_step * longest_step
}

// The two sides of a needle are so close that a wheel could seem to fit between their stations.
fn doubles_back(before: Place, after: Place) -> Bool {
  squared_span(before, after) < grains_per_unit * grains_per_unit
}

pub fn Ring.room(self, side: Side) -> Room {
  match side {
    :inside => @inside
    :outside => @outside
  }
}

// The wheels that are offered for a side, from the smallest up.
pub fn Ring.wheels(self, side: Side) -> List<WheelTeeth> {
  claim every wheel: WheelTeeth { result.has(wheel) == @takes(side, wheel) }

  // There are no gaps, so a slider from the smallest to the last offers just these.
  claim every index, wheel in result { wheel == smallest_wheel + index }

  var wheels = List<WheelTeeth>()
  for wheel in smallest_wheel..=largest_wheel {
    invariant if wheel + clearance <= @room(side).teeth { wheels.size == wheel - smallest_wheel }

    if @takes(side, wheel) { wheels.push(wheel) }
  }

  wheels
}

pub fn Ring.takes(self, side: Side, wheel: WheelTeeth) -> Bool {
  claim result == fit.rolls_freely(@stations, side, wheel + 2)
  claim if result { fit.rolls_freely(@stations, side, wheel) }

  wheel + clearance <= @room(side).teeth
}

// These count stations round and round, so they take any number of steps.
fn Ring.station(self, index: Int) -> Station { @stations[index.floor_mod(@stations.size)] }

pub fn Ring.point(self, index: Int) -> Vector {
  station = @station(index)
  in_units(station.x, station.y)
}

pub fn Ring.hub(self, index: Int, side: Side, wheel: Teeth) -> Vector {
  (x, y) = @station(index).hub(side, wheel)
  in_units(x, y)
}

// The direction from the rim toward one side, with a length of 1.
pub fn Ring.facing(self, index: Int, side: Side) -> Vector {
  (@hub(index, side, 1) - @point(index)) / radius_per_tooth
}

pub fn Ring.points(self) -> List<Vector> { rim(@stations) }

// This is what fitting means on the paper, where a wheel's radius is 2 for each tooth. The wheel
// touches the point that it rests on, and no point of the ring is within it.
pub proof fn touches_without_cutting(
  ring: Ring,
  side: Side,
  wheel: WheelTeeth,
  rest: Int,
  other: Int,
) {
  require fit.rolls_freely(ring.stations, side, wheel)
  claim ring.hub(rest, side, wheel).distance_to(ring.point(rest)) <= 2.0 * F64(wheel) + 0.1
  claim ring.hub(rest, side, wheel).distance_to(ring.point(other)) >= 2.0 * F64(wheel) - 0.1

  fit.clears_by_its_radius(ring.stations, side, wheel, ring.station(rest), ring.station(other))
  (x, y) = ring.station(rest).hub(side, wheel)
  converts_distance(x, y, ring.station(rest).x, ring.station(rest).y, wheel)
  converts_distance(x, y, ring.station(other).x, ring.station(other).y, wheel)
}

// This carries a bound on a squared distance in grains over to the floats that are drawn.
proof fn converts_distance(
  hub_x: Offset,
  hub_y: Offset,
  x: Coordinate,
  y: Coordinate,
  wheel: WheelTeeth,
) {
  spec squared = (x - hub_x) * (x - hub_x) + (y - hub_y) * (y - hub_y)
  spec distance = in_units(hub_x, hub_y).distance_to(in_units(x, y))
  claim if squared >= wheel * 1999 * wheel * 1999 { distance >= 2.0 * F64(wheel) - 0.1 }
  claim if squared <= wheel * 2001 * wheel * 2001 { distance <= 2.0 * F64(wheel) + 0.1 }

  takes_the_root(distance, squared, wheel)
}

proof fn takes_the_root(distance: F64, squared: Int, wheel: WheelTeeth) {
  require 0 <= squared <= 1 << 46, 0.0 <= distance <= 5000.0
  require (distance * distance * 1e6 - F64(squared)).abs() <= 10.0
  claim if squared >= wheel * 1999 * wheel * 1999 { distance >= 2.0 * F64(wheel) - 0.1 }
  claim if squared <= wheel * 2001 * wheel * 2001 { distance <= 2.0 * F64(wheel) + 0.1 }
}
