// A toothed ring, and the wheels that it takes.
import math { pi }
import ./fit { Coordinate, Room, Side, Station, Teeth, grains_per_tooth, grains_per_unit }
import ./gearing { RingTeeth, WheelTeeth, largest_wheel, smallest_wheel, steps_per_tooth }
import ./outline
import ./vector { Vector }

pub const radius_per_tooth = F64(grains_per_tooth) / F64(grains_per_unit)

// Every gear has teeth of the same size, so any wheel meshes with any ring.
pub const tooth_pitch = 2.0 * pi * radius_per_tooth

// A step is half of that, or 6,283 grains, give or take 2%.
const shortest_step = 6157
const longest_step = 6409

// Teeth stand out from a gear's rim, so a wheel needs the room of a slightly larger one.
const clearance = 2

// The stations run clockwise, and alternate between a gap and a tooth.
pub type Ring {
  pub readonly teeth: RingTeeth,
  pub readonly stations: List<Station>,
  inside: Room,
  outside: Room,
}
  claim @stations.size == @teeth * steps_per_tooth
  claim every index in 0..@stations.size { is_on_the_rim(@stations, index) }
  claim every teeth: Teeth {
    fit.rolls_freely(@stations, :inside, teeth) == (teeth <= @inside.teeth)
  }
  claim every teeth: Teeth {
    fit.rolls_freely(@stations, :outside, teeth) == (teeth <= @outside.teeth)
  }

// Whether a station is a step from the next, and faces square to the line between its neighbors.
spec fn is_on_the_rim(stations: [Station], index: Int) -> Bool {
  require 0 <= index < stations.size

  station = stations[index]
  before = stations[if index == 0 { stations.size - 1 } else { index - 1 }]
  after = stations[if index == stations.size - 1 { 0 } else { index + 1 }]
  fit.is_within(after.x - station.x, after.y - station.y, 6157, 6409)
    and station.is_square_to(after.x - before.x, after.y - before.y)
}

// Returns none unless the points are a step apart, run clockwise, never double back and make a
// whole number of teeth.
pub fn Ring.through(points: [Vector]) -> Ring? {
  teeth = try RingTeeth.of(points.size / steps_per_tooth)
  if points.size != teeth * steps_per_tooth or outline.area(points) <= 0.0 { return none }
  var places = List<Place>()
  for point in points {
    places.push(Place {
      x: try Coordinate.of(grains(point.x)),
      y: try Coordinate.of(grains(point.y)),
    })
  }

  stations = try stations_at(places)
  Ring {
    teeth,
    inside: fit.room(stations, :inside),
    outside: fit.room(stations, :outside),
    stations,
  }
}

fn grains(units: F64) -> Int { (units * F64(grains_per_unit)).round().to_int_clamped() }

fn in_units(x: Int, y: Int) -> Vector { Vector { x: F64(x), y: F64(y) } / F64(grains_per_unit) }

data Place { x: Coordinate, y: Coordinate }

fn stations_at(places: [Place]) -> List<Station>? {
  claim if result is some(stations) {
    stations.size == places.size
      and every index in 0..stations.size { is_on_the_rim(stations, index) }
  }

  var stations = List<Station>()
  for index, place in places {
    before = places[if index == 0 { places.size - 1 } else { index - 1 }]
    after = places[if index == places.size - 1 { 0 } else { index + 1 }]
    if before == after or not are_a_step_apart(place, after) { return none }
    stations.push(Station(place.x, place.y, after.x - before.x, after.y - before.y))
  }

  stations
}

fn are_a_step_apart(one: Place, other: Place) -> Bool {
  (x, y) = (other.x - one.x, other.y - one.y)
  shortest_step * shortest_step <= x * x + y * y <= longest_step * longest_step
}

pub fn Ring.room(self, side: Side) -> Room {
  match side {
    :inside => @inside
    :outside => @outside
  }
}

// The wheels that are offered for a side, from the smallest up.
pub fn Ring.wheels(self, side: Side) -> List<WheelTeeth> {
  claim every wheel in result { fit.rolls_freely(@stations, side, wheel) }
  claim every wheel: WheelTeeth { result.has(wheel) == @takes(side, wheel) }

  var wheels = List<WheelTeeth>()
  for wheel in smallest_wheel..=largest_wheel {
    if @takes(side, wheel) { wheels.push(wheel) }
  }

  wheels
}

pub fn Ring.takes(self, side: Side, wheel: WheelTeeth) -> Bool {
  claim result == fit.rolls_freely(@stations, side, wheel + clearance)
  claim if result { fit.rolls_freely(@stations, side, wheel) }

  wheel + clearance <= @room(side).teeth
}

// These count stations round and round, so they take any number of steps.
fn Ring.station(self, index: Int) -> Station { @stations[index.floor_mod(@stations.size)] }

pub fn Ring.point(self, index: Int) -> Vector {
  station = @station(index)
  in_units(station.x, station.y)
}

pub fn Ring.hub(self, index: Int, side: Side, wheel: Teeth) -> Vector {
  (x, y) = @station(index).hub(side, wheel)
  in_units(x, y)
}

// The direction from the rim toward one side, with a length of 1.
pub fn Ring.facing(self, index: Int, side: Side) -> Vector {
  (@hub(index, side, 1) - @point(index)) / radius_per_tooth
}

pub fn Ring.points(self) -> List<Vector> { List.filled_by(@stations.size, index => @point(index)) }
