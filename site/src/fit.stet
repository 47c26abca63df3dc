// How large a wheel can roll along a ring without cutting into it anywhere. A tight bend and a
// narrow neck are the same thing here: some other part of the ring falls within the wheel.
//
// Lengths are whole numbers of grains, so that the answer is exact and can be proved.
import ./reach

pub const grains_per_unit = 1000

// A wheel's radius grows by this much for each tooth that it has.
pub const grains_per_tooth = 2000

// Nothing is measured beyond a wheel of this many teeth.
pub const most_room = 100

pub type Side = inside | outside
pub type Coordinate = Int where -1_000_000 <= it <= 1_000_000
pub type Offset = Int where -2_000_000 <= it <= 2_000_000
pub type Reach = Int where -grains_per_tooth <= it <= grains_per_tooth
pub type Teeth = Int where 0 <= it <= most_room

// A place on the ring where the wheel rests between steps. From there, the inward vector leads to
// the hub of an inside wheel that has one tooth.
pub type Station {
  pub readonly x: Coordinate,
  pub readonly y: Coordinate,
  pub readonly inward_x: Reach,
  pub readonly inward_y: Reach,
}
  // The vector is as long as that wheel's radius. With a shorter one, too large a wheel would fit.
  claim is_within(@inward_x, @inward_y, grains_per_tooth - 1, grains_per_tooth + 1)

// Whether a vector's length is in this range.
pub spec fn is_within(x: Int, y: Int, shortest: Int, longest: Int) -> Bool {
  shortest * shortest <= x * x + y * y <= longest * longest
}

// Whether the inward vector is square to a rim that runs along (x, y), to the nearest grain, and
// points to its right. That's the inside of a ring that runs clockwise.
pub spec fn Station.is_square_to(self, x: Int, y: Int) -> Bool {
  (x * @inward_x + y * @inward_y).abs() <= x.abs() + y.abs() and x * @inward_y - y * @inward_x > 0
}

// The station at (x, y), where the rim runs along the given vector.
pub fn Station.new(x: Coordinate, y: Coordinate, along_x: Offset, along_y: Offset) -> Station {
  proved require along_x != 0 or along_y != 0
  claim result.x == x and result.y == y and result.is_square_to(along_x, along_y)

  (ahead_x, ahead_y) = reach.along(along_x, along_y)
  Station { x, y, inward_x: -ahead_y, inward_y: ahead_x }
}

pub table Side.sign(self) -> Int {
  :inside  => 1
  :outside => -1
}

// The middle of a wheel that touches the ring at this station.
pub fn Station.hub(self, side: Side, teeth: Teeth) -> (Int, Int) {
  (@x + side.sign() * teeth * @inward_x, @y + side.sign() * teeth * @inward_y)
}

// An inside wheel lies the way that the inward vector points, and an outside wheel the other way.
pub proof fn is_on_its_own_side(station: Station, side: Side, teeth: Teeth) {
  spec hub = station.hub(side, teeth)
  spec inward = (hub.0 - station.x) * station.inward_x + (hub.1 - station.y) * station.inward_y
  claim if teeth > 0 {
    if side == :inside { inward > 0 } else { inward < 0 }
  }
}

pub spec fn squared_distance(from: (Int, Int), to: Station) -> Int {
  (to.x - from.0) * (to.x - from.0) + (to.y - from.1) * (to.y - from.1)
}

// Whether `other` is nearer to the wheel's hub than the station that the wheel rests on.
spec fn cuts_into(rest: Station, other: Station, side: Side, teeth: Teeth) -> Bool {
  hub = rest.hub(side, teeth)
  squared_distance(hub, other) < squared_distance(hub, rest)
}

pub spec fn rolls_freely(stations: [Station], side: Side, teeth: Teeth) -> Bool {
  every rest in stations {
    every other in stations { not cuts_into(rest, other, side, teeth) }
  }
}

// A wheel that rolls freely is as large as its teeth say, to a grain for each tooth.
pub proof fn clears_by_its_radius(
  stations: [Station],
  side: Side,
  teeth: Teeth,
  rest: Station,
  other: Station,
) {
  require rolls_freely(stations, side, teeth), stations.has(rest), stations.has(other)
  claim squared_distance(rest.hub(side, teeth), rest) <= teeth * 2001 * teeth * 2001
  claim squared_distance(rest.hub(side, teeth), other) >= teeth * 1999 * teeth * 1999

  prove squared_distance(rest.hub(side, teeth), rest)
    == teeth * teeth * (rest.inward_x * rest.inward_x + rest.inward_y * rest.inward_y)
}

// Twice how far `other` lies toward the hub, times the grains in a tooth.
fn depth(rest: Station, other: Station, side: Side) -> Int {
  2 * side.sign() * ((other.x - rest.x) * rest.inward_x + (other.y - rest.y) * rest.inward_y)
}

fn squared_span(rest: Station, other: Station) -> Int {
  claim result >= 0

  (other.x - rest.x) * (other.x - rest.x) + (other.y - rest.y) * (other.y - rest.y)
}

// When the two distances are multiplied out, the square of the wheel's radius cancels.
proof fn cuts_when_deep(rest: Station, other: Station, side: Side, teeth: Teeth) {
  claim cuts_into(rest, other, side, teeth)
    == (teeth * depth(rest, other, side) > squared_span(rest, other))
}

// The most teeth that a wheel at `rest` can have before it cuts into `other`.
fn room_between(rest: Station, other: Station, side: Side) -> Teeth {
  claim every teeth: Teeth { cuts_into(rest, other, side, teeth) == (teeth > result) } by {
    // This says why one division can settle a question about two distances.
    cuts_when_deep(rest, other, side, teeth)
  }

  most_times_within(depth(rest, other, side), squared_span(rest, other))
}

fn most_times_within(part: Int, whole: Int) -> Teeth {
  require whole >= 0
  claim every times: Teeth { (times * part > whole) == (times > result) }

  if part * most_room <= whole { most_room } else { whole / part }
}

fn room_at(rest: Station, stations: [Station], side: Side) -> Teeth {
  claim every other in stations { result <= room_between(rest, other, side) }
  claim result == most_room or any other in stations { result == room_between(rest, other, side) }

  var least: Teeth = most_room
  for other in stations { least = min(least, room_between(rest, other, side)) }
  least
}

// The most teeth that a wheel can have on one side, and the station where it's the tightest fit.
pub data Room { teeth: Teeth, tightest: Size }

pub fn room(stations: [Station], side: Side) -> Room {
  claim every teeth: Teeth {
    rolls_freely(stations, side, teeth) == (teeth <= result.teeth)
  }

  var least = Room { teeth: most_room, tightest: 0 }
  for index, rest in stations {
    teeth = room_at(rest, stations, side)
    if teeth < least.teeth { least = Room { teeth, tightest: index } }
  }

  least
}
