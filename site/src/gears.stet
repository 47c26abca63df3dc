// The drawings of the ring and the wheel, which are of clear plastic.
import math { tau }
import ./fit { Side }
import ./gearing { largest_wheel, steps_per_tooth }
import ./motion
import ./paths
import ./pattern { Pattern }
import ./ring { Ring, radius_per_tooth }
import ./sheet { Loop }
import ./vector { Vector }

const tooth_height = 2.7
const band_width = 17.0
const pen_radius = 5.5
const growing_ms = 800.0

// A wheel starts with a tooth in one of the ring's gaps.
fn wheel_relief(step: Int) -> F64 {
  if step % 2 == 0 { tooth_height } else { -tooth_height }
}

// The teeth face the wheel, and the band that carries them lies on the other side of the rim. As
// `grown` goes from 0 to 1, they sprout one after another.
fn ring_path(ring: Ring, side: Side, grown: F64) -> Text {
  count = ring.stations.size
  teeth = List.filled_by(count, step => {
    sprouted = (5.0 * grown - 4.0 * F64(step) / F64(count)).clamp(0.0, 1.0)
    ring.point(step) - ring.facing(step, side) * wheel_relief(step) * sprouted
  })

  width = band_width * min(1.0, 0.3 + 3.0 * grown)
  back = List.filled_by(count, step => ring.point(step) - ring.facing(step, side) * width)
  paths.closed_curve(teeth) + paths.closed_curve(back.reversed())
}

fn wheel_path(teeth: Size, radius: F64) -> Text {
  count = teeth * steps_per_tooth
  paths.closed_curve(List.filled_by(count, step => {
    Vector.at_angle(tau * F64(step) / F64(count)) * (radius + wheel_relief(step))
  }))
}

// The holes that have no pen in them wind toward the hub, as they do on the toy.
fn spare_holes(teeth: Size, radius: F64) -> List<Vector> {
  count = teeth / 4
  List.filled_by(count, index => {
    share = F64(index + 1) / F64(count + 1)
    Vector.at_angle(tau * share) * (radius - 8.0) * (1.0 - 0.6 * share)
  })
}

// It's told when it's lifted, and not just left out, so that it comes back with its teeth grown.
pub view RingGear(cut_loop: Loop, side: Side, is_lifted: Bool) {
  var grown = 1.0

  task grow_teeth {
    restart on cut_loop.sketch

    if motion.is_unwanted() { return }
    @grown = 0.0
    start = await Window.next_frame()
    while @grown < 1.0 {
      now = await Window.next_frame()
      @grown = min(1.0, (now - start) / growing_ms)
    }
  }

  if not is_lifted {
    <path class="ring" d={ring_path(cut_loop.ring.value, side, @grown)}/>
  }
}

// The largest circle that could roll on this side, at the place where it only just gets through.
pub view TightestSpot(ring: Frozen<Ring>, side: Side) {
  live room = ring.room(side)
  live hub = ring.hub(@room.tightest, side, @room.teeth)

  if not ring.takes(side, largest_wheel) {
    radius = F64(@room.teeth) * radius_per_tooth
    <circle class="backing" cx={@hub.x} cy={@hub.y} r={radius}/>
    <circle class="tightest" cx={@hub.x} cy={@hub.y} r={radius}/>
  }
}

pub view WheelGear(pattern: Pattern, steps: Size, color: Literal) {
  live pose = pattern.pose(steps)

  <g
    class="wheel"
    transform="translate({@pose.hub.x.round_to(2)} {@pose.hub.y.round_to(2)}) rotate({@pose.angle.to_degrees().round_to(2)})"
  >
    <WheelBody teeth={pattern.setup.wheel} radius={pattern.wheel_radius()}/>
    if pattern.hole_radius() + pen_radius > pattern.wheel_radius() {
      <path class="arm" d="M0 -4L{pattern.hole_radius()} -8a8 8 0 0 1 0 16L0 4a4 4 0 0 1 0 -8Z"/>
    }
    <circle class="pen" cx={pattern.hole_radius()} r={pen_radius} fill={color}/>
  </g>
}

view WheelBody(teeth: Size, radius: F64) {
  <path class="wheel-body" d={wheel_path(teeth, radius)}/>
  for index, hole in spare_holes(teeth, radius) key index {
    <circle class="hole" cx={hole.x} cy={hole.y} r="2.6"/>
  }
}
