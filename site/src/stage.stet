// The paper, with the ink and the gears on it. It's a stack of pictures, so that what moves can be
// repainted without the lace beneath it.
import ./bench
import ./gears { RingGear, TightestSpot, WheelGear }
import ./hand
import ./lace { Inked, Laps }
import ./paths
import ./studio
import ./vector { Bounds, Vector }

live paper = studio.sheet.paper

// The view draws back, a notch at a time, whenever something would run off its edge.
live reach =
  max(Bounds.of(studio.ring.points()).reach(), bench.pattern?.wheel_bounds().reach() else 0.0)

live half_width = max(500.0, ((@reach + 20.0) / 50.0).ceil() * 50.0)
live view_box = "{-@half_width} {-@half_width} {2.0 * @half_width} {2.0 * @half_width}"

// A drag goes on past the paper's edge, but what it draws stays on the paper.
fn on_paper(event: PointerEvent) -> Vector {
  x = (2.0 * event.x / event.width - 1.0).clamp(-1.0, 1.0)
  y = (2.0 * event.y / event.height - 1.0).clamp(-1.0, 1.0)
  Vector { x, y } * @half_width
}

pub view Stage() {
  <div
    id="stage"
    class="stage {@paper.name}"
    class.drawing={hand.is_drawing}
    style.background-color={@paper.color}
    role="img"
    aria-label="Paper with a ring of {studio.ring.teeth} teeth. Drag on it to draw a new loop."
    on.pointerdown={if event.button == 0 { hand.press(event.id, on_paper(event)) }}
    on.pointermove={hand.move(event.id, on_paper(event))}
    on.pointerup={hand.lift(event.id)}
    on.pointercancel={hand.interrupt(event.id)}
  >
    <svg class="ink" viewBox={@view_box}>
      if bench.pattern is some(pattern) {
        <Inked class="preview" pen={bench.pen} paper={@paper}><Laps pattern={pattern}/></Inked>
      }
    </svg>
    <svg class="gears" viewBox={@view_box}>
      <RingGear shape={studio.sheet.shape} side={bench.side}/>
      <TightestSpot ring={studio.ring} side={bench.side}/>
      if bench.pattern is some(pattern) {
        <WheelGear pattern={pattern} steps={0} color={bench.pen.ink.on(@paper)}/>
      }
    </svg>
    if hand.is_drawing { <Stroke points={hand.stroke}/> }
  </div>
}

// The dotted line shows how the loop will be closed if it's let go here.
view Stroke(points: [Vector]) {
  first = points.first() else return
  last = points.last() else return

  <svg class="stroke" viewBox={@view_box}>
    <path d={paths.polyline(points)}/>
    <path class="gap" d={paths.polyline([last, first])}/>
    <circle cx={first.x} cy={first.y} r="11"/>
  </svg>
}
