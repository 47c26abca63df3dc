// The paper, with the ink and the gears on it. It's a stack of pictures, so that what moves can be
// repainted without the lace beneath it.
import ./bench
import ./gears { RingGear, TightestSpot, WheelGear }
import ./hand
import ./journey { dry_laps }
import ./lace { Inked, Laps, SetWords }
import ./layout
import ./paths
import ./placement { Placement }
import ./rolling
import ./studio
import ./vector { Bounds, Vector }
import ./viewport { Spot, place_shown_at }

live paper = studio.sheet.paper

live pen_in_wheel = if rolling.is_rolling {
  rolling.journey?.pass.pen else bench.pen
} else {
  bench.pen
}

live half_width = viewport.shown_half_width
live view_box = "{-@half_width} {-@half_width} {2.0 * @half_width} {2.0 * @half_width}"

// A drag goes on past the paper's edge, but what it draws stays on the paper.
fn spot_of(event: PointerEvent) -> Spot {
  Spot {
    across: (2.0 * event.x / event.width - 1.0).clamp(-1.0, 1.0),
    down: (2.0 * event.y / event.height - 1.0).clamp(-1.0, 1.0),
  }
}

pub view Stage() {
  <div
    id="stage"
    class="stage {@paper.name}"
    class.drawing={hand.is_drawing}
    class.on-page={layout.placement is not none}
    class.paused={hand.can_turn_wheel}
    style.background-color={@paper.color}
    role="group"
    aria-label="Paper with a ring of {studio.ring.teeth} teeth. Drag on it to draw a new loop."
    on.pointerdown={if event.button == 0 { hand.press(event.id, spot_of(event)) }}
    on.pointermove={hand.move(event.id, spot_of(event))}
    on.pointerup={hand.lift(event.id)}
    on.pointercancel={hand.interrupt(event.id)}
  >
    if layout.placement is some(placement) { <Guides placement={placement}/> }
    <svg class="ink" viewBox={@view_box}><Ink/></svg>
    if layout.lettering is some(lettering) {
      <svg class="lettering" viewBox={@view_box}>
        <SetWords lettering={lettering} color={studio.sheet.words_color()}/>
      </svg>
    }
    <svg class="gears" viewBox={@view_box}>
      <RingGear cut_loop={studio.sheet.loop} side={bench.side} is_lifted={bench.are_gears_lifted}/>
    </svg>
    <svg class="wet" viewBox={@view_box}><WetInk/></svg>
    <svg class="gears" viewBox={@view_box}>
      if not bench.are_gears_lifted { <TightestSpot ring={studio.ring} side={bench.side}/> }
      if not bench.are_gears_lifted and bench.on_show is some(wheel) {
        <WheelGear
          pattern={wheel.pattern}
          steps={wheel.run.steps}
          color={@pen_in_wheel.ink.on(@paper)}
        />
      }
    </svg>
    if hand.is_drawing {
      <Stroke points={hand.trail.map(spot => place_shown_at(spot))}/>
    } else if hand.can_turn_wheel {
      <p class="tip">"Drag the wheel clockwise to turn it by hand"</p>
    } else if studio.is_example {
      <p class="tip">"Drag anywhere here to draw a loop of your own"</p>
    }
  </div>
}

view Guides(placement: Placement) {
  <svg class="guides" viewBox={@view_box}>
    <Outline class="page-edge" bounds={placement.edge()}/>
    <Outline class="page-margin" bounds={placement.within_margins()}/>
  </svg>
}

view Outline(bounds: Bounds, ...rect) {
  <rect x={bounds.low.x} y={bounds.low.y} width={bounds.size().x} height={bounds.size().y} .../>
}

// Every finished lap, and a faint preview of the next pass.
view Ink() {
  for pass in studio.sheet.visible() {
    <Inked class="pass" pen={pass.pen} paper={@paper}>
      <Laps pattern={pass.pattern} count={dry_laps(pass, rolling.journey)}/>
    </Inked>
  }
  if not bench.are_gears_lifted
      and bench.pattern is some(pattern)
      and not studio.sheet.shows(pattern) {
    <Inked class="preview" pen={bench.pen} paper={@paper}><Laps pattern={pattern}/></Inked>
  }
}

// The lap that the pen is on.
view WetInk() {
  if rolling.is_rolling and rolling.journey is some(journey) {
    <Inked pen={journey.pass.pen} paper={@paper}>
      <path d={journey.wet_ink()}/>
    </Inked>
  }
}

// The dotted line shows how the loop will be closed if it's let go here.
view Stroke(points: [Vector]) {
  first = points.first() else return
  last = points.last() else return

  <svg class="stroke" viewBox={@view_box}>
    <path d={paths.polyline(points)}/>
    <path class="gap" d={paths.polyline([last, first])}/>
    <circle cx={first.x} cy={first.y} r="11"/>
  </svg>
}
