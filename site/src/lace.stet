// The drawing of a pattern in ink.
import ./block { face }
import ./lettering { Lettering }
import ./paths
import ./pattern { Pattern }
import ./pens { Paper, Pen, ink_opacity }
import ./picture { Print }

// Whatever paths are put in here are drawn with this pen.
pub view Inked(pen: Pen, paper: Paper, children: view(), ...g) {
  <g
    fill="none"
    stroke={pen.ink.on(paper)}
    stroke-width={pen.nib.width}
    stroke-opacity={ink_opacity}
    ...
  >
    children()
  </g>
}

// It draws every lap, or else only the first `count`.
pub view Laps(pattern: Pattern, count: Int? = none) {
  live laps = paths.laps(pattern)

  for index, path in @laps[..count else @laps.size] key index { <path d={path}/> }
}

pub view SetWords(lettering: Lettering, color: Literal) {
  <g
    class="words"
    transform={lettering.transform()}
    fill={color}
    font-family={face}
    font-size={lettering.size}
    text-anchor="middle"
  >
    for index, line in lettering.block.lines key index {
      <text
        y={lettering.in_points(line.baseline)}
        textLength={lettering.in_points(line.width)}
        lengthAdjust="spacingAndGlyphs"
      >
        {line.text}
      </text>
    }
  </g>
}

pub view Picture(print: Print) {
  sheet = print.sheet

  <svg
    class="picture"
    viewBox={print.view_box()}
    stroke-linejoin={if print.has_round_corners() { "round" }}
    style.background-color={sheet.paper.color}
    role="img"
    aria-label="Lace in {sheet.visible().size.with_noun("pass", "passes")}"
  >
    for pass in sheet.visible() {
      <Inked pen={pass.pen} paper={sheet.paper}><Laps pattern={pass.pattern}/></Inked>
    }
    if print.lettering is some(lettering) {
      <SetWords lettering={lettering} color={sheet.words_color()}/>
    }
  </svg>
}
