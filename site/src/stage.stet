// The paper, with the ink and the gears on it.
import ./bench
import ./gears { RingGear, TightestSpot, WheelGear }
import ./lace { Inked, Laps }
import ./studio

pub view Stage() {
  live paper = studio.sheet.paper

  <div class="stage {@paper.name}" style.background-color={@paper.color}>
    <svg viewBox="-500 -500 1000 1000" role="img" aria-label="A ring of {studio.ring.teeth} teeth">
      <RingGear ring={studio.ring} side={bench.side}/>
      <TightestSpot ring={studio.ring} side={bench.side}/>
      if bench.pattern is some(pattern) {
        <Inked class="preview" pen={bench.pen} paper={@paper}><Laps pattern={pattern}/></Inked>
        <WheelGear pattern={pattern} steps={0} color={bench.pen.ink.on(@paper)}/>
      }
    </svg>
  </div>
}
