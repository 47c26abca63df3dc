// A sheet of paper, with the ring that's lying on it.
import ./card { Card }
import ./cutter { Smoothing }
import ./pattern { Pattern }
import ./pens { Ink, Paper, Pen }
import ./ring { Ring }
import ./vector { Bounds, Vector }

// The sketch is kept beside its ring, so that the ring can be cut again with other smoothing.
pub data Loop {
  sketch: Frozen<List<Vector>>,
  smoothing: Smoothing,
  ring: Frozen<Ring>,
  // The setting before it was lowered to keep this loop's shape, if it was.
  lowered_from: Smoothing? = none,
}

// The setting that the next loop starts from.
pub fn Loop.next_smoothing(self) -> Smoothing { @lowered_from else @smoothing }

pub fn Loop.cut(sketch: [Vector], smoothing: Smoothing) -> Loop {
  claim if succeeds {
    result.smoothing == smoothing and result.next_smoothing() == smoothing
  }

  points: List<Vector> = sketch
  Loop { sketch: Frozen.of(points), smoothing, ring: Frozen.of(cutter.cut(sketch, smoothing)) }
}

// Lowers the smoothing as far as it takes to keep the sketch's shape. Returns none if nothing does.
pub fn Loop.faithful(sketch: [Vector], present: Smoothing) -> Loop? {
  claim if result is some(cut_loop) { cut_loop.next_smoothing() == present }

  (smoothing, ring) = try cutter.cut_faithfully(sketch, present)
  points: List<Vector> = sketch
  Loop {
    sketch: Frozen.of(points),
    smoothing,
    ring: Frozen.of(ring),
    lowered_from: if smoothing == present { none } else { present },
  }
}

// A pass has a ring of its own, so its ink stays when another ring is laid on the paper.
pub data Pass { key id: Int, pattern: Pattern, pen: Pen, is_hidden: Bool = false }

// Whether it shows, but round some other ring than this.
fn Pass.strays_from(self, ring: Frozen<Ring>) -> Bool { not @is_hidden and @pattern.ring != ring }

// More than this are slow to draw, and hide each other.
pub const most_passes = 16

// The passes are in the order that they're drawn, so the last is on top.
pub type Sheet {
  pub loop: Loop,
  pub paper: Paper,
  pub readonly card: Card,
  pub readonly passes: List<Pass>,
}
  claim @passes.size <= 16

  // A pass is found by its id, so nothing that's done to one reaches another.
  claim every later, pass in @passes {
    every earlier in 0..later { @passes[earlier].id != pass.id }
  }

pub fn Sheet.new(cut_loop: Loop, paper: Paper = :midnight, card: Card = Card {}) -> Sheet {
  claim identical(result.loop, cut_loop) and result.paper == paper and result.passes.is_empty()
  claim result.card == card

  Sheet { loop: cut_loop, paper, card, passes: [] }
}

pub fn Sheet.is_full(self) -> Bool {
  claim result == (@passes.size == 16)

  @passes.size >= most_passes
}

// Lays a pass on top, unless the sheet is full.
pub fn Sheet.add(edit self, pattern: Pattern, pen: Pen, is_hidden: Bool = false) {
  claim identical(self, Sheet { ..old self, passes: @passes })
  claim if old @is_full() {
    @passes == old @passes
  } else {
    @passes.last() is some(top)
      and @passes == old @passes + [Pass { id: top.id, pattern, pen, is_hidden }]
  }

  id = (@passes.map(pass => pass.id).max() else 0) + 1
  if not @is_full() { @passes.push(Pass { id, pattern, pen, is_hidden }) }
}

pub fn Sheet.clear(edit self) {
  claim @passes.is_empty() and @card == old @card

  @passes.clear()
}

pub fn Sheet.set_card(edit self, card: Card) {
  claim @card == card
  claim identical(@loop, old @loop) and identical(@passes, old @passes)

  @card = card
}

pub fn Sheet.delete(edit self, id: Int) {
  claim @passes == old @passes.filter(pass => pass.id != id)

  @passes.retain(pass => pass.id != id)
}

pub fn Sheet.recolor(edit self, id: Int, ink: Ink) {
  claim @passes == old @passes.map(pass => if pass.id == id {
    Pass { ..pass, pen: Pen { ..pass.pen, ink } }
  } else {
    pass
  })

  @passes[@place_of(id) else return].pen.ink = ink
}

pub fn Sheet.set_hidden(edit self, id: Int, is_hidden: Bool) {
  claim @passes
    == old @passes.map(pass => if pass.id == id { Pass { ..pass, is_hidden } } else { pass })

  @passes[@place_of(id) else return].is_hidden = is_hidden
}

// Moves a pass to lie just over another, or else to the bottom.
pub fn Sheet.restack(edit self, id: Int, over: Int?) {
  claim is_permutation(@passes, old @passes)

  pass = @passes.remove(@place_of(id) else return)
  below = @passes.find_where(other => other.id == over) else -1
  @passes.insert(below + 1, pass)
}

// The visible passes that aren't on the ring that's lying on the paper.
pub fn Sheet.strays(self) -> List<Pass> {
  claim result == @passes.filter(pass => not pass.is_hidden and pass.pattern.ring != @loop.ring)

  @passes.filter(pass => pass.strays_from(@loop.ring))
}

// Draws the strays again round that ring. One whose wheel doesn't fit it stays as it is.
pub fn Sheet.move_lace(edit self) {
  // No pass is lost or put out of order, and nothing changes but the lines that they draw.
  claim identical(self, Sheet { ..old self, passes: @passes }) and @passes.size == old @passes.size
  claim every index, was in old @passes {
    @passes[index] == Pass { ..was, pattern: @passes[index].pattern }
  }

  claim every index, was in old @passes {
    if was.is_hidden or was.pattern.ring == @loop.ring or not fits(was, @loop.ring) {
      identical(@passes[index], was)
    } else {
      @passes[index].pattern == was.pattern.moved_to(@loop.ring)
    }
  }

  ring = @loop.ring
  for edit pass in @passes {
    if pass.strays_from(ring) and pass.pattern.moved_to(ring) is some(moved) {
      pass.pattern = moved
    }
  }
}

spec fn fits(pass: Pass, ring: Frozen<Ring>) -> Bool {
  ring.takes(pass.pattern.setup.side, pass.pattern.setup.wheel)
}

// The ids of the visible passes that have a visible one above them drawing the same line.
pub fn Sheet.covered(self) -> List<Int> {
  visible = @visible()
  var ids = List<Int>()
  for index, pass in visible {
    if visible[index + 1..].any(above => above.pattern.draws_same_line_as(pass.pattern)) {
      ids.push(pass.id)
    }
  }

  ids
}

fn Sheet.place_of(self, id: Int) -> Size? { @passes.find_where(pass => pass.id == id) }

pub fn Sheet.ends_with(self, pattern: Pattern, pen: Pen) -> Bool {
  @passes.last() is some(top) and not top.is_hidden and top.pen == pen and top.pattern == pattern
}

pub fn Sheet.visible(self) -> List<Pass> { @passes.filter(pass => not pass.is_hidden) }

pub fn Sheet.words_color(self) -> Literal { @card.ink.on(@paper) }

pub fn Sheet.shows(self, pattern: Pattern) -> Bool {
  @visible().any(pass => pass.pattern == pattern)
}

// How far the ring and the ink extend from the middle of the paper.
pub fn Sheet.reach(self) -> F64 {
  ink = @passes.map(pass => pass.pattern.ink_bounds().reach()).max() else 0.0
  max(ink, Bounds.of(@loop.ring.points()).reach())
}
