// A sheet as it's kept in the browser. A ring is saved as its points, so that old lace doesn't
// change if the cutter does, and is measured afresh when it's read, so that no saved text can bring
// in a wheel that doesn't fit.
import json { Json }
import ./card { Card }
import ./cutter { Smoothing }
import ./fit { Coordinate, grains_per_unit }
import ./pattern { Pattern, Setup }
import ./pens { Paper, Pen }
import ./ring { Ring }
import ./sheet { Loop, Pass, Sheet, most_passes }
import ./vector { Vector }

// Passes share their rings, and name them by their places in `rings`. The first is the one that's
// lying on the paper.
pub data SavedSheet is Json {
  paper: Paper,
  sketch: List<(Int, Int)>,
  smoothing: Smoothing,
  rings: List<List<(Coordinate, Coordinate)>>,
  passes: List<SavedPass>,
  lowered_from: Smoothing? = none,
  card: Card = Card {},
}

pub data SavedPass is Json { ring: Size, setup: Setup, pen: Pen, is_hidden: Bool = false }

spec fn SavedPass.describes(self, pass: Pass) -> Bool {
  @setup == pass.pattern.setup and @pen == pass.pen and @is_hidden == pass.is_hidden
}

pub fn SavedSheet.of(sheet: Sheet) -> SavedSheet {
  claim result.paper == sheet.paper and result.passes.size == sheet.passes.size
  claim result.card == sheet.card
  claim every index, pass in sheet.passes { result.passes[index].describes(pass) }

  var rings: List<Frozen<Ring>> = [sheet.loop.ring], passes = List<SavedPass>()
  for pass in sheet.passes {
    ring = rings.find(pass.pattern.ring) else rings.size
    if ring == rings.size { rings.push(pass.pattern.ring) }
    passes.push(SavedPass {
      ring,
      setup: pass.pattern.setup,
      pen: pass.pen,
      is_hidden: pass.is_hidden,
    })
  }

  SavedSheet {
    paper: sheet.paper,
    sketch: sheet.loop.sketch.value.map(
      point => (point.x.to_int_clamped(), point.y.to_int_clamped())
    ),
    smoothing: sheet.loop.smoothing,
    rings: rings.map(ring => ring.stations.map(station => (station.x, station.y))),
    passes,
    lowered_from: sheet.loop.lowered_from,
    card: sheet.card,
  }
}

// Where the next loop's Smoothing starts is nothing that shows, so it doesn't make another sheet.
pub fn SavedSheet.is_same_as(self, other: SavedSheet) -> Bool {
  SavedSheet { ..self, lowered_from: other.lowered_from } == other
}

// Returns none if it isn't a sheet that the page could have made.
pub fn SavedSheet.restored(self) -> Sheet? {
  // No pass is dropped, changed or put out of order.
  claim if result is some(sheet) {
    sheet.paper == @paper
      and sheet.card == @card
      and sheet.passes.size == @passes.size
      and every index, pass in sheet.passes { @passes[index].describes(pass) }
  }

  if @passes.size > most_passes { return none }
  var rings = List<Frozen<Ring>>()
  for points in @rings {
    rings.push(
      Frozen.of(try Ring.through(points.map(((x, y)) => vector_of(x, y) / F64(grains_per_unit))))
    )
  }

  sketch = Frozen.of(@sketch.map(((x, y)) => vector_of(x, y)))
  cut_loop = Loop {
    sketch,
    smoothing: @smoothing,
    ring: try rings.first(),
    lowered_from: @lowered_from,
  }

  var sheet = Sheet(cut_loop, paper: @paper, card: @card)
  for pass in @passes {
    pattern = try Pattern.of(try rings.get(pass.ring), pass.setup)
    sheet.add(pattern, pass.pen, is_hidden: pass.is_hidden)
  }

  sheet
}

fn vector_of(x: Int, y: Int) -> Vector { Vector { x: F64(x), y: F64(y) } }

pub fn read(text: Str) -> SavedSheet? {
  saved = try json.try_decode<SavedSheet>(text)
  if saved.restored() is none { none } else { saved }
}
