import ./cutter { Smoothing }

const start = Moment.checked_from_ms(1_800_000_000_000) else panic("a moment")

// These sheets are told apart by their smoothing.
fn sheet_of(smoothing: Smoothing) -> SavedSheet {
  SavedSheet { paper: :cream, sketch: [], smoothing, rings: [], passes: [] }
}

type Mark = Int where 20 <= it <= 27

test "the list is a plain list's last five, whatever the clock does" (steps: List<(Mark, i8)>) {
  var entries = List<Entry>(), model = List<Int>()
  for index, (mark, seconds) in steps {
    at = next_moment(entries, start + 1s * Int(seconds))
    entries = listed(entries + [Entry { id: "{index}", at, sheet: sheet_of(mark) }])
    model.retain(other => other != mark)
    model.insert(0, mark)
    model.truncate(5)
    expect entries.map(entry => Int(entry.sheet.smoothing)) == model
  }
}

// Each tab removes what it doesn't list, so they'd lose the sheet if they chose differently.
test "of two records of one sheet from the same moment, every tab lists the same one" {
  one = Entry { id: "a", at: start, sheet: sheet_of(20) }
  other = Entry { id: "b", at: start, sheet: SavedSheet { ..sheet_of(20), lowered_from: 28 } }
  expect listed([one, other]) == [other] and listed([other, one]) == [other]
}
