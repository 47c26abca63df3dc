import ./cutter { Smoothing }
import ./helpers { PlainList }

const start = Moment.checked_from_ms(1_800_000_000_000) else panic("a moment")

// These sheets are told apart by their smoothing.
fn sheet_of(smoothing: Smoothing) -> SavedSheet {
  SavedSheet { paper: :cream, sketch: [], smoothing, rings: [], passes: [] }
}

type Mark = Int where 20 <= it <= 27

fn marks(list: [Entry]) -> List<Int> { list.map(entry => Int(entry.record.sheet.smoothing)) }

fn entry_for(
  id: Str,
  list: [Entry],
  leaving: Mark,
  opened: Mark? = none,
  now: Moment = start,
) -> Entry {
  record = Cleared.of(sheet_of(leaving), opened.map(mark => sheet_of(mark)), list, now)
  Entry { id, record }
}

fn after_clearing(sheets: [Mark]) -> List<Entry> {
  var list = List<Entry>()
  for mark in sheets { list = listed(list + [entry_for("old {mark}", list, mark)]) }
  list
}

test "the list is a plain list's, whatever the clock does, and whether or not it's tidied" (
  steps: List<(Mark, Mark?, i8)>,
) {
  var tidied = after_clearing([20, 21, 22, 23]), untidied = copy tidied
  var model = PlainList { sheets: [23, 22, 21, 20] }
  for index, (leaving, opened, seconds) in steps {
    if opened == leaving { continue }
    entry = entry_for("{index}", tidied, leaving, opened: opened, now: start + 1s * Int(seconds))
    untidied.push(entry)
    tidied = listed(tidied + [entry])
    model.set_aside(leaving, opened: opened.map(mark => Int(mark)))
    expect marks(tidied) == model.sheets
    expect listed(tidied) == tidied and listed(untidied) == tidied
  }
}

// The page deletes what isn't listed, so if that shortened the list, it would go on to delete more.
test "whatever tabs have stored, deleting what isn't listed leaves the list as it is" (
  records: [(Mark, u8, Bool, u8); 9],
) {
  var entries = List<Entry>()
  for index, (mark, seconds, was_listed, opened) in records {
    at = start + 1s * Int(seconds)
    record = Cleared { at, sheet: sheet_of(mark), was_listed, opened: "{opened % 12}" }
    entries.push(Entry { id: "{index}", record })
  }

  expect listed(listed(entries)) == listed(entries)
}

test "a sheet that's put back is as if it had never gone, whatever came meanwhile" {
  opened = each<Mark?>(none, 20)
  var list = after_clearing([20, 21, 22, 23, 24])
  removed = list.remove(2)
  list = listed(list + [entry_for("new", list, 25, opened: opened)])
  all = [25, 24, 23, 22, 21, 20]
  expect marks(listed(list + [removed])) == all[..if opened is none { 5 } else { 6 }]
}

test "records that an earlier version stored are listed as they were" {
  cleared: List<Mark> = [20, 21, 22, 23, 21, 24, 25]
  var list = List<Entry>()
  for index, mark in cleared {
    sheet = json.encode(sheet_of(mark))
    text = "\{\"at\":{json.encode(start + 1s * index)},\"sheet\":{sheet}}"
    list.push(Entry { id: "{index}", record: json.decode<Cleared>(text) })
  }

  expect marks(listed(list)) == [25, 24, 21, 23, 22]
}

// Each tab removes what it doesn't list, so they'd lose the sheet if they chose differently.
test "of two records of one sheet from the same moment, every tab lists the same one" {
  one = Entry { id: "a", record: Cleared { at: start, sheet: sheet_of(20) } }
  lowered = SavedSheet { ..sheet_of(20), lowered_from: 28 }
  other = Entry { id: "b", record: Cleared { at: start, sheet: lowered } }
  expect listed([one, other]) == [other] and listed([other, one]) == [other]
}
