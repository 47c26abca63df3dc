// Which of the sheets that have been taken off the table are listed as recently cleared.
import json { Json }
import ./saved { SavedSheet }

pub const most_listed = 5

pub data Cleared is Json { at: Moment, sheet: SavedSheet }

// A sheet is stored afresh each time that it's cleared, so that tabs never write to one record.
pub data Entry { key id: Text, at: Moment, sheet: SavedSheet }

// The last five sheets, newest first, and each of them once.
pub fn listed(entries: [Entry]) -> List<Entry> {
  claim result.size <= 5 and every entry in result { entries.has(entry) }
  claim every later, entry in result {
    every earlier in 0..later {
      result[earlier].at >= entry.at and not result[earlier].sheet.is_same_as(entry.sheet)
    }
  }

  // No sheet is lost until five later ones push it out.
  claim every entry in entries { is_accounted_for(entry, result) }

  in_order = newest_first(entries)
  var newest = List<Entry>()
  for done, entry in in_order {
    invariant every index in 0..done { is_accounted_for(in_order[index], newest) }

    if newest.size < most_listed and not newest.any(it => it.sheet.is_same_as(entry.sheet)) {
      newest.push(entry)
    }
  }

  newest
}

// Ties go by id, so that every tab agrees on them.
fn newest_first(entries: [Entry]) -> List<Entry> {
  claim is_permutation(result, entries)
  claim every later, entry in result {
    every earlier in 0..later { result[earlier].at >= entry.at }
  }

  entries.sorted_by(entry => (entry.at, entry.id[..])).reversed()
}

spec fn is_accounted_for(entry: Entry, list: [Entry]) -> Bool {
  list.any(it => it.at >= entry.at and it.sheet.is_same_as(entry.sheet))
    or (list.size == 5 and list.all(it => it.at >= entry.at))
}

// When a sheet that's cleared now counts as cleared. It's the newest even if the clock was put
// back.
pub fn next_moment(entries: [Entry], now: Moment) -> Moment {
  max(now, entries.map(entry => entry.at + 1ms).max() else now)
}
