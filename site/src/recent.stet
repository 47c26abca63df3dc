// Which of the sheets that have been taken off the table are listed as recently cleared.
import json { Json }
import ./saved { SavedSheet }

// A sheet that's new to the list cuts it back to this many, besides one that's being opened.
pub const usual_length = 5
const greatest_length = usual_length + 1

// A sheet is stored afresh each time that it's cleared, so that tabs never write to one record. The
// list is worked out from these alone, so each says what the list needs to know of that moment.
pub data Cleared is Json {
  at: Moment,
  sheet: SavedSheet,
  // Whether it was in the list already, and so only moved to the front.
  was_listed: Bool = false,
  // The id of the listed sheet that took its place on the table, if one did.
  opened: Text? = none,
}

// A record, with the id that it's stored under.
pub data Entry { key id: Text, record: Cleared }

// The record for a sheet that's leaving the table. It's the newest even if the clock was put back.
pub fn Cleared.of(
  sheet: SavedSheet,
  replacement: SavedSheet?,
  list: [Entry],
  now: Moment,
) -> Cleared {
  Cleared {
    at: max(now, list.map(entry => entry.record.at + 1ms).max() else now),
    sheet,
    was_listed: list.any(entry => entry.holds(sheet)),
    opened: list.first_where(entry => replacement is some(other) and entry.holds(other))?.id,
  }
}

pub fn Entry.holds(self, sheet: SavedSheet) -> Bool { @record.sheet.is_same_as(sheet) }

// Each is added in its turn, so one that's removed and put back is as if it had never gone.
pub fn listed(entries: [Entry]) -> List<Entry> {
  claim result.size <= 6 and every entry in result { entries.has(entry) }
  claim is_newest_first_and_each_once(result)

  // No sheet is lost until five others in the list are newer.
  claim every entry in entries { is_accounted_for(entry, result) }

  in_order = oldest_first(entries)
  var list = List<Entry>()
  for done, entry in in_order {
    invariant every index in 0..done { is_accounted_for(in_order[index], list) }

    list = with_newest(list, entry)
  }

  list
}

// Puts an entry at the front, in place of any older one for its sheet, and cuts the list back.
fn with_newest(list: [Entry], newest: Entry) -> List<Entry> {
  proved require list.size <= 6 and is_newest_first_and_each_once(list)
  proved require every entry in list { entry.record.at <= newest.record.at }
  spec others = list.filter(entry => not entry.holds(newest.record.sheet))
  claim result.first() == newest and result.size <= 6 and is_newest_first_and_each_once(result)
  claim every entry in result { entry == newest or list.has(entry) }
  claim every entry: Entry {
    if is_accounted_for(entry, list) { is_accounted_for(entry, result) }
  }

  // The sheet that's being opened isn't pushed out.
  claim if others.any(it => it.id == newest.record.opened) {
    result.any(it => it.id == newest.record.opened)
  }

  // One that only moves to the front pushes none out, and a new one leaves five besides that.
  claim if newest.record.was_listed and list.any(it => it.holds(newest.record.sheet)) {
    result == [newest] + others
  }

  claim if not newest.record.was_listed { result.count(it => it.id != newest.record.opened) <= 5 }

  var grown = [newest] + list.filter(entry => not entry.holds(newest.record.sheet))
  if grown.find_where(entry => entry.id == newest.record.opened) is some(place) {
    // The sheet that's being opened isn't counted, so there's room for one more. If there are still
    // too many the oldest goes, or the next oldest, since looking at a sheet mustn't lose it.
    if grown.size > greatest_length {
      oldest = grown.size - 1
      _ = grown.remove(if place == oldest { oldest - 1 } else { oldest })
    }
  } else if newest.record.was_listed {
    // Moving to the front pushes none out, so six stay six. The mark is needed because the sheet's
    // older record is soon deleted, and it would then look new.
    grown.truncate(greatest_length)
  } else {
    grown.truncate(usual_length)
  }

  grown
}

// Ties go by id, so that every tab agrees on them.
fn oldest_first(entries: [Entry]) -> List<Entry> {
  claim is_permutation(result, entries)
  claim every later, entry in result {
    every earlier in 0..later { result[earlier].record.at <= entry.record.at }
  }

  entries.sorted_by(entry => (entry.record.at, entry.id[..]))
}

spec fn is_newest_first_and_each_once(list: [Entry]) -> Bool {
  every later, entry in list {
    every earlier in 0..later {
      list[earlier].record.at >= entry.record.at and not list[earlier].holds(entry.record.sheet)
    }
  }
}

spec fn is_accounted_for(entry: Entry, list: [Entry]) -> Bool {
  list.any(it => it.record.at >= entry.record.at and it.holds(entry.record.sheet))
    or (list.size >= 5 and list[4].record.at >= entry.record.at)
}
