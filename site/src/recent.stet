// Which of the sheets that have been taken off the table are listed as recently cleared.
import json { Json }
import ./saved { SavedSheet }

// A sheet that's being opened doesn't count toward these.
pub const most_listed = 5

pub data Cleared is Json {
  at: Moment,
  sheet: SavedSheet,
  // Whether it was in the list already, and so only moved to the front.
  was_listed: Bool = false,
  // The id of the listed sheet that took its place on the table, if one did.
  opened: Text? = none,
}

// A sheet is stored afresh each time that it's cleared, so that tabs never write to one record.
pub data Entry {
  key id: Text,
  at: Moment,
  sheet: SavedSheet,
  was_listed: Bool = false,
  opened: Text? = none,
}

pub fn Entry.of(id: Str, record: Cleared) -> Entry {
  Entry {
    id,
    at: record.at,
    sheet: record.sheet,
    was_listed: record.was_listed,
    opened: record.opened,
  }
}

// The record for a sheet that's leaving the table. It's the newest even if the clock was put back.
pub fn Cleared.of(
  sheet: SavedSheet,
  replacement: SavedSheet?,
  list: [Entry],
  now: Moment,
) -> Cleared {
  Cleared {
    at: max(now, list.map(entry => entry.at + 1ms).max() else now),
    sheet,
    was_listed: list.any(entry => entry.holds(sheet)),
    opened: list.first_where(entry => replacement is some(other) and entry.holds(other))?.id,
  }
}

pub fn Entry.holds(self, sheet: SavedSheet) -> Bool { @sheet.is_same_as(sheet) }

// Each is added in its turn, so one that's removed and put back is as if it had never gone.
pub fn listed(entries: [Entry]) -> List<Entry> {
  claim result.size <= 6 and every entry in result { entries.has(entry) }
  claim is_newest_first_and_each_once(result)

  // No sheet is lost until five others in the list are newer.
  claim every entry in entries { is_accounted_for(entry, result) }

  in_order = oldest_first(entries)
  var list = List<Entry>()
  for done, entry in in_order {
    invariant every index in 0..done { is_accounted_for(in_order[index], list) }

    list = with_newest(list, entry)
  }

  list
}

fn with_newest(list: [Entry], newest: Entry) -> List<Entry> {
  proved require list.size <= 6 and is_newest_first_and_each_once(list)
  proved require every entry in list { entry.at <= newest.at }
  spec others = list.filter(entry => not entry.holds(newest.sheet))
  claim result.first() == newest and result.size <= 6 and is_newest_first_and_each_once(result)
  claim every entry in result { entry == newest or list.has(entry) }
  claim every entry: Entry {
    if is_accounted_for(entry, list) { is_accounted_for(entry, result) }
  }

  // The sheet that's being opened isn't pushed out.
  claim if others.any(it => it.id == newest.opened) { result.any(it => it.id == newest.opened) }

  // One that only moves to the front pushes none out, and a new one leaves five besides that.
  claim if newest.was_listed and list.any(it => it.holds(newest.sheet)) {
    result == [newest] + others
  }

  claim if not newest.was_listed { result.count(it => it.id != newest.opened) <= 5 }

  var grown = [newest] + list.filter(entry => not entry.holds(newest.sheet))
  opened = grown.find_where(entry => entry.id == newest.opened)
  if opened is some(place) and place > most_listed { _ = grown.remove(most_listed) }
  has_room_for_another = opened is not none or newest.was_listed
  grown.truncate(if has_room_for_another { most_listed + 1 } else { most_listed })
  grown
}

// Ties go by id, so that every tab agrees on them.
fn oldest_first(entries: [Entry]) -> List<Entry> {
  claim is_permutation(result, entries)
  claim every later, entry in result {
    every earlier in 0..later { result[earlier].at <= entry.at }
  }

  entries.sorted_by(entry => (entry.at, entry.id[..]))
}

spec fn is_newest_first_and_each_once(list: [Entry]) -> Bool {
  every later, entry in list {
    every earlier in 0..later {
      list[earlier].at >= entry.at and not list[earlier].holds(entry.sheet)
    }
  }
}

spec fn is_accounted_for(entry: Entry, list: [Entry]) -> Bool {
  list.any(it => it.at >= entry.at and it.holds(entry.sheet))
    or (list.size >= 5 and list[4].at >= entry.at)
}
