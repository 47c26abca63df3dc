// The browser's copy of the sheet that's on the table, which every tab shares.
import storage
import ./example
import ./saved { SavedSheet }
import ./sheet { Sheet }
import ./studio

// The table starts with this if no sheet has been saved.
pub var example = example.sheet()

// It's the one area that outlasts a crash.
live store = storage.slot(
  "sheet",
  SavedSheet.of(@example),
  from_text: saved.read,
  area: :unsent,
  on.outside_change: studio.take_other_tabs_sheet(),
)

pub fn load() -> Sheet { last_saved()?.restored() else @example }
pub fn save(sheet: Sheet) { @store.set(SavedSheet.of(sheet)) }

pub fn last_saved() -> SavedSheet? {
  if earlier_text() is some(text) { saved.read(text) } else { @store.found }
}

pub fn is_unreadable() -> Bool {
  if earlier_text() is some(text) { saved.read(text) is none } else { @store.is_unreadable }
}

// Earlier versions saved the sheet in another area. That one serves until there's a newer one.
fn earlier_text() -> Text? {
  if @store.found is none and not @store.is_unreadable {
    Storage.get(:local, "sheet")
  } else {
    none
  }
}
