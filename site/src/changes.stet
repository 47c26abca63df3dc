// The kinds of change that are made to a sheet, and how Undo takes them back.
import extra/undo { History }
import ./sheet { Sheet }

// Changes of one kind that come in a row are undone as one, if that kind joins a run. A pass rolls
// on through a change to the card, and any other completes it. The rest of the card is its size,
// its orientation and its ink.
pub table Change | joins_run: Bool | completes_pass: Bool {
  smoothing      | true            | true
  margin         | true            | false
  words          | true            | false
  rest_of_card   | false           | false
  other          | false           | true
}

// The latest change is none once Undo or Redo has been used, since each of those ends a run.
pub type UndoHistory { versions: History<Sheet>, latest: Change? }

pub fn UndoHistory.new() -> UndoHistory {
  UndoHistory { versions: History<Sheet>.new(max_steps: 200), latest: none }
}

pub fn UndoHistory.can_undo(self) -> Bool { @versions.can_undo() }
pub fn UndoHistory.can_redo(self) -> Bool { @versions.can_redo() }

pub fn UndoHistory.record(edit self, before: Sheet, kind: Change) {
  if not (kind.joins_run and kind == @latest) { @versions.record(before) }
  @latest = kind
}

// Each of these returns false, and does nothing, if there's no step to take.
pub fn UndoHistory.undo(edit self, edit sheet: Sheet) -> Bool {
  if not @versions.undo(edit sheet) { return false }
  @latest = none
  true
}

pub fn UndoHistory.redo(edit self, edit sheet: Sheet) -> Bool {
  if not @versions.redo(edit sheet) { return false }
  @latest = none
  true
}
