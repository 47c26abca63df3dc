// What both parts of the album do with their records.
import json { Json }
import storage
import widgets/toasts

// If the browser won't store it, it's taken out again, since it would be gone after a reload.
pub fn store<T: Json + Copy + Owned>(records: storage.records<T>, id: Text, record: T) -> Bool {
  records.set(id, record)
  await until records.is_saved or records.has_failed
  if records.is_saved { return true }
  records.remove(id)
  false
}

// Removes a record, and offers to put it back.
pub fn take_out<T: Json + Copy + Owned>(records: storage.records<T>, id: Text) {
  record = records.all.get(id) else return
  records.remove(id)
  var wants_it_back = await toasts.show_with_button("Taken out of the album", "Put it back")
  while wants_it_back and not await store(records, id, record) {
    // This is the sheet's only copy, so the offer stays until it's taken or dismissed.
    wants_it_back = await toasts.show_with_button(
      "This browser has no room to put it back.",
      "Try again",
      kind: :error,
      duration: 0s,
    )
  }
}

// Why some of a part's sheets may not be listed. It names the part, and one of its sheets.
pub fn trouble<T: Json + Copy + Owned>(records: storage.records<T>, part: Str, noun: Str) -> Text? {
  if records.is_unavailable {
    return "This browser wouldn't open {part}. Try reloading the page."
  }

  if records.unreadable.is_empty() { return none }
  "{records.unreadable.size.with_noun(noun, "{noun}s")} couldn't be read."
}
