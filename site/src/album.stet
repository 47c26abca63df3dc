// The sheets that have been kept, to come back to later. `tabletop.open` puts one on the table.
import json { Json }
import page
import storage
import widgets/toasts
import ./painter
import ./picture { Print }
import ./saved { SavedSheet }
import ./sheet { Sheet }
import ./shelf
import ./studio

// Drawing every sheet of a large album would take seconds, so each is kept with a small PNG.
pub data Kept is Json { at: Moment, sheet: SavedSheet, thumbnail: List<u8> }

pub const thumbnail_size = 320

live records = storage.records<Kept>("album")

pub live is_loading = @records.is_loading

pub live newest_first =
  @records.all.map((id, kept) => (kept.at, id)).sorted().reversed().map(entry => entry.1)

pub live trouble = shelf.trouble(@records, "the album", "kept sheet")

pub fn get(id: Str) -> Kept? { @records.all.get(id) }

// A record is listed before it's stored, and storing it can fail.
pub fn has(sheet: Sheet) -> Bool { @records.is_saved and is_listed(sheet) }

tested claim if not @records.is_saved { not has(studio.sheet) }

fn is_listed(sheet: Sheet) -> Bool {
  saved = SavedSheet.of(sheet)
  @records.all.any((_, kept) => kept.sheet.is_same_as(saved))
}

pub fn keep(print: Print) {
  sheet = print.sheet
  thumbnail = await painter.png(print, thumbnail_size)
    else return toasts.show("This browser couldn't keep it. Try the SVG.", kind: :error)
  if is_listed(sheet) { return }
  kept = Kept { at: Clock.now(), sheet: SavedSheet.of(sheet), thumbnail }
  if not await shelf.store(@records, page.uuid(), kept) {
    toasts.show("This browser has no room to keep it. Download it instead.", kind: :error)
  }
}

pub action remove(id: Text) {
  overlap if running

  await shelf.take_out(@records, id)
}
