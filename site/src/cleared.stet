// Recently cleared, which holds on to the last few sheets that left the table, in case of a slip.
import page
import storage
import widgets/toasts
import ./album
import ./painter
import ./picture { Print }
import ./recent { Cleared, Entry }
import ./saved { SavedSheet }
import ./shelf
import ./studio

// These are stored without thumbnails, since a reload could come while one was being drawn.
live records = storage.records<Cleared>("cleared")

live entries = @records.all.map((id, record) => Entry { id, record })

pub live newest_first = recent.listed(@entries)

live pushed_out = @records.all.keys().filter(id => not @newest_first.any(entry => entry.id == id))

pub var thumbnails = Map<Text, File>()

// Until both parts of the album have been read, there's no telling whether a sheet is in one.
pub live is_ready = not @records.is_loading and not album.is_loading

pub live trouble = shelf.trouble(@records, "the cleared sheets", "cleared sheet")

// Stores the sheet that's about to leave the table, unless nothing would be lost without that.
pub action set_aside(replacement: SavedSheet? = none) {
  overlap if running

  // There's no lace of someone's own, or it's kept already.
  if studio.sheet.passes.is_empty() or studio.is_example or album.has(studio.sheet) { return }
  sheet = SavedSheet.of(studio.sheet)

  // Opening the sheet that's on the table doesn't take it off, so it doesn't move up the list.
  if replacement is some(other) and other.is_same_as(sheet) { return }

  // It's at the front already. That only counts once it's stored, since storing can still fail.
  if @records.is_saved and @newest_first.first() is some(front) and front.holds(sheet) { return }

  cleared = Cleared.of(sheet, replacement, @newest_first, Clock.now())
  if await shelf.store(@records, page.uuid(), cleared) { return }

  // A sheet that was only being moved to the front is still safe in its old place.
  if not @newest_first.any(entry => entry.holds(sheet)) {
    toasts.show(
      "This browser wouldn't store that sheet, so only Undo can bring it back.",
      kind: :error,
      duration: 15s,
    )
  }
}

// An old record only goes once the one that pushed it out is safely stored.
task tidy {
  run while @records.is_saved and not @pushed_out.is_empty()

  for id in copy @pushed_out { @records.remove(id) }
}

// A full sheet can take most of a second to draw, so the page gets to show itself before each.
pub fn draw_thumbnails() {
  list = @newest_first
  @thumbnails.retain((id, _) => list.any(entry => entry.id == id))
  for entry in list {
    if @thumbnails.has(entry.id) { continue }
    _ = await Window.next_frame()
    await sleep(1ms)
    print = Print.measured(entry.record.sheet.restored() else continue)
    png = await painter.png(print, album.thumbnail_size) else continue
    @thumbnails[entry.id] = Files.from_bytes("lace.png", "image/png", png)
  }
}

pub action remove(id: Text) {
  overlap if running

  await shelf.take_out(@records, id)
}
