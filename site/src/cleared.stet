// Takes a sheet off the table, and holds on to the last few in case that was a slip.
import page
import storage
import widgets/toasts
import ./album
import ./bench
import ./downloads
import ./recent { Cleared, Entry }
import ./saved { SavedSheet }
import ./shelf
import ./studio

// These are stored without thumbnails, since a reload could come while one was being drawn.
live records = storage.records<Cleared>("cleared")

live entries = @records.all.map((id, record) => Entry { id, record })

pub live newest_first = recent.listed(@entries)

live pushed_out = @records.all.keys().filter(id => not @newest_first.any(entry => entry.id == id))

pub var thumbnails = Map<Text, File>()

// Until both parts of the album have been read, there's no telling whether a sheet is in one.
live is_ready = not @records.is_loading and not album.is_loading

// Why some cleared sheets may not be listed.
pub live trouble: Text? = if @records.is_unavailable {
  "This browser wouldn't open the cleared sheets. Try reloading the page."
} else if not @records.unreadable.is_empty() {
  "{@records.unreadable.size.with_noun("cleared sheet", "cleared sheets")} couldn't be read."
} else {
  none
}

pub action clear() {
  overlap if running

  await until @is_ready
  set_aside()
  studio.clear()
}

// Puts a sheet from either part of the album on the table.
pub action open(saved: SavedSheet) {
  overlap if running

  sheet = saved.restored() else return toasts.show("That sheet couldn't be read.", kind: :error)
  await until @is_ready
  set_aside(replacement: copy saved)
  studio.replace(sheet)
  bench.set_out_as_before()
}

// Stores the sheet that's about to leave the table, if it has lace that would be lost.
action set_aside(replacement: SavedSheet? = none) {
  overlap if running

  if studio.sheet.passes.is_empty() or studio.is_example or album.has(studio.sheet) { return }
  sheet = SavedSheet.of(studio.sheet)
  if replacement is some(other) and other.is_same_as(sheet) { return }
  if @records.is_saved and @newest_first.first() is some(front) and front.holds(sheet) { return }

  cleared = Cleared.of(sheet, replacement, @newest_first, Clock.now())
  if await shelf.store(@records, page.uuid(), cleared) { return }

  // A sheet that was only being moved to the front is still safe in its old place.
  if not @newest_first.any(entry => entry.holds(sheet)) {
    toasts.show(
      "This browser wouldn't store that sheet, so only Undo can bring it back.",
      kind: :error,
      duration: 15s,
    )
  }
}

// An old record only goes once the one that pushed it out is safely stored.
task tidy {
  run while @records.is_saved and not @pushed_out.is_empty()

  for id in copy @pushed_out { @records.remove(id) }
}

// A full sheet can take most of a second to draw, so the page gets to show itself before each.
pub fn draw_thumbnails() {
  listed = @newest_first
  @thumbnails.retain((id, _) => listed.any(entry => entry.id == id))
  for entry in listed {
    if @thumbnails.has(entry.id) { continue }
    _ = await Window.next_frame()
    await sleep(1ms)
    print = downloads.print_of(entry.record.sheet.restored() else continue)
    png = await downloads.png(print, album.thumbnail_size) else continue
    @thumbnails[entry.id] = Files.from_bytes("lace.png", "image/png", png)
  }
}

pub action remove(id: Text) {
  overlap if running

  await shelf.take_out(@records, id)
}
