// Clearing the table, and opening a sheet on it. Both first set aside the sheet that was there.
import widgets/toasts
import ./bench
import ./cleared
import ./saved { SavedSheet }
import ./studio

pub action clear() {
  overlap if running

  await until cleared.is_ready
  cleared.set_aside()
  studio.clear()
}

// The sheet can be from either part of the album.
pub action open(saved: SavedSheet) {
  overlap if running

  sheet = saved.restored() else return toasts.show("That sheet couldn't be read.", kind: :error)
  await until cleared.is_ready
  cleared.set_aside(replacement: copy saved)
  studio.replace(sheet)
  bench.set_out_as_before()
}
