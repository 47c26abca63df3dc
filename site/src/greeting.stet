// What a visitor with no saved sheet sees first, which is the example's top pass being drawn.
import widgets/toasts
import ./autosave
import ./motion
import ./rolling
import ./studio

pub fn greet() {
  if autosave.last_saved() is not none { return }
  if autosave.is_unreadable() {
    toasts.show("Your last sheet couldn't be read, so here is the example.", kind: :warning)
  }

  if not motion.is_unwanted() { rolling.start(studio.sheet.passes.last() else return) }
}
