// What the page says once the lace has been moved to another ring.
import widgets/toasts
import ./sheet { Pass, Sheet }

pub fn show(before: Sheet, after: Sheet) {
  left_behind = after.strays()
  moved = before.strays().size - left_behind.size
  toasts.show("Moved {moved.with_noun("pass", "passes")}.")
  if not left_behind.is_empty() {
    toasts.show(why_left_behind(left_behind), kind: :warning, duration: 10s)
  }

  covered_before = before.covered()
  newly_covered = after.covered().count(id => not covered_before.has(id))
  if newly_covered > 0 {
    toasts.show(say_covered(newly_covered), kind: :warning, duration: 10s)
  }
}

// It names the wheels as the list of passes does, from the top down.
fn why_left_behind(passes: [Pass]) -> Text {
  wheels =
    passes.reversed().map(pass => "{pass.pattern.setup.wheel} {pass.pattern.setup.side.name}")
  reason = if passes.size == 1 { "its wheel is" } else { "their wheels are" }
  "{passes.size.with_noun("pass", "passes")} stayed behind, since {reason} too large for this ring: {wheels.join(", ")}."
}

fn say_covered(count: Int) -> Text {
  if count == 1 {
    "1 pass now lies exactly under another."
  } else {
    "{count} passes now lie exactly under others."
  }
}
