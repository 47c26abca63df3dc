// The controls for the words in the middle of the page.
import widgets/shortcuts
import ./card { Words, longest_line, most_lines }
import ./layout
import ./pens { Ink }
import ./sheet { Sheet }
import ./studio

// Why a sheet's words aren't set, if it has any.
pub view WhyUnset(sheet: Sheet) {
  if sheet.card.words.is_blank() { return }
  if sheet.card.size == :free {
    "Choose a page to show the words."
  } else if sheet.visible().is_empty() {
    "The words will show once there's ink."
  } else {
    <strong class="warning">"There's no room for the words, so they're left out."</strong>
  }
}

pub view WordsPanel() {
  var was_refused = false

  // As plain text, so that the field's handler also hears of text that's too long.
  live typed: Text = studio.sheet.card.words

  fn type_words(text: Str) {
    words = Words.of(text)
    @was_refused = words is none
    studio.set_words(words else return)
  }

  // The field's own Undo would know nothing of the sheet's.
  fn undo_in_field(key: KeyEvent) {
    match shortcuts.keys_of(key) else return {
      "mod+z" => studio.undo()
      "mod+shift+z" => studio.redo()
      else => return
    }

    key.prevent_default()
  }

  <section class="panel" aria-labelledby="words-title">
    <header>
      <h2 id="words-title">"Words"</h2>
      <select
        aria-label="Ink of the words"
        value={studio.sheet.card.ink}
        on.change={studio.set_words_ink(value)}
      >
        for ink in Ink.all { <option value={ink.name}>{ink.label}</option> }
      </select>
    </header>
    <textarea
      aria-label="Words"
      aria-describedby="words-outcome words-limit"
      rows="2"
      value={@typed}
      on.input={type_words(value)}
      on.keydown={undo_in_field(event)}
      on.blur={@was_refused = false}
    ></textarea>
    <p id="words-limit" class="hint" class.refused={@was_refused} role="status">
      if @was_refused { "That's too much. " }
      "Up to {most_lines} lines of {longest_line} characters."
    </p>
    <p id="words-outcome" role="status">
      if layout.lettering is some(lettering) {
        "Set at {lettering.size} points."
      } else {
        <WhyUnset sheet={studio.sheet}/>
      }
    </p>
  </section>
}
