// The passes on the sheet, from the top one down.
import icons { Icon }
import extra/sortable { Sortable }
import ./pens { Ink }
import ./sheet { Pass }
import ./studio

fn summary(pass: Pass) -> Text {
  gearing = pass.pattern.gearing()
  "{gearing.wheel} {pass.pattern.setup.side.name} {gearing.ring} · {gearing.laps().with_noun("lap", "laps")}"
}

fn name(pass: Pass) -> Text { "pass {pass.id}" }

pub view PassList() {
  <section class="panel" aria-labelledby="passes-title" tabindex="-1">
    <header><h2 id="passes-title">"Passes"</h2></header>
    if studio.sheet.passes.is_empty() {
      <p class="hint">"None yet. Press Roll, then change the wheel or the ink and roll again."</p>
    } else {
      <Sortable
        class="passes"
        items={studio.sheet.passes.reversed()}
        id={pass => pass.id}
        name={pass => name(pass)}
        label="Passes, from the top down"
        by_handle_only={true}
        on.move={studio.restack(value.id, value.before)}
      >
        view row(pass) { <PassRow pass={pass}/> }
      </Sortable>
    }
    <button disabled={not studio.can_move_lace} on.click={studio.move_lace()}>
      "Move lace to this ring"
    </button>
  </section>
}

view PassRow(pass: Pass) {
  <div class="pass-row" class.faded={pass.is_hidden}>
    <span class="dot" style.background-color={pass.pen.ink.on(studio.sheet.paper)}></span>
    <div class="about">
      <select
        aria-label="Ink of {name(pass)}"
        value={pass.pen.ink}
        on.change={studio.recolor(pass.id, value)}
      >
        for ink in Ink.all { <option value={ink.name}>{ink.label}</option> }
      </select>
      <small>{summary(pass)}</small>
    </div>
    <button
      class="ghost icon small"
      aria-label="{if pass.is_hidden { "Show" } else { "Hide" }} {name(pass)}"
      on.click={studio.set_hidden(pass.id, not pass.is_hidden)}
    >
      <Icon name={if pass.is_hidden { icons.eye_off } else { icons.eye }}/>
    </button>
    <button
      class="ghost icon small"
      aria-label="Delete {name(pass)}"
      on.click={studio.delete(pass.id)}
    >
      <Icon name={icons.trash_2}/>
    </button>
  </div>
}
