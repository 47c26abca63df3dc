// The buttons that act on the whole sheet.
import icons { Icon }
import ./album_dialog { AlbumDialog }
import ./bench
import ./save_dialog { SaveDialog }
import ./sheet { Sheet }
import ./studio
import ./tabletop

pub view Toolbar() {
  // It's a copy, so that another tab can't change the lace while it's being saved.
  var saving: Sheet? = none
  var shows_album = false

  <div class="toolbar">
    <button
      class="ghost icon"
      aria-label="Undo"
      data-tip="Undo"
      disabled={not studio.can_undo}
      on.click={studio.undo()}
    >
      <Icon name={icons.undo_2}/>
    </button>
    <button
      class="ghost icon"
      aria-label="Redo"
      data-tip="Redo"
      disabled={not studio.can_redo}
      on.click={studio.redo()}
    >
      <Icon name={icons.redo_2}/>
    </button>
    <button
      class="ghost lift"
      aria-pressed={bench.are_gears_lifted}
      on.click={bench.set_gears_lifted(not bench.are_gears_lifted)}
    >
      <Icon name={icons.cog}/>"Lift the gears"
    </button>
    <button class="ghost" disabled={studio.sheet.passes.is_empty()} on.click={tabletop.clear()}>
      <Icon name={icons.eraser}/>"Clear"
    </button>
    <button class="ghost" on.click={@shows_album = true}><Icon name={icons.images}/>"Album"</button>
    <button disabled={studio.sheet.visible().is_empty()} on.click={@saving = studio.sheet}>
      <Icon name={icons.download}/>"Save"
    </button>
  </div>
  if @shows_album { <AlbumDialog on.close={@shows_album = false}/> }
  if @saving is some(sheet) { <SaveDialog sheet={sheet} on.close={@saving = none}/> }
}
