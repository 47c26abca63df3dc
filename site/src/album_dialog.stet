// The album, as a wall of thumbnails.
import icons { Icon }
import widgets/dialog
import ./album

pub view AlbumDialog(on.close) {
  <dialog.Dialog class="album" aria-labelledby="album-title" on.close={on.close()}>
    <header>
      <h2 id="album-title">"Album"</h2>
      <button class="ghost icon" aria-label="Close" on.click={on.close()}>
        <Icon name={icons.x}/>
      </button>
    </header>
    if album.trouble is some(trouble) { <p class="trouble" role="alert">{trouble}</p> }
    if not album.newest_first.is_empty() {
      <p class="hint">"Opening a sheet replaces the one on the table, which Undo brings back."</p>
    } else if not album.is_loading and album.trouble is none {
      <p class="empty">"Nothing here yet. Press Save, and then Keep in album."</p>
    }
    <ul tabindex="-1">
      for index, id in album.newest_first key id {
        <Tile id={id} number={index + 1} on.open={on.close()}/>
      }
    </ul>
  </dialog.Dialog>
}

view Tile(id: Str, number: Int, on.open) {
  var thumbnail: File? = none

  task load {
    kept = album.get(id) else return
    @thumbnail = Files.from_bytes("lace.png", "image/png", kept.thumbnail)
  }

  <li data-id={id}>
    <button
      class="plain tile"
      aria-label="Open sheet {number}"
      on.click={
        album.open(id)
        on.open()
      }
    >
      if @thumbnail is some(file) { <img file={file} alt=""/> }
    </button>
    <small>{(album.get(id)?.sheet.passes.size else 0).with_noun("pass", "passes")}</small>
    <button class="ghost icon small" aria-label="Remove sheet {number}" on.click={album.remove(id)}>
      <Icon name={icons.trash_2}/>
    </button>
  </li>
}
