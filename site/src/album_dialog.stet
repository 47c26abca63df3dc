// The album, as a wall of thumbnails.
import icons { Icon }
import widgets/dialog
import ./album
import ./cleared
import ./recent { usual_length }
import ./saved { SavedSheet }
import ./tabletop

pub view AlbumDialog(on.close) {
  <dialog.Dialog class="album" aria-labelledby="album-title" on.close={on.close()}>
    <header>
      <h2 id="album-title">"Album"</h2>
      <button class="ghost icon" aria-label="Close" on.click={on.close()}>
        <Icon name={icons.x}/>
      </button>
    </header>
    if album.trouble is some(trouble) { <p class="trouble" role="alert">{trouble}</p> }
    if not album.newest_first.is_empty() {
      <p class="hint">"Opening a sheet replaces the one on the table, which Undo brings back."</p>
    } else if not album.is_loading and album.trouble is none {
      <p class="empty">"Nothing here yet. Press Save, and then Keep in album."</p>
    }
    <ul class="kept" tabindex="-1">
      for index, id in album.newest_first key id {
        <KeptTile id={id} number={index + 1} on.open={on.close()}/>
      }
    </ul>
    <RecentlyCleared on.open={on.close()}/>
  </dialog.Dialog>
}

view KeptTile(id: Str, number: Int, on.open) {
  var thumbnail: File? = none

  task load {
    kept = album.get(id) else return
    @thumbnail = Files.from_bytes("lace.png", "image/png", kept.thumbnail)
  }

  if album.get(id) is some(kept) {
    <Tile
      id={id}
      name="sheet {number}"
      sheet={kept.sheet}
      thumbnail={@thumbnail}
      on.open={on.open()}
      on.remove={album.remove(id)}
    />
  }
}

view RecentlyCleared(on.open) {
  task draw {
    restart on cleared.newest_first

    await cleared.draw_thumbnails()
  }

  <section class="cleared" aria-labelledby="cleared-title">
    <h3 id="cleared-title">"Recently cleared"</h3>
    <p class="hint">
      "The last {usual_length} sheets that you clear or replace wait here, unless they're kept."
      " Opening one never pushes it out."
    </p>
    if cleared.trouble is some(trouble) { <p class="trouble" role="alert">{trouble}</p> }
    <ul tabindex="-1">
      for index, entry in cleared.newest_first {
        <Tile
          id={entry.id}
          name="cleared sheet {index + 1}"
          sheet={entry.record.sheet}
          thumbnail={cleared.thumbnails.get(entry.id)}
          on.open={on.open()}
          on.remove={cleared.remove(entry.id)}
        />
      }
    </ul>
  </section>
}

view Tile(id: Str, name: Str, sheet: SavedSheet, thumbnail: File?, on.open, on.remove) {
  <li data-id={id}>
    <button
      class="plain tile"
      aria-label="Open {name}"
      on.click={
        tabletop.open(sheet)
        on.open()
      }
    >
      if thumbnail is some(file) { <img file={file} alt=""/> }
    </button>
    <small>{sheet.passes.size.with_noun("pass", "passes")}</small>
    <button class="ghost icon small" aria-label="Remove {name}" on.click={on.remove()}>
      <Icon name={icons.trash_2}/>
    </button>
  </li>
}
