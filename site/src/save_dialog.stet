// A close look at the finished lace, and the ways to take it away.
import icons { Icon }
import extra/zoomable { Zoomable }
import widgets/dialog
import ./album
import ./downloads { download_png, download_svg }
import ./lace { Picture }
import ./picture { Print }
import ./sheet { Sheet }
import ./words_panel { WhyUnset }

pub view SaveDialog(sheet: Sheet, on.close) {
  var print = Print.measured(sheet)
  var is_without_paper = false
  live download = Print { ..@print, has_paper: not @is_without_paper }
  live is_kept = album.has(sheet)

  <dialog.Dialog class="saving" aria-labelledby="save-title" on.close={on.close()}>
    <header>
      <h2 id="save-title">"Your lace"</h2>
      <button class="ghost icon" aria-label="Close" on.click={on.close()}>
        <Icon name={icons.x}/>
      </button>
    </header>
    <div class="mount" style.--proportions={@print.frame.size().x / @print.frame.size().y}>
      <Zoomable class="print" label="Your lace" wheel_zooms={true}>
        <Picture print={@print}/>
      </Zoomable>
    </div>
    if @print.lettering is none { <p class="unset"><WhyUnset sheet={sheet}/></p> }
    <footer>
      <label class="bare">
        <input type="checkbox" checked={edit @is_without_paper}/>"Without paper"
      </label>
      <button disabled={@is_kept} on.click={await album.keep(@print)}>
        if @is_kept {
          <Icon name={icons.check}/>"Kept"
        } else {
          <Icon name={icons.images}/>"Keep in album"
        }
      </button>
      <button on.click={download_svg(@download)}>
        <Icon name={icons.spline}/>"Download SVG"
      </button>
      <button class="primary" on.click={await download_png(@download)}>
        <Icon name={icons.download}/>"Download PNG"
      </button>
    </footer>
  </dialog.Dialog>
}
