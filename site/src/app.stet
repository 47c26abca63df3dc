// The page, which puts the paper between its controls.
import widgets/toasts
import widgets/tooltips
import ./cleared
import ./commands
import ./greeting
import ./loop_panel { LoopPanel }
import ./page_panel { PagePanel }
import ./pass_list { PassList }
import ./pen_panel { PenPanel }
import ./stage { Stage }
import ./studio
import ./toolbar { Toolbar }
import ./transport { Transport }
import ./wheel_panel { WheelPanel }
import ./words_panel { WordsPanel }

// No button, now or later, can clear or replace the sheet without going by Recently cleared.
claim before studio.clear() { cleared.set_aside called }
claim before studio.replace(_) { cleared.set_aside called }

task greet { greeting.greet() }

view Page() {
  <div class="app" on.keydown={commands.press(event)}>
    <header class="masthead">
      <hgroup>
        <h1>"Gears Around Any Shape"</h1>
        <p>"Draw a lumpy loop. It grows teeth, and a little wheel spins lace around it."</p>
      </hgroup>
      <Toolbar/>
    </header>
    <main>
      <div class="easel"><Stage/><Transport/></div>
      <div class="controls before"><LoopPanel/><WheelPanel/><PagePanel/></div>
      <div class="controls after"><PenPanel/><PassList/><WordsPanel/></div>
    </main>
    <toasts.ToastList/>
    <tooltips.Tooltips/>
  </div>
}
