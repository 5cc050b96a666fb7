import icons { Icon }
import widgets/shortcuts
import widgets/toasts
import widgets/tooltips

import ./compass { SeasonCard }
import ./ending { Ending }
import ./glacier { Scenery }
import ./guide { Guide }
import ./help { Help, RulesInBrief }
import ./legend { Legend, Swatch }
import ./map { SurveyMap }
import ./parade { Parade }
import ./picker { HerdPicker, Levels }
import ./play
import ./survey { Season }
import ./tools { SeasonSwitch, Toolbar }
import ./words

view Page() {
  var keys = shortcuts.Listener()
  var is_help_open = false

  <title>"The Moss Ball Herd: {play.herd.title()}"</title>
  <div
    class="page"
    on.keydown={if @keys.press(event, tools.commands) is some(tool) { tools.run(tool, event) }}
  >
    <header class="masthead">
      <h1><Swatch survey={:july}/>"The Moss Ball Herd"</h1>
      <Levels/>
      <button aria-label="How to play" on.click={@is_help_open = true}>
        <Icon name={icons.book_open}/>
        <span class="wide-only">"How to play"</span>
      </button>
    </header>
    <main>
      <section class="field" aria-label="Glacier">
        <div class="stage">
          <Scenery/>if play.is_solved { <Parade/> } else { <SurveyMap/> }
        </div>
        <Legend/>
      </section>
      <aside>
        <HerdPicker/>
        if play.is_solved {
          if play.notice == words.lost_marks { <Guide/> }
          <Ending/>
        } else {
          <Guide/>
          <SeasonSwitch/>
        }
        <div class="seasons" inert={play.is_solved}>
          for season in Season.all { <SeasonCard season={season}/> }
        </div>
        if not play.is_solved { <Toolbar/><RulesInBrief spacing={play.board.spacing}/> }
      </aside>
    </main>
    if @is_help_open { <Help on.close={@is_help_open = false}/> }
    <toasts.ToastList/>
    <tooltips.Tooltips/>
  </div>
}
