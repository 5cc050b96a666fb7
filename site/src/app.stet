import ./compass { SeasonCard }
import ./glacier { Scenery }
import ./guide { Guide }
import ./legend { Legend, Swatch }
import ./map { SurveyMap }
import ./play
import ./survey { Season }

view Page() {
  <div class="page" on.keydown.escape={play.let_go()}>
    <header class="masthead">
      <h1><Swatch survey={:july}/>"The Moss Ball Herd"</h1>
    </header>
    <main>
      <section class="field" aria-label="Glacier">
        <div class="stage"><Scenery/><SurveyMap/></div>
        <Legend/>
      </section>
      <aside>
        <Guide/>
        <SeasonSwitch/>
        <div class="seasons">
          for season in Season.all { <SeasonCard season={season}/> }
        </div>
      </aside>
    </main>
  </div>
}

view SeasonSwitch() {
  <div class="segmented" role="group" aria-label="Seasons to show">
    <button aria-pressed={play.only_season is none} on.click={play.show_only(none)}>
      "Both seasons"
    </button>
    for season in Season.all {
      <button aria-pressed={play.only_season == season} on.click={play.show_only(season)}>
        "Just {season.label}"
      </button>
    }
  </div>
}
