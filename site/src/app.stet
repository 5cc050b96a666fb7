import ./glacier { Scenery }
import ./guide { Guide }
import ./legend { Legend, Swatch }
import ./map { SurveyMap }
import ./play

view Page() {
  <div class="page" on.keydown.escape={play.let_go()}>
    <header class="masthead">
      <h1><Swatch survey={:july}/>"The Moss Ball Herd"</h1>
    </header>
    <main>
      <section class="field" aria-label="Glacier">
        <div class="stage"><Scenery/><SurveyMap/></div>
        <Legend/>
      </section>
      <aside><Guide/></aside>
    </main>
  </div>
}
