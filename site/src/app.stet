import ./glacier { Scenery }
import ./legend { Legend, Swatch }
import ./map { SurveyMap }

view Page() {
  <div class="page">
    <header class="masthead">
      <h1><Swatch survey={:july}/>"The Moss Ball Herd"</h1>
    </header>
    <main>
      <section class="field" aria-label="Glacier">
        <div class="stage"><Scenery/><SurveyMap/></div>
        <Legend/>
      </section>
    </main>
  </div>
}
