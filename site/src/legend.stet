import ./hex
import ./pieces { Moss, PipsTag, Sighting }
import ./survey { Dot, Survey }

const measured = Dot { cell: hex.center, survey: :april, size: 8 }

pub view Legend() {
  <ul class="legend" aria-label="Key to the map">
    for survey in Survey.all { <li><Swatch survey={survey}/>{survey.label}</li> }
    <li><Symbol><Sighting dot={measured} tracks={[]}/></Symbol>"Size in cm"</li>
    <li><Symbol><g transform="scale(1.7)"><PipsTag pips={2}/></g></Symbol>"Cells it rolls next"</li>
  </ul>
}

pub view Swatch(survey: Survey) {
  <Symbol><Moss survey={survey}/></Symbol>
}

view Symbol(children: view()) {
  <svg class="swatch" viewBox="-38 -38 76 76" aria-hidden="true">children()</svg>
}
