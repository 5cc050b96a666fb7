import ./pieces { Moss, RollTag, SizeTag }
import ./survey { Survey }

pub view Legend() {
  <ul class="legend" aria-label="Key to the map">
    for survey in Survey.all { <li><Swatch survey={survey}/>{survey.label}</li> }
    <li><Symbol><SizeTag size={8}/></Symbol>"Size in cm"</li>
    <li><Symbol><RollTag roll={2}/></Symbol>"Cells it rolls next"</li>
  </ul>
}

pub view Swatch(survey: Survey) {
  <svg class="swatch" viewBox="-38 -38 76 76" aria-hidden="true"><Moss survey={survey}/></svg>
}

view Symbol(children: view()) {
  <svg class="swatch" viewBox="-24 -24 48 48" aria-hidden="true">children()</svg>
}
