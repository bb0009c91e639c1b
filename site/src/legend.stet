// The keys to the roads' colors and to the timeline's bands.
import ./session

pub view RoadLegend() {
  <ul class="legend roads" aria-label="Key to the roads">
    <li class="two-way">"Two-way"</li>
    <li class="one-way">"One-way"</li>
    <li class="built">"Causeway"</li>
    <li class="flooding">"Floods soon"</li>
    <li class="flooded">"Flooded"</li>
    if session.sheet_home is some(home) {
      <li class="used">"Used by {session.drill.island.sites[home].name}"</li>
    }
  </ul>
}

// These are in the order in which they're stacked, from the top.
pub view BandLegend() {
  <ul class="legend bands" aria-label="Key to the timeline">
    <li class="no-plan">"No plan"</li>
    <li class="at-home">"At home, with a plan"</li>
    <li class="moving">"Moving"</li>
    <li class="sheltered">"Sheltered"</li>
  </ul>
}
