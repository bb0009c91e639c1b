// The panel beside the map.
import ./atlas { Chart }
import ./board { Board }
import ./changes
import ./clock
import ./session
import ./sheet { Sheet }
import ./toolbox { Toolbox }

pub view Panel() {
  <aside class="panel">
    <header>
      <h1>"Ahead of the High Water"</h1>
      <select aria-label="Island" value={session.chart} on.change={changes.choose_island(value)}>
        for chart in Chart.all { <option value={chart.name}>{chart.title}</option> }
      </select>
    </header>
    <Headcount/>
    <Toolbox/>
    if session.sheet_home is some(home) { <Sheet key={home} home={home}/> }
    <Board/>
    <p class="key">
      "Each light is ten people, and a ringed home has no plan. A work or an order only helps those "
      "who are still at home, so go back to the siren to get the most from it."
    </p>
  </aside>
}

view Headcount() {
  <section class="headcount">
    <p class="verdict" class.all-planned={session.without_a_plan == 0} role="status">
      if session.without_a_plan == 0 {
        <strong>"Everyone"</strong> " has a plan"
      } else {
        <strong>{session.without_a_plan.with_commas()}</strong> " have no plan"
      }
    </p>
    <dl>
      <div class="at-home"><dt>"At home"</dt><dd>{clock.counted.at_home.with_commas()}</dd></div>
      <div class="moving"><dt>"Moving"</dt><dd>{clock.counted.moving.with_commas()}</dd></div>
      <div class="sheltered">
        <dt>"Sheltered"</dt><dd>{clock.counted.sheltered.with_commas()}</dd>
      </div>
    </dl>
  </section>
}
