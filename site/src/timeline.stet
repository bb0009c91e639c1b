// The bar under the map, with the clock, its buttons and a chart of the whole plan to scrub along.
import icons { Icon }
import ./census
import ./clock
import ./legend { BandLegend }
import ./network { high_water }
import ./playhead { Pace, time_of_day }
import ./session
import ./surge { SurgeSwitch }

const chart_step = 2

pub view Timeline() {
  live is_paused = clock.playhead.is_paused

  <footer class="timeline">
    <div class="clock">
      <time>{time_of_day(clock.minute)}</time>
      <small>"Tide +{session.drill.works.sea.level(F32(clock.minute)).to_fixed(1)} m"</small>
    </div>
    <SurgeSwitch/>
    <div class="transport">
      <button
        class="icon ghost"
        aria-label="Back to the siren"
        data-tip="Back to the siren, keeping your works and orders"
        data-tip-keys="R"
        on.click={clock.rewind()}
      >
        <Icon name={icons.skip_back}/>
      </button>
      <button
        class="icon"
        aria-label={if @is_paused { "Play" } else { "Pause" }}
        data-tip="Pause or play"
        data-tip-keys="P"
        on.click={clock.toggle_pause()}
      >
        <Icon name={if @is_paused { icons.play } else { icons.pause }}/>
      </button>
      <div class="segmented" role="group" aria-label="Speed">
        for pace in Pace.all {
          <button aria-pressed={pace == clock.playhead.pace} on.click={clock.set_pace(pace)}>
            {pace.label}
          </button>
        }
      </div>
    </div>
    <div class="forecast">
      <div class="scrubber">
        <Forecast/>
        <input
          type="range"
          aria-label="Minutes since the siren"
          min="0"
          max={high_water}
          value={clock.minute}
          on.input={clock.scrub_to(value)}
        />
      </div>
      <BandLegend/>
    </div>
  </footer>
}

// Where the plan has everybody from the siren to high water, stacked up to the whole population.
view Forecast() {
  live counts = List.filled_by(
    high_water / chart_step + 1,
    k => census.count(session.drill.plan, k * chart_step),
  )
  live everyone = @counts[0].at_home

  <svg viewBox="0 0 {high_water} {@everyone}" preserveAspectRatio="none" aria-hidden="true">
    <rect class="at-home" width={high_water} height={@everyone}/>
    <rect class="no-plan" width={high_water} height={session.without_a_plan}/>
    <polygon class="moving" points={area(@counts.map(counted => counted.at_home), @everyone)}/>
    <polygon
      class="sheltered"
      points={area(@counts.map(counted => counted.at_home + counted.moving), @everyone)}
    />
    <rect class="to-come" x={clock.minute} width={high_water} height={@everyone}/>
  </svg>
}

fn area(tops: [Int], bottom: Int) -> Text {
  var points = "0,{bottom}"
  for k, top in tops { points.add(" {k * chart_step},{top}") }
  "{points} {high_water},{bottom}"
}
