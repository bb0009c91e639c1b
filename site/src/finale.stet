// The result of the drill, which shows while the tide rests at high water.
import ./atlas { Chart }
import ./changes
import ./clock
import ./playhead { time_of_day }
import ./session

pub view Finale() {
  live next = Chart.all[(Int(session.chart) + 1) % Chart.all.size]

  <section class="finale" class.all-safe={session.without_a_plan == 0} role="status">
    <div>
      <h2>"{clock.counted.sheltered.with_commas()} are safe at high water"</h2>
      if session.without_a_plan == 0 {
        <p>"That's everyone. The last of them came in at {time_of_day(session.last_arrival)}."</p>
      } else {
        <p>
          "{session.without_a_plan.with_commas()} were left at home. Your works are kept for the next drill."
        </p>
      }
    </div>
    <button class.primary={session.without_a_plan > 0} on.click={clock.run_again()}>
      "Run it again"
    </button>
    <button class.primary={session.without_a_plan == 0} on.click={changes.choose_island(@next)}>
      "Next island"
    </button>
  </section>
}
