// Says what the class can do and how much of it is left.
import icons { Icon }
import ./changes
import ./session
import ./suggestion
import ./wording

pub view Toolbox() {
  live works = session.drill.works

  <section aria-label="Works">
    <ul class="tools">
      <li class="shelter">
        <Icon name={icons.house}/>
        <span><b>"Open a shelter"</b><small>"Tap a hilltop marked +"</small></span>
        <data>"{@works.shelters_left()} left"</data>
      </li>
      <li class="reversal">
        <Icon name={icons.chevrons_right}/>
        <span><b>"Reverse an inbound lane"</b><small>"Tap a busy road"</small></span>
        <data>"{@works.reversals_left()} left"</data>
      </li>
      <li class="causeway">
        <Icon name={icons.pencil_line}/>
        <span><b>"Draw a causeway"</b><small>"Drag from one dot to another"</small></span>
        <data>"{wording.kilometers(@works.meters_left())} left"</data>
      </li>
      <li class="orders">
        <Icon name={icons.megaphone}/>
        <span>
          <b>"Give departure orders"</b><small>"Tap a neighborhood's dot or its name below"</small>
        </span>
      </li>
    </ul>
    <div class="row">
      <button
        class="primary"
        disabled={session.without_a_plan == 0}
        aria-busy={suggestion.ask.running}
        data-tip="Find a work that would help"
        data-tip-keys="S"
        on.click={suggestion.ask()}
      >
        "Suggest"
      </button>
      <button class="ghost" disabled={not changes.can_undo} on.click={changes.undo_last()}>
        "Undo"
      </button>
      <button class="ghost" disabled={@works.is_bare()} on.click={changes.clear()}>"Clear"</button>
    </div>
  </section>
}
