// The part of a sheet where orders are given, changed and lifted. It says beforehand what each
// would do.
import ./changes
import ./clock
import ./network { PlaceId }
import ./orders { Orders, first_wait, last_wait }
import ./playhead { time_of_day }
import ./session
import ./wording

// `unset` is what the field shows while there's no order.
table Kind | label: Str   | unset: Str    | noun: Str {
  wait     | "Wait until" | "No wait"     | "the wait"
  shelter  | "Go only to" | "Any shelter" | "the shelter order"
}

// `number` is a minute or a shelter.
data Choice { key number: Int, label: Text }

pub view OrderForms(home: PlaceId) {
  live orders = session.drill.works.orders[home]

  <OrderForm home={home} kind={:wait} choices={minutes()} standing={@orders.wait_until}/>
  <OrderForm home={home} kind={:shelter} choices={open_shelters()} standing={@orders.only_to}/>
}

fn minutes() -> List<Choice> {
  var choices = List<Choice>()
  for minute in first_wait..=last_wait {
    choices.push(Choice { number: minute, label: time_of_day(minute) })
  }

  choices
}

fn open_shelters() -> List<Choice> {
  var choices = List<Choice>()
  for id, site in session.drill.island.sites {
    if session.drill.works.is_open(id) { choices.push(Choice { number: id, label: site.name }) }
  }

  choices
}

// The neighborhood's orders, with one of them changed or lifted.
fn orders_with(home: PlaceId, kind: Kind, number: Int?) -> Orders {
  orders = session.drill.works.orders[home]
  match kind {
    :wait => Orders { ..orders, wait_until: number }
    :shelter => Orders { ..orders, only_to: number }
  }
}

view OrderForm(home: PlaceId, kind: Kind, choices: [Choice], standing: Int?) {
  var picked: Int? = none

  // A shelter that was picked may have closed since.
  live wanted: Int? = if @picked != standing and choices.any(one => one.number == @picked) {
    @picked
  } else {
    none
  }

  live verb = if standing is none { "Give" } else { "Change" }

  fn pick(number: Int?) {
    @picked = if number == standing { none } else { number }

    // What it would do appears under the field, which may be at the panel's edge.
    Window.scroll_into_view("order-form-{kind.name}")
  }

  fn give(number: Int?) {
    changes.give(home, orders_with(home, kind, number))
    @picked = none
    Window.focus("order-{kind.name}")
  }

  <div id="order-form-{kind.name}" class="order-form">
    <div class="choosing">
      <label for="order-{kind.name}">{kind.label}</label>
      <select
        id="order-{kind.name}"
        class.standing={standing is not none and @wanted is none}
        value={if @wanted is none { standing } else { @wanted }}
        on.change={pick(value)}
      >
        if standing is none { <option value="">{kind.unset}</option> }
        for choice in choices { <option value={choice.number}>{choice.label}</option> }
      </select>
      <button
        class="primary small"
        aria-label="{@verb} {kind.noun}"
        disabled={@wanted is none}
        on.click={give(@wanted)}
      >
        {@verb}
      </button>
    </div>
    <div class="giving" aria-live="polite">
      if @wanted is not none {
        <Outcome home={home} orders={orders_with(home, kind, @wanted)}/>
      }
    </div>
    if standing is not none {
      <div class="lifting">
        <div>
          <small>"If it's lifted"</small>
          <Outcome home={home} orders={orders_with(home, kind, none)}/>
        </div>
        <button class="small" aria-label="Lift {kind.noun}" on.click={give(none)}>"Lift"</button>
      </div>
    }
  </div>
}

view Outcome(home: PlaceId, orders: Orders) {
  live outcome = wording.outcome_of_orders(session.drill, home, orders, clock.open_minute)

  <p class={@outcome.tone.name}>{@outcome.text}</p>
}
