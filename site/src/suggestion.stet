// Asks the adviser for a work, and offers it on the map.
import widgets/toasts
import ./adviser { Search }
import ./aim { Aim }
import ./changes
import ./clock
import ./hint { Card }
import ./session
import ./stage
import ./wording
import ./works { Work }

// This many plans are tried between one frame and the next.
const tries_a_frame = 3

// An offer only stands for the edition of the drill that it was worked out for.
data Offer { work: Work, edition: Int }

var offer: Offer? = none

pub live work: Work? = if @offer is some(offer) and offer.edition == session.edition {
  offer.work
} else {
  none
}

pub action ask() {
  skip if running

  @offer = none
  edition = session.edition
  var search = Search(session.drill, clock.open_minute), tries = 0
  while search.try_next(session.drill) {
    tries += 1
    if tries % tries_a_frame == 0 { _ = await Window.next_frame() }
    if session.edition != edition { return }
  }

  advice = search.best
    else return toasts.show("No single work would help now. Go back to the siren, or undo one.")
  @offer = Offer { work: advice.work, edition }
  stage.show_all()
}

pub view Suggestion(offered: Work) {
  live outcome = wording.outcome(session.drill, offered, clock.open_minute)

  <Card id="suggestion" at={Aim.of_work(offered).position(session.drill)}>
    <div class="suggestion" role="status">
      <b>{wording.order(session.drill, offered)}</b>
      <p class.good={@outcome.tone == :good}>{@outcome.text}</p>
      <div class="row">
        <button class="primary small" autofocus on.click={changes.toggle(offered)}>"Do it"</button>
        <button class="ghost small" on.click={@offer = none}>"Not now"</button>
      </div>
    </div>
  </Card>
}
