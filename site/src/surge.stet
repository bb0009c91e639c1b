// The switch for a storm surge, with a card that warns if it would start the drill again.
import widgets/floating
import widgets/tooltips
import ./changes
import ./clock
import ./session

// A plain tooltip would keep its first words while the clock ran on.
pub view SurgeSwitch() {
  <tooltips.HoverCard placement={floating.Placement { side: :top, align: :center }} delay={300ms}>
    view label() {
      <label class="surge">
        <input
          type="checkbox"
          role="switch"
          checked={session.drill.works.sea == :surge}
          on.change={changes.set_sea(if checked { :surge } else { :usual })}
        />
        "Storm surge"
      </label>
    }
    <Outlook/>
  </tooltips.HoverCard>
}

// This plans the drill afresh each minute, but only while the card shows.
view Outlook() {
  live would_restart =
    session.drill.with_sea(:surge, clock.open_minute).revised_at < clock.open_minute

  <p class="outlook" class.restart={@would_restart}>
    if @would_restart {
      "It would catch people who have already left, so the drill would start again."
    } else {
      "In a surge, everything floods ten minutes sooner."
    }
  </p>
}
