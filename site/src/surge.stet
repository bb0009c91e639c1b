// The switch for a storm surge.
import ./session

pub view SurgeSwitch() {
  <label class="surge">
    <input
      type="checkbox"
      role="switch"
      checked={session.drill.works.sea == :surge}
      on.change={session.set_sea(if checked { :surge } else { :usual })}
    />
    "Storm surge"
  </label>
}
