// A card beside whatever is aimed at, which says what it is and what a work there would do.
import shading { Vec2 }
import ./aim { Aim }
import ./session
import ./stage
import ./wording

pub view Hint(aim: Aim) {
  live caption = wording.caption(session.drill, aim)
  live work = aim.work(session.drill)
  live outcome = @work.map(one => wording.outcome(session.drill, one, session.open_minute))

  <Card at={aim.position(session.drill)}>
    <b>{@caption.title}</b>
    <p class="facts">{@caption.facts}</p>
    if @work is some(work) and @outcome is some(outcome) {
      <p class="order">{wording.order(session.drill, work)}</p>
      <p class="outcome {outcome.tone.name}">{outcome.text}</p>
    }
  </Card>
}

// It opens toward the middle of the map, so that it stays on it.
pub view Card(at: Vec2, children: view()) {
  live point = stage.viewport.to_screen(at).to_f64()
  live middle = stage.viewport.size.to_f64() / 2.0

  <div
    class="hint"
    class.leftward={@point.x > @middle.x}
    class.upward={@point.y > @middle.y}
    style.--x="{@point.x.round()}px"
    style.top="{@point.y.round()}px"
  >
    children()
  </div>
}
