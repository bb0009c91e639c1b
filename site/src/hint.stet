// A card beside whatever is aimed at, which says what it is and what a work there would do.
import shading { Vec2 }
import widgets/floating
import ./aim { Aim }
import ./clock
import ./session
import ./stage
import ./wording

pub view Hint(aim: Aim) {
  live caption = wording.caption(session.drill, aim)
  live work = aim.work(session.drill)
  live outcome = @work.map(one => wording.outcome(session.drill, one, clock.open_minute))

  <Card id="hint" at={aim.position(session.drill)}>
    <b>{@caption.title}</b>
    <p class="facts">{@caption.facts}</p>
    if @work is some(work) and @outcome is some(outcome) {
      <p class="order">{wording.order(session.drill, work)}</p>
      <p class="outcome {outcome.tone.name}">{outcome.text}</p>
    } else if aim.home(session.drill) is some(home) and home != session.sheet_home {
      <p class="order">"Open its sheet"</p>
    }
  </Card>
}

// The map is at the window's top left corner, so a point on it is the same point in the window.
pub view Card(id: HtmlName, at: Vec2, children: view()) {
  live point = stage.viewport.to_screen(at).to_f64()

  <floating.Panel
    id={id}
    anchor={:point(@point.x, @point.y)}
    placement={floating.Placement { side: :top, align: :center, gap: 34 }}
    popup_class="map-card"
  >
    <div class="hint">children()</div>
  </floating.Panel>
}
