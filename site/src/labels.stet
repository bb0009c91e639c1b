// The names on the map, with each shelter's beds, and each neighborhood's orders and people with no plan.
import shading { Vec2, vec2 }
import ./census
import ./drill { Drill }
import ./layout
import ./order_marks { OrderMarks }
import ./session
import ./site_art
import ./stage

pub view Labels() {
  // On a small map the names would cover the island, so they wait for a closer look.
  <ul class="labels" class.crowded={stage.viewport.scale() < 4.5} aria-label="Places">
    for id, site in session.drill.island.sites key id {
      if site.kind == :junction { continue }
      at = stage.viewport.to_screen(anchor(session.drill, id))
      <li
        class={site.kind.name}
        style.left="{F64(at.x).round()}px"
        style.top="{F64(at.y).round()}px"
      >
        <b>{site.name}</b>
        if site.kind == :hilltop { <Beds hilltop={id}/> } else { <OrderMarks home={id}/> <Stranded home={id}/> }
      </li>
    }
  </ul>
}

// A label hangs under the lanterns that its shelter would have if it were full, or under its
// neighborhood's homes so as not to hide any.
fn anchor(drill: Drill, place: Size) -> Vec2 {
  (site, beds) = (drill.island.sites[place], drill.plan.network.places[place].beds)
  neighborhood = drill.island.neighborhoods.first_where(one => one.place == place)
    else return site.at + vec2(0, site_art.camp_radius(F32(beds)) + 0.3)
  var south = site.at.y
  for home in neighborhood.homes { south = max(south, home.at.y) }
  vec2(site.at.x, south + 0.9)
}

view Beds(hilltop: Size) {
  live beds = session.drill.plan.network.places[hilltop].beds
  live inside = census.sheltered_at(session.drill.plan, hilltop, session.minute)

  if @beds > 0 {
    <small class="open">"{@inside.with_commas()} / {@beds.with_commas()}"</small>
  } else {
    <small>"{layout.opened_beds.with_commas()} beds, closed"</small>
  }
}

view Stranded(home: Size) {
  live people = session.drill.plan.unplanned[home]

  if @people > 0 { <small class="stranded">{@people.with_commas()}</small> }
}
