// The names on the map, with each shelter's beds, and each neighborhood's orders and people with no
// plan.
import shading { Vec2, vec2 }
import ./census
import ./clock
import ./drill { Drill }
import ./geometry { bounds_of }
import ./homes { Neighborhood }
import ./layout
import ./name_tags { Patch, Side, Tag }
import ./order_marks { OrderMarks }
import ./session
import ./site_art
import ./stage

pub view Labels() {
  // On a small map the names would cover the island, so most of them wait for a closer look.
  if stage.viewport.scale() < 4.5 { <FewLabels/> } else { <AllLabels/> }
}

view AllLabels() {
  <ul class="labels" aria-label="Places">
    for id, site in session.drill.island.sites key id {
      if site.kind == :junction { continue }
      side = session.chart.side_of_name(id)
      <Label
        place={id}
        at={stage.viewport.to_screen(anchor(session.drill, id, side))}
        class={side.name}
      >
        if site.kind == :hilltop {
          <Beds hilltop={id}/>
        } else {
          <OrderMarks home={id}/> <Stranded home={id}/>
        }
      </Label>
    }
  </ul>
}

// The neighborhoods that are ringed, have orders, or have their sheet open.
view FewLabels() {
  live named = session.drill.island.neighborhoods.filter(one => {
    session.drill.plan.unplanned[one.place] > 0
      or not session.drill.works.orders[one.place].is_empty()
      or session.sheet_home == one.place
  })

  live hilltops = session.drill.island.sites
    .filter(site => site.kind == :hilltop)
    .map(site => Patch.around(stage.viewport.to_screen(site.at), vec2(16, 16)))
  live patches = name_tags.arrange(@named.map(one => tag_of(one)), @hilltops, stage.viewport.size)

  <ul class="labels crowded" aria-label="Places">
    for k, one in @named key one.place {
      patch = @patches[k]
      <Label place={one.place} at={vec2((patch.low.x + patch.high.x) / 2, patch.low.y)}>
        <OrderMarks home={one.place}/>
      </Label>
    }
  </ul>
}

// The width is a guess that leaves a little to spare, since nothing is measured.
fn tag_of(neighborhood: Neighborhood) -> Tag {
  (site, orders) =
    (session.drill.island.sites[neighborhood.place], session.drill.works.orders[neighborhood.place])
  (low, high) = extent_of(session.drill, neighborhood)
  marks = [orders.wait_until, orders.only_to].count(order => order is not none)
  Tag {
    homes: Patch { low: stage.viewport.to_screen(low), high: stage.viewport.to_screen(high) },
    width: F32(site.name.size * 6 + marks * 13 + 10),
    side: session.chart.side_of_name(neighborhood.place),
  }
}

// The corners of the ground that a neighborhood's name keeps off, round its dot and its homes.
fn extent_of(drill: Drill, neighborhood: Neighborhood) -> (Vec2, Vec2) {
  dot = drill.island.sites[neighborhood.place].at
  (low, high) = bounds_of(neighborhood.homes.map(home => home.at))
  (low.min(dot) - 0.9, high.max(dot) + 0.9)
}

// It hangs from the point `at` on the screen, as labels.css says.
view Label(place: Size, at: Vec2, children: view(), ...li) {
  live site = session.drill.island.sites[place]

  <li
    class={@site.kind.name}
    class.ringed={session.drill.plan.unplanned[place] > 0}
    class.picked-out={session.sheet_home == place}
    style.left="{F64(at.x).round()}px"
    style.top="{F64(at.y).round()}px"
    ...
  >
    <b>{@site.name}</b>
    children()
  </li>
}

// A label hangs under the lanterns that its shelter would have if it were full, or under or
// beside its neighborhood's homes so as not to hide any.
fn anchor(drill: Drill, place: Size, side: Side) -> Vec2 {
  (site, beds) = (drill.island.sites[place], drill.plan.network.places[place].beds)
  neighborhood = drill.island.neighborhoods.first_where(one => one.place == place)
    else return site.at + vec2(0, site_art.camp_radius(F32(beds)) + 0.3)
  (_, southeast) = extent_of(drill, neighborhood)
  side.anchor(site.at, southeast)
}

view Beds(hilltop: Size) {
  live beds = session.drill.plan.network.places[hilltop].beds
  live inside = census.sheltered_at(session.drill.plan, hilltop, clock.minute)

  if @beds > 0 {
    <small class="open">"{@inside.with_commas()} / {@beds.with_commas()}"</small>
  } else {
    <small>"{layout.opened_beds.with_commas()} beds, closed"</small>
  }
}

view Stranded(home: Size) {
  live people = session.drill.plan.unplanned[home]

  if @people > 0 { <small class="stranded">{@people.with_commas()}</small> }
}
