import json
import shading { vec2 }
import test_tabs { BrowserTab, css, wait }
import ./atlas { Chart }
import ./drill { Drill }
import ./home_art
import ./island { Island }
import ./lights
import ./network { PlaceId }
import ./samples {
  beacon_hill, chapel_down, cockle_bay_junction, holmsea, mussel_row, mussel_row_junction,
  netherwick, on_road, one_way_from, open_sea, raven_law, raven_law_junction, reedham, road_between,
  windmill_top,
}
import ./viewer {
  color_at, go_to, is_red, look, on_canvas, open_at, point_at, press_on, restarted_by_a_lost_work,
  standing, verdict,
}
import ./works { Work }

with test_tabs

test "a tap on a hilltop opens its shelter and clears rings, and Undo brings them back" {
  set_time_limit(5m)
  (tab, drill) = (open_at(0), holmsea())
  hilltop = drill.island.sites[raven_law].at
  point_at(tab, hilltop)
  expect tab.texts(css(".hint > *"))
    == ["Raven Law", "It has room for 8,000.", "Open the shelter", "7,110 more would have a plan."]
  press_on(tab, hilltop)
  expect verdict(tab) == "7,360 have no plan"
  expect tab.texts(css(".tools data")) == ["1 left", "6 left", "5.0 km left"]
  look(tab)
  expect color_at(tab, hilltop + vec2(0.4, -0.3)).r > 220
  ringed = home_art.roofs(drill.toggled(:shelter(raven_law), 0)).filter(roof => roof.is_ringed())
  saved = home_art.roofs(drill).first_where(
    roof => roof.is_ringed() and ringed.all(other => (other.home.at - roof.home.at).length() > 10)
  ) else panic("the shelter helps somebody")
  expect not is_red(color_at(tab, saved.home.at + vec2(0.64, 0)))
  tab.click("Undo")
  look(tab)
  expect verdict(tab) == "14,470 have no plan"
  expect is_red(color_at(tab, saved.home.at + vec2(0.64, 0)))
}

test "a road glows under the pointer, and a tap makes it one-way, with green lights" {
  set_time_limit(5m)
  (tab, drill) = (open_at(0), holmsea())
  id = road_between(drill, mussel_row, mussel_row_junction)
  road = drill.roads[id]
  (from, to) = (road.points[5].at, road.points[6].at)
  edge = from + (to - from).normalize_or_zero().perpendicular() * (road.grade.half_width + 0.12)
  beside = edge + (edge - from) * 0.4
  point_at(tab, from)
  look(tab)
  expect color_at(tab, beside).r > 130
  press_on(tab, from)
  look(tab)
  painted = color_at(tab, edge)
  expect painted.g > painted.r + 50
  expect tab.texts(css(".tools data"))[1] == "5 left"
  go_to(tab, 15)
  look(tab)
  reversed = lights.at_minute(drill.toggled(drill.work_on_road(id), 0), 15)
    .filter(light => light.is_reversed)
  lit = color_at(tab, reversed[reversed.size / 2].at)
  expect lit.g > 230 and lit.g > lit.r
  press_on(tab, from)
  expect tab.texts(css(".tools data"))[1] == "6 left"
}

test "a drag between sites builds a causeway, and taking it down once it's used starts again" {
  set_time_limit(5m)
  (tab, sites) = (open_at(0), holmsea().island.sites)
  (start, end) = (sites[reedham].at, sites[windmill_top].at)
  middle = start.mix(end, 0.6)
  look(tab)
  before = color_at(tab, middle)
  press_on(tab, start, to: end + 1)
  expect tab.texts(css(".tools data"))[2] == "2.9 km left"
  look(tab)
  expect color_at(tab, middle).b > before.b + 30

  go_to(tab, 60)
  press_on(tab, middle)
  wait(2s)
  expect tab.is_visible(restarted_by_a_lost_work)
  expect (tab.texts(css("time"))[0], verdict(tab)) == ("18:00", "14,470 have no plan")
}

test "a late shelter helps fewer, until the clock goes back, and a third can't be opened" {
  set_time_limit(5m)
  (tab, sites) = (open_at(170), holmsea().island.sites)
  press_on(tab, sites[raven_law].at)
  expect verdict(tab) == "14,470 have no plan"
  tab.click("Back to the siren")
  expect verdict(tab) == "7,360 have no plan"
  press_on(tab, sites[chapel_down].at)
  press_on(tab, sites[windmill_top].at)
  expect tab.is_visible("There's no staff for another shelter.")
  tab.click("Clear")
  expect verdict(tab) == "14,470 have no plan"
}

test "a pinch that begins on a hilltop zooms, and builds nothing" {
  set_time_limit(5m)
  (tab, sites) = (open_at(0), holmsea().island.sites)
  ((x, y), (end_x, end_y)) =
    (on_canvas(tab, sites[windmill_top].at), on_canvas(tab, sites[reedham].at))
  tab.finger_down(css("canvas"), x, y)
  tab.finger_down(css("canvas"), x + 30.0, y, finger: 2)
  tab.finger_move(css("canvas"), end_x, end_y)
  tab.finger_up()
  tab.finger_up(finger: 2)
  expect tab.is_enabled("Zoom out") and tab.is_disabled("Undo")
}

test "a drag from a junction that the next island doesn't have ends quietly" {
  set_time_limit(5m)
  tab = open_at(0)
  tab.type("Island", "Curlew Flats")
  junction = 35
  expect junction >= holmsea().island.sites.size
  (x, y) = on_canvas(tab, Island(Chart.curlew.seed).sites[junction].at)
  tab.finger_down(css("canvas"), x, y)
  expect tab.texts(css(".hint b")) == ["Junction"]
  tab.type("Island", "Holmsea")
  tab.finger_move(css("canvas"), x + 50.0, y)
  expect tab.texts(css(".hint b")) == []
}

test "no press that began on one island builds anything on the next" {
  set_time_limit(20m)
  (tab, sites, next_sites) = (open_at(0), holmsea().island.sites, Island(Chart.long_ebb.seed).sites)
  for id, site in sites {
    tab.type("Island", "Holmsea")
    (x, y) = on_canvas(tab, site.at)
    tab.finger_down(css("canvas"), x, y)
    tab.type("Island", "Long Ebb")
    (end_x, end_y) = on_canvas(tab, next_sites[(id + 1) % next_sites.size].at)
    tab.finger_move(css("canvas"), end_x, end_y)
    tab.finger_up()
    expect tab.texts(css(".tools data")) == ["2 left", "6 left", "5.0 km left"]
  }
}

// The works that the page has saved for Holmsea.
fn saved_works(tab: BrowserTab) -> List<Work> {
  text = tab.stored(:local, "works") else panic("nothing is saved")
  json.decode<Map<Int, List<Work>>>(text).get(Chart.holmsea.seed) else panic("nothing for Holmsea")
}

// How many people are booked to drive from a site to the next.
fn driving(drill: Drill, from: PlaceId, to: PlaceId) -> Int {
  network = drill.plan.network
  drill.plan.groups
    .filter(
      group => group.legs.any(
        leg => network.entrance_of(leg) == from and network.exit_of(leg) == to
      )
    )
    .sum(group => group.people)
}

test "a tap makes a road one-way in its busier direction, even if that's downhill and does harm" {
  set_time_limit(5m)
  (tab, drill) = (open_at(0, will_look: false), holmsea())
  expect driving(drill, windmill_top, netherwick) == 1720
  expect driving(drill, netherwick, windmill_top) == 450
  point_at(tab, on_road(windmill_top, netherwick))
  expect tab.texts(css(".hint .outcome")) == ["280 fewer would have a plan."]
  press_on(tab, on_road(windmill_top, netherwick))
  expect saved_works(tab) == [one_way_from(drill, windmill_top, netherwick)]
  expect verdict(tab) == "14,750 have no plan"
}

test "a tap makes a road that nobody drives one-way uphill" {
  set_time_limit(5m)
  (tab, drill) = (open_at(0, will_look: false), holmsea())
  below: List<PlaceId> = [raven_law_junction, cockle_bay_junction]
  for junction in below {
    expect driving(drill, junction, raven_law) + driving(drill, raven_law, junction) == 0
    press_on(tab, on_road(junction, raven_law))
  }

  expect saved_works(tab) == below.map(junction => one_way_from(drill, junction, raven_law))
  expect standing(tab) == ["14,470 have no plan", "2 left", "4 left", "5.0 km left"]
}

test "a drag that ends at sea builds nothing, and nor does a tap on a standing shelter" {
  set_time_limit(5m)
  (tab, sites) = (open_at(0, will_look: false), holmsea().island.sites)
  point_at(tab, sites[raven_law].at)
  tab.pointer_down()
  point_at(tab, open_sea)
  expect tab.texts(css(".hint > *")) == ["New causeway", "End it on another dot, or on a hilltop."]
  tab.pointer_up()
  point_at(tab, sites[beacon_hill].at)
  expect tab.texts(css(".hint > *")) == ["Beacon Hill", "24,000 of its 24,000 beds are booked."]
  press_on(tab, sites[beacon_hill].at)
  expect standing(tab)[1..] == ["2 left", "6 left", "5.0 km left"] and tab.is_disabled("Undo")
}
