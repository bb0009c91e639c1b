// Puts what's on the map, and what a work or an order would do, into words.
import ./aim { Aim }
import ./drill { Drill }
import ./layout
import ./network { Minute, PlaceId, high_water }
import ./orders { Orders }
import ./playhead { time_of_day }
import ./roads { Road }
import ./routes
import ./works { Work }

pub data Caption { title: Text, facts: Text }

pub type Tone = good | neutral | bad

pub data Outcome { tone: Tone, text: Text }

pub fn kilometers(meters: Int) -> Text { "{(F64(meters) / 1000.0).to_fixed(1)} km" }

pub fn caption(drill: Drill, aim: Aim) -> Caption {
  match aim {
    :site(id) => site_caption(drill, id)
    :road(id) => road_caption(drill, id)
    :loose(_, _) => Caption {
      title: "New causeway",
      facts: "End it on another dot, or on a hilltop.",
    }
    :joining(start, end) => causeway_caption(drill, start, end)
  }
}

fn site_caption(drill: Drill, id: PlaceId) -> Caption {
  (site, place) = (drill.island.sites[id], drill.plan.network.places[id])
  match site.kind {
    :junction => Caption { title: "Junction", facts: "Drag from here to draw a causeway." }
    :hilltop if place.beds == 0 => Caption {
      title: site.name,
      facts: "It has room for {layout.opened_beds.with_commas()}.",
    }
    :hilltop => Caption {
      title: site.name,
      facts: "{drill.plan.beds_taken[id].with_commas()} of its {place.beds.with_commas()} beds are booked.",
    }
    :neighborhood => Caption {
      title: site.name,
      facts: "{residents_and_cut_off(drill, id)} Drag from here to draw a causeway.",
    }
  }
}

pub fn residents_and_cut_off(drill: Drill, home: PlaceId) -> Text {
  residents = drill.plan.network.places[home].residents()
  cut_off = routes.cut_off_minutes(drill.plan.network)[home]
  "{residents.with_commas()} residents, cut off at {time_of_day(cut_off)}."
}

fn road_caption(drill: Drill, id: Size) -> Caption {
  road = drill.roads[id]
  capacity = road.grade.capacity
  full = minutes_full(drill, id)
  busy = if full > 0 { " Fully booked for {full.with_noun("minute", "minutes")}." } else { "" }
  Caption {
    title: road.grade.label,
    facts: "Each lane takes {capacity} a minute. {flooding(drill, road)}{busy}",
  }
}

// This goes by the road's fuller direction, and a one-way road is only full when both lanes are.
fn minutes_full(drill: Drill, road: Size) -> Int {
  capacity = drill.roads[road].grade.capacity
  (out_lane, back_lane) = layout.lanes_of(road)
  (out, back) = (drill.plan.logs[out_lane].entering, drill.plan.logs[back_lane].entering)
  if drill.works.one_way_toward(road) is none {
    return max(out.count(people => people == capacity), back.count(people => people == capacity))
  }

  List
    .filled_by(out.size, minute => out[minute] + back[minute])
    .count(people => people == capacity * 2)
}

fn causeway_caption(drill: Drill, start: PlaceId, end: PlaceId) -> Caption {
  work = drill.causeway_between(start, end)
    else return Caption { title: "New causeway", facts: "These two are joined already." }
  road = roads.causeway(drill.island.sites, start, end)
  Caption {
    title: "New causeway",
    facts: "{kilometers(drill.works.meters_of(work))}. {flooding(drill, road)}",
  }
}

fn flooding(drill: Drill, road: Road) -> Text {
  minute = road.floods_at(drill.works.sea)
  if minute == high_water { "It stays dry." } else { "It floods at {time_of_day(minute)}." }
}

// What toggling the work would do, as an order.
pub fn order(drill: Drill, work: Work) -> Str {
  is_there = drill.works.all.has(work)
  match work {
    :shelter(_) => if is_there { "Close the shelter" } else { "Open the shelter" }
    :one_way(_, _) => if is_there { "Make it two-way again" } else { "Reverse the inbound lane" }
    :causeway(_, _) => if is_there { "Take it down" } else { "Build the causeway" }
  }
}

// Plans the evacuation with the work toggled, to see what would come of it.
pub fn outcome(drill: Drill, work: Work, minute: Minute) -> Outcome {
  changed = drill.toggled(work, minute) catch objection {
    return Outcome { tone: :bad, text: objection.message }
  }

  if changed.revised_at < minute {
    return Outcome { tone: :neutral, text: "The drill would start again." }
  }

  of_gain(drill.without_a_plan() - changed.without_a_plan())
}

pub fn outcome_of_orders(drill: Drill, home: PlaceId, orders: Orders, minute: Minute) -> Outcome {
  changed = drill.ordered(home, orders, minute) catch objection {
    return Outcome { tone: :bad, text: objection.message }
  }

  of_gain(drill.without_a_plan() - changed.without_a_plan())
}

pub fn of_gain(gain: Int) -> Outcome {
  if gain > 0 {
    return Outcome { tone: :good, text: "{gain.with_commas()} more would have a plan." }
  }

  if gain < 0 {
    return Outcome { tone: :bad, text: "{(-gain).with_commas()} fewer would have a plan." }
  }

  Outcome { tone: :neutral, text: "It wouldn't change how many have a plan." }
}
