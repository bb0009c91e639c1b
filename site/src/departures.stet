// Each neighborhood's share of the plan, in the order in which the planner takes them.
import fields
import ./drill { Drill }
import ./network { Minute, PlaceId, high_water }
import ./planner
import ./routes

// `leaving` has the number of people who leave home in each minute.
pub data Departures {
  place: PlaceId,
  name: Text,
  leaving: List<Int>,
  wait_until: Int?,
  cut_off: Minute,
  unplanned: Int,
}

pub Departures is fields.Fields

pub fn of_drill(drill: Drill) -> List<Departures> {
  cut_off = routes.cut_off_minutes(drill.plan.network)
  planner.by_urgency(drill.plan.network, cut_off).map(place => {
    var leaving = List.filled(high_water + 1, 0)
    for group in drill.plan.groups {
      if group.home == place { leaving[group.leaves_at()] += group.people }
    }

    Departures {
      place,
      name: drill.island.sites[place].name,
      leaving,
      wait_until: drill.works.orders[place].wait_until,
      cut_off: cut_off[place],
      unplanned: drill.plan.unplanned[place],
    }
  })
}
