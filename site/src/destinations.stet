// Where a neighborhood's people go, and why some have no plan.
import fields
import ./network { Group, Minute, PlaceId }
import ./plan { Plan }
import ./routes
import ./rules { bound_for, departure, is_allowed }

// `first` and `last` are the minutes in which people leave home for the shelter.
pub data Destination { shelter: PlaceId, people: Int, first: Minute, last: Minute }

pub Destination is fields.Fields

pub table Reason | text: Str {
  told_to_wait   | "It's told to wait until it's cut off."
  no_beds        | "No beds are left where it may go."
  no_road        | "Beds are free, but no road with room reaches them in time."
}

// This includes those who have left.
pub fn of_home(plan: Plan, home: PlaceId) -> List<Destination> {
  claim every row in result { sums_up(row, plan.groups, home) }

  // Each shelter that anyone goes to is listed, and only once.
  claim every group in plan.groups {
    if group.home == home {
      any row in result { row.shelter == group.shelter }
    }
  }

  claim every k in 1..result.size { result[k - 1].shelter < result[k].shelter }

  var rows = List<Destination>()
  for shelter in 0..plan.network.places.size {
    invariant every group in plan.groups {
      if group.home == home and group.shelter < shelter {
        any row in rows { row.shelter == group.shelter }
      }
    }

    if between(plan.groups, home, shelter) is some(row) { rows.push(row) }
  }

  rows
}

spec fn goes(group: Group, home: Int, shelter: Int) -> Bool {
  group.home == home and group.shelter == shelter
}

spec fn sums_up(row: Destination, groups: [Group], home: Int) -> Bool {
  row.people == groups.sum(group => if goes(group, home, row.shelter) { group.people } else { 0 })
    and every group in groups {
      if goes(group, home, row.shelter) { row.first <= departure(group) <= row.last }
    }
    and any group in groups {
      goes(group, home, row.shelter) and departure(group) == row.first
    }
    and any group in groups {
      goes(group, home, row.shelter) and departure(group) == row.last
    }
}

fn between(groups: [Group], home: PlaceId, shelter: PlaceId) -> Destination? {
  claim if result is some(row) {
    row.shelter == shelter and sums_up(row, groups, home)
  } else {
    every group in groups { not goes(group, home, shelter) }
  }

  going = groups.filter(group => group.home == home and group.shelter == shelter)
  minutes = going.map(group => group.leaves_at())
  Destination {
    shelter,
    people: going.sum(group => group.people),
    first: try minutes.min(),
    last: try minutes.max(),
  }
}

// The first reason that fits, or none if everyone there has a plan.
pub fn why_unplanned(plan: Plan, home: PlaceId) -> Reason? {
  require home < plan.network.places.size

  spec told = plan.network.places[home].orders
  spec waits_too_long =
    told.wait_until is some(until) and until >= routes.cut_off_minutes(plan.network)[home]
  spec are_all_full = every id, place in plan.network.places {
    if is_allowed(told.only_to, id) { bound_for(plan.groups, id) == place.beds }
  }

  claim (result is none) == (plan.unplanned[home] == 0)
  claim if result is some(reason) {
    reason
      == (if waits_too_long {
        Reason.told_to_wait
      } else if are_all_full {
        Reason.no_beds
      } else {
        Reason.no_road
      })
  }

  if plan.unplanned[home] == 0 { return none }
  orders = plan.network.places[home].orders
  if orders.wait_until is some(until) and until >= routes.cut_off_minutes(plan.network)[home] {
    return :told_to_wait
  }

  if plan.has_free_beds(orders) { :no_road } else { :no_beds }
}
