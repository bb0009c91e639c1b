// Why a revision that spares the groups that have left has room for them all.
part of plan

proof fn spared_lanes_carry_the_same(
  before: Network,
  group: Group,
  after: Network,
  kept: Group,
  id: Int,
  new_id: Int,
) {
  require is_same_trip(before, group, after, kept), is_spared(before, group, after)
  require is_lane_spared(before, id, after, new_id)

  claim every minute in 0..=high_water {
    rules.enters(kept.legs, new_id, minute) == rules.enters(group.legs, id, minute)
  }

  claim every is_reversed: Bool {
    every minute in 0..=high_water {
      rules.drives(kept.legs, new_id, is_reversed, minute)
        == rules.drives(group.legs, id, is_reversed, minute)
    }
  }
}

// The groups that are kept use no more of any home, shelter or spared lane than `groups` did.
spec fn uses_no_more(before: Network, groups: [Group], after: Network, kept: [Group]) -> Bool {
  opaque
  every place in 0..before.places.size {
    coming_from(kept, place) <= coming_from(groups, place)
      and bound_for(kept, place) <= bound_for(groups, place)
      and every minute in 0..=high_water {
        leaving_from(kept, place, minute) <= leaving_from(groups, place, minute)
      }
  }
    and every id in 0..before.lanes.size {
      every new_id in 0..after.lanes.size {
        if is_lane_spared(before, id, after, new_id) { is_no_busier(groups, id, kept, new_id) }
      }
    }
}

spec fn is_no_busier(groups: [Group], id: Int, kept: [Group], new_id: Int) -> Bool {
  every minute in 0..=high_water {
    traffic(kept, new_id, minute) <= traffic(groups, id, minute) and every is_reversed: Bool {
      if is_busy(kept, new_id, is_reversed, minute) { is_busy(groups, id, is_reversed, minute) }
    }
  }
}

proof fn dropping_uses_no_more(
  before: Network,
  groups: [Group],
  group: Group,
  after: Network,
  kept: [Group],
) {
  require uses_no_more(before, groups, after, kept)

  claim uses_no_more(before, groups + [group], after, kept)
}

proof fn keeping_uses_no_more(
  before: Network,
  groups: [Group],
  group: Group,
  after: Network,
  kept: [Group],
  next: Group,
) {
  require uses_no_more(before, groups, after, kept)
  require is_same_trip(before, group, after, next), is_spared(before, group, after)

  claim uses_no_more(before, groups + [group], after, kept + [next])

  prove every id in 0..before.lanes.size {
    every new_id in 0..after.lanes.size {
      if is_lane_spared(before, id, after, new_id) {
        is_no_busier(groups + [group], id, kept + [next], new_id)
      }
    }
  } by {
    spared_lanes_carry_the_same(before, group, after, next, id, new_id)
  }
}

proof fn spared_group_fits(
  before: Network,
  groups: [Group],
  group: Group,
  after: Network,
  kept: [Group],
  next: Group,
) {
  require uses_no_more(before, groups, after, kept), can_take(before, groups, group)
  require is_same_trip(before, group, after, next), is_spared(before, group, after)

  claim can_take(after, kept, next) and has_its_reversals(after, next.legs)

  prove every k, leg in group.legs { is_lane_spared(before, leg.lane, after, next.legs[k].lane) }
  prove every k, leg in group.legs { is_no_busier(groups, leg.lane, kept, next.legs[k].lane) }
  prove is_unbroken(after, next.home, next.legs, next.shelter)

  spared_homes_have_the_people(before, groups, group, after, kept)
}

proof fn spared_homes_have_the_people(
  before: Network,
  groups: [Group],
  group: Group,
  after: Network,
  kept: [Group],
) {
  require uses_no_more(before, groups, after, kept), is_spared(before, group, after)
  require has_dry_homes(before, groups, group.home, departure(group), group.people)

  claim has_dry_homes(after, kept, group.home, departure(group), group.people)
  claim residents_of(after.places[group.home]) >= residents_of(before.places[group.home])

  spec (was, now) = (before.places[group.home], after.places[group.home])
  prove every k, home in now.homes {
    leaving_from(kept, group.home, home.floods_at)
      <= leaving_from(groups, group.home, was.homes[k].floods_at)
  }
}
