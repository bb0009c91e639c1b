// Why the planner's one pass through each neighborhood's minutes leaves out nobody who has a route.
part of planner

spec fn is_staggered(groups: [Group], home: Int, from: Int, until: Int) -> Bool {
  every k, group in groups {
    group.home == home
      and from <= departure(group) < until
      and every earlier in groups[..k] { departure(earlier) <= departure(group) }
  }
}

spec fn stays_stuck(network: Network, groups: [Group], home: Int, from: Int, until: Int) -> Bool {
  every minute in from..until { is_stuck(network, groups, home, minute) }
}

// A booking only ever takes room away.
proof fn bookings_free_nobody(
  network: Network,
  earlier: [Group],
  later: [Group],
  home: Int,
  from: Int,
  until: Int,
) {
  require later.starts_with(earlier)

  claim if stays_stuck(network, earlier, home, from, until) {
    stays_stuck(network, later, home, from, until)
  }

  prove every group: Group {
    if can_take(network, later, group) { can_take(network, earlier, group) }
  }
}

proof fn empty_or_cut_off_is_stuck(plan: Plan, home: Int, minute: Int) {
  require 0 <= home < plan.network.places.size

  claim if plan.network.places[home].homes.is_empty()
      or minute >= routes.cut_off_minutes(plan.network)[home] {
    is_stuck(plan.network, plan.groups, home, minute)
  }

  prove every group: Group {
    if can_take(plan.network, plan.groups, group)
        and follows_the_signs(plan.network, group.legs)
        and follows_its_orders(plan.network, group) {
      departure(group) < routes.cut_off_minutes(plan.network)[group.home]
    }
  } by {
    routes.nobody_leaves_once_cut_off(plan.network, plan.groups, group)
  }
}
