// Why going up through the homes finds a dry one for everyone who's booked.
part of parties

// The people in these groups who leave in this minute or a later one.
spec fn waiting(plan: Plan, ids: [Size], minute: Int) -> Int {
  ids.sum(id => people_from(plan.groups, id, minute))
}

// The parties have got as far as `home`, and `taken` of its people, by the minute `now`.
spec fn is_filled_up_to(
  parties: [Party],
  homes: [Dwelling],
  home: Int,
  taken: Int,
  now: Int,
) -> Bool {
  0 <= home <= homes.size
    and taken >= 0
    and gone_from(parties, home) == taken
    and every party in parties { party.home <= home and party.leaves_at <= now }
    and every k, one in homes { gone_from(parties, k) <= one.residents }
    and are_done_with(parties, homes, home, now)
    and leave_dry_homes(parties, homes)
    and go_lowest_first(parties, homes)
}

proof fn filling_keeps_the_order(parties: [Party], homes: [Dwelling], taken: Int, party: Party) {
  require is_filled_up_to(parties, homes, party.home, taken, party.leaves_at),
    party.home < homes.size
  require party.leaves_at < homes[party.home].floods_at,
    taken + party.people <= homes[party.home].residents

  claim is_filled_up_to(parties + [party], homes, party.home, taken + party.people, party.leaves_at)
}

// Once a home has flooded, the groups that are still to go fit in the higher ones.
proof fn the_rest_fit_above(plan: Plan, place: Int, leaving: [Size], n: Int, home: Int) {
  require 0 <= place < plan.network.places.size, 0 <= home < plan.network.places[place].homes.size
  require 0 <= n < leaving.size and leaving[n] < plan.groups.size
  require every id in leaving[n..] {
    id < plan.groups.size and departure(plan.groups[id]) >= departure(plan.groups[leaving[n]])
  }

  require every minute in 0..=high_water {
    waiting(plan, leaving, minute) == leaving_from(plan.groups, place, minute)
  }

  spec floods_at = plan.network.places[place].homes[home].floods_at
  claim if floods_at <= departure(plan.groups[leaving[n]]) {
    waiting(plan, leaving[n..], 0) <= residents_above(plan.network.places[place], home)
  }

  if floods_at <= departure(plan.groups[leaving[n]]) {
    prove waiting(plan, leaving, floods_at)
      == waiting(plan, leaving[..n], floods_at) + waiting(plan, leaving[n..], floods_at)
  }
}
