// Which home each group's people come from. It's worked out afresh from the plan, since a group
// that's booked later may leave sooner, and then takes the lower homes.
import ./network { Dwelling, Minute, PlaceId, high_water }
import ./plan { Plan, people_from }
import ./rules { departure, leaving_from, residents_above }

part proofs/parties

// The people of one group who come from one home. `group` is a position in the plan's groups, and
// `home` in the place's homes. `first` is how many of the group come from lower homes.
pub data Party { group: Size, home: Size, leaves_at: Minute, first: Size, people: Size }
  where people > 0

// How many of this home's people have a plan.
pub spec fn gone_from(parties: [Party], home: Int) -> Int {
  parties.sum(party => if party.home == home { party.people } else { 0 })
}

// How many people leave in this minute or a later one.
spec fn going_from(parties: [Party], minute: Int) -> Int {
  parties.sum(party => if party.leaves_at >= minute { party.people } else { 0 })
}

spec fn leave_dry_homes(parties: [Party], homes: [Dwelling]) -> Bool {
  every party in parties {
    party.home < homes.size and party.leaves_at < homes[party.home].floods_at
  }
}

// Nobody leaves before someone from a lower home does, or while a lower home is dry and has people
// who never leave.
spec fn go_lowest_first(parties: [Party], homes: [Dwelling]) -> Bool {
  every n, party in parties {
    every earlier in parties[..n] {
      earlier.home <= party.home and earlier.leaves_at <= party.leaves_at
    } and are_done_with(parties, homes, party.home, party.leaves_at)
  }
}

// Whether each home that's lower than `home` is emptied, or has flooded by this minute.
spec fn are_done_with(parties: [Party], homes: [Dwelling], home: Int, minute: Int) -> Bool {
  every k, lower in homes {
    k >= home or lower.floods_at <= minute or gone_from(parties, k) == lower.residents
  }
}

// A place's parties, in the order in which they leave.
pub fn of_place(plan: Plan, place: PlaceId) -> List<Party> {
  require place < plan.network.places.size

  // Nobody leaves a home once it has flooded, and no home sends more people than it has.
  claim leave_dry_homes(result, plan.network.places[place].homes)
  claim every k, home in plan.network.places[place].homes { gone_from(result, k) <= home.residents }

  // Everyone who's booked has a home to come from, so it never runs out of homes.
  claim every minute in 0..=high_water {
    going_from(result, minute) == leaving_from(plan.groups, place, minute)
  }

  claim never panics

  // They come from the lowest home that's dry and has people, and then from the next.
  claim go_lowest_first(result, plan.network.places[place].homes)

  (homes, leaving) = (plan.network.places[place].homes, plan.leaving(place))
  var parties = List<Party>(), home = 0, taken = 0
  spec var now = 0
  for n, group in leaving {
    invariant is_filled_up_to(parties, homes, home, taken, now)
    invariant n == leaving.size or now <= departure(plan.groups[leaving[n]])
    invariant waiting(plan, leaving[n..], 0) + taken
      <= homes[home..].sum(higher => higher.residents)
    invariant every minute in 0..=high_water {
      going_from(parties, minute) == waiting(plan, leaving[..n], minute)
    }

    (leaves_at, everyone) = (plan.groups[group].leaves_at(), plan.groups[group].people)
    spec now = leaves_at
    var first = 0
    while first < everyone {
      invariant 0 <= first <= everyone and is_filled_up_to(parties, homes, home, taken, leaves_at)
      invariant waiting(plan, leaving[n..], 0) - first + taken
        <= homes[home..].sum(higher => higher.residents)
      invariant every minute in 0..=high_water {
        going_from(parties, minute)
          == waiting(plan, leaving[..n], minute) + (if leaves_at >= minute { first } else { 0 })
      }

      prove waiting(plan, leaving[n..], 0) >= everyone
      prove home < homes.size
      if taken == homes[home].residents or homes[home].floods_at <= leaves_at {
        proof the_rest_fit_above(plan, place, leaving, n, home)
        (home, taken) = (home + 1, 0)
        continue
      }

      people = min(everyone - first, homes[home].residents - taken)
      party = Party { group, home, leaves_at, first, people }
      proof filling_keeps_the_order(parties, homes, taken, party)
      parties.push(party)
      first += people
      taken += people
    }
  }

  parties
}

// For each home, the minute in which the last of its people leave, or none if some have no plan.
pub fn emptied_at(homes: [Dwelling], parties: [Party]) -> List<Minute?> {
  claim result.size == homes.size
  claim every k, entry in result {
    if entry is some(minute) {
      gone_from(parties, k) >= homes[k].residents and is_last_out(parties, k, minute)
    } else {
      gone_from(parties, k) < homes[k].residents
    }
  }

  var gone = List.filled(homes.size, 0), latest: List<Minute> = List.filled(homes.size, 0)
  for n, party in parties {
    invariant every k in 0..homes.size { gone[k] == gone_from(parties[..n], k) }
    invariant every k in 0..homes.size {
      every done in parties[..n] { done.home != k or done.leaves_at <= latest[k] }
    }

    invariant every k in 0..homes.size {
      (gone[k] == 0 and latest[k] == 0)
        or any done in parties[..n] { done.home == k and done.leaves_at == latest[k] }
    }

    gone[party.home] += party.people
    latest[party.home] = max(latest[party.home], party.leaves_at)
  }

  List.filled_by(homes.size, k => if gone[k] < homes[k].residents { none } else { some(latest[k]) })
}

pub spec fn is_last_out(parties: [Party], home: Int, minute: Int) -> Bool {
  every party in parties { party.home != home or party.leaves_at <= minute }
    and any party in parties { party.home == home and party.leaves_at == minute }
}
