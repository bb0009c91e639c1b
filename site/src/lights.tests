import ./census
import ./doorsteps
import ./island { Island }
import ./network { high_water }
import ./samples { each_seed, fleet_green_held_back }

test "there's a light for each ten people on the road" {
  drill = Drill(Island(each_seed()))
  expect at_minute(drill, 0).is_empty() and at_minute(drill, 180).is_empty()
  for minute in 1..180 by 7 {
    expect at_minute(drill, F32(minute)).size * 10 == census.count(drill.plan, minute).moving
  }
}

test "lights move smoothly from lane to lane, and end at their shelter" {
  drill = Drill(Island(1))
  home = drill.island.neighborhoods[0].homes[0]
  for group in drill.plan.groups.filter(one => one.leaves_at() % 10 == 3) {
    var last = home.at
    for tenth in (group.leaves_at() + 1) * 10..group.arrives_at() * 10 {
      (at, _) = position(drill, group, home, F32(tenth) / 10) else panic("it's on the road")
      expect last == home.at or (at - last).length() < 1
      last = at
    }

    expect (last - drill.island.sites[group.shelter].at).length() < 1
  }
}

test "a light sets out from each home in each minute that the slow model says people leave it" {
  drill = fleet_green_held_back()
  moved = drill.island.neighborhoods.map(one => {
    doorsteps.move_out(
      doorsteps.homes_of(one),
      doorsteps.leaving_by_minute(drill.plan.groups, one.place),
    ) else panic("a home was wet")
  })

  for minute in 0..high_water {
    // A light that has only just set out still has its tail at its own door.
    tails = [0.2, 0.4, 0.6, 0.8, 0.99].flat_map(
      part => at_minute(drill, F32(minute) + F32(part)).map(light => light.tail)
    )
    for n, neighborhood in drill.island.neighborhoods {
      for k, home in neighborhood.homes {
        if moved[n][k][minute] > 0 { expect tails.any(tail => (tail - home.at).length() < 0.16) }
      }
    }
  }
}
