import ./census
import ./island { Island }
import ./samples { each_seed }

test "there's a light for each ten people on the road" {
  drill = Drill(Island(each_seed()))
  expect at_minute(drill, 0).is_empty() and at_minute(drill, 180).is_empty()
  for minute in 1..180 by 7 {
    expect at_minute(drill, F32(minute)).size * 10 == census.count(drill.plan, minute).moving
  }
}

test "lights move smoothly from lane to lane, and end at their shelter" {
  drill = Drill(Island(1))
  home = drill.island.neighborhoods[0].homes[0]
  for group in drill.plan.groups.filter(one => one.leaves_at() % 10 == 3) {
    var last = home.at
    for tenth in (group.leaves_at() + 1) * 10..group.arrives_at() * 10 {
      (at, _) = position(drill, group, home, F32(tenth) / 10) else panic("it's on the road")
      expect last == home.at or (at - last).length() < 1
      last = at
    }

    expect (last - drill.island.sites[group.shelter].at).length() < 1
  }
}
