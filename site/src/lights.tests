import random
import ./census
import ./doorsteps
import ./geometry { distance_to_line }
import ./island { Island }
import ./network { high_water }
import ./orders { Orders }
import ./samples {
  drill_on, each_chart, each_seed, fleet_green_held_back, holmsea, random_orders,
  tern_quay_junction, withy_cross,
}
import ./tide { Sea }

test "there's a light for each ten people on the road" {
  drill = Drill(Island(each_seed()))
  expect at_minute(drill, 0).is_empty() and at_minute(drill, 180).is_empty()
  for minute in 1..180 by 7 {
    expect at_minute(drill, F32(minute)).size * 10 == census.count(drill.plan, minute).moving
  }
}

test "lights move smoothly from lane to lane, and end at their shelter" {
  drill = Drill(Island(1))
  home = drill.island.neighborhoods[0].homes[0]
  for group in drill.plan.groups.filter(one => one.leaves_at() % 10 == 3) {
    var last = home.at
    for tenth in (group.leaves_at() + 1) * 10..group.arrives_at() * 10 {
      (at, _) = position(drill, group, home, F32(tenth) / 10) else panic("it's on the road")
      expect last == home.at or (at - last).length() < 1
      last = at
    }

    expect (last - drill.island.sites[group.shelter].at).length() < 1
  }
}

test "a light sets out from each home in each minute that the slow model says people leave it" {
  drill = fleet_green_held_back()
  moved = drill.island.neighborhoods.map(one => {
    doorsteps.move_out(
      doorsteps.homes_of(one),
      doorsteps.leaving_by_minute(drill.plan.groups, one.place),
    ) else panic("a home was wet")
  })

  for minute in 0..high_water {
    // A light that has only just set out still has its tail at its own door.
    tails = [0.2, 0.4, 0.6, 0.8, 0.99].flat_map(
      part => at_minute(drill, F32(minute) + F32(part)).map(light => light.tail)
    )
    for n, neighborhood in drill.island.neighborhoods {
      for k, home in neighborhood.homes {
        if moved[n][k][minute] > 0 { expect tails.any(tail => (tail - home.at).length() < 0.16) }
      }
    }
  }
}

fn is_on(light: Light, strip: Strip) -> Bool {
  distance_to_line(light.at, strip.from.at, strip.to.at) < strip.half_width + 0.12
}

// Only the time matters to which lights are shown.
fn scene_at(minute: F32, reading: Int) -> Scene {
  camera = shading.Camera2d { top_left: Vec2.zero(), size: shading.vec2(1, 1) }
  Scene { camera, pixel: 1, minute, reading: F32(reading), tide: 0, highest_tide: 0, seconds: 0 }
}

// A dry strip is drawn over a flooded one.
fn expect_no_light_on_water(drill: Drill) {
  strips = road_art.strips(drill)
  for reading in 1..=high_water {
    wet = strips.filter(strip => strip.sinks_at < F32(reading))
    dry = strips.filter(strip => strip.sinks_at >= F32(reading))
    for part in [0.001, 0.5, 1.0] {
      for light in shown(drill, strips, scene_at(F32(reading - 1) + F32(part), reading)) {
        expect not wet.any(strip => is_on(light, strip)) or dry.any(strip => is_on(light, strip))
      }
    }
  }
}

test "those who leave Tern Quay aren't seen crossing a flooded causeway on the way from their doors" {
  drill = holmsea().with_sea(:surge, 0).toggled(:causeway(withy_cross, tern_quay_junction), 0)
  expect_no_light_on_water(drill.ordered(withy_cross, Orders { wait_until: 89 }, 0))
}

test "whatever is built or ordered, no light is ever on a stretch that looks flooded" {
  set_time_limit(5m)
  (chart, sea) = (each_chart(), each(Sea.usual, Sea.surge))
  var drill = drill_on(chart).with_sea(sea, 0), rng = random.new(1)
  for _ in 0..3 {
    expect_no_light_on_water(drill)
    for _ in 0..4 {
      (home, given) = random_orders(drill, edit rng)
      drill = drill.ordered(home, given, 0)
      work = drill.causeway_between(home, rng.below(drill.island.sites.size)) else continue
      drill = drill.toggled(work, 0) catch _ { continue }
    }
  }
}
