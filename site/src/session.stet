// What the page is showing: an island's drill, and what's picked out on it. Its time is in
// clock.stet, and changes.stet makes the class's changes to it.
import ./aim { Aim }
import ./atlas { Chart }
import ./drill { Drill }
import ./island { Island }
import ./network { Minute, PlaceId }
import ./saves
import ./works { Works }

pub var chart = Chart.holmsea
pub var drill = saved_drill(Chart.holmsea)
pub var aim: Aim? = none

// The neighborhood whose sheet is open.
pub var sheet_home: PlaceId? = none

// This goes up whenever the drill is replaced, which is much quicker to notice than a change in it.
pub var edition = 0

pub live without_a_plan = @drill.without_a_plan()
pub live last_arrival: Minute = @drill.plan.groups.map(group => group.arrives_at()).max() else 0

pub fn show_island(next: Chart) {
  (@chart, @aim, @sheet_home) = (next, none, none)
  adopt(saved_drill(next))
}

pub fn revise(take works: Works, minute: Minute) { adopt(@drill.revised(works, minute)) }

pub fn aim_at(next: Aim?) {
  if next != @aim { @aim = next }
}

pub fn show_sheet(home: PlaceId?) { @sheet_home = home }

fn saved_drill(chosen: Chart) -> Drill {
  Drill.of_works(saves.load(chosen, Frozen.of(Island(chosen.seed))))
}

fn adopt(take next: Drill) {
  // An aim names a road by its number, which may now be another's.
  if next.roads.size != @drill.roads.size { @aim = none }
  @drill = next
  @edition += 1
}
