// Looks for a work that would help, by planning the evacuation with each in turn. It takes the best
// of the thrifty ones, and only tries the rest if none of those helps.
import ./drill { Drill }
import ./network { Minute }
import ./works { Work }

// Longer causeways would use up the allowance too quickly.
const longest_causeway = 2700

// `gain` is how many more people the work gives a plan. Works often tie once the beds run out, and
// then the one that leaves fewer people on detours is better.
pub data Advice { work: Work, gain: Int, on_detours: Int }

fn Advice.beats(self, other: Advice?) -> Bool {
  rival = other else return @gain > 0
  @gain > rival.gain or (@gain == rival.gain and @on_detours < rival.on_detours)
}

// The search goes a work at a time, so that the page can keep drawing meanwhile.
pub type Search {
  minute: Minute,
  untried: List<Work>,
  last_resorts: List<Work>,
  pub readonly best: Advice? = none,
}

pub fn Search.new(drill: Drill, minute: Minute) -> Search {
  all = (causeways(drill) + reversals(drill) + shelters(drill)).filter(
    work => not drill.works.all.has(work)
  )
  Search {
    minute,
    untried: all.filter(work => is_thrifty(drill, work)),
    last_resorts: all.filter(work => not is_thrifty(drill, work)),
  }
}

// Returns false once there's nothing left to try.
pub fn Search.try_next(edit self, drill: Drill) -> Bool {
  if @untried.is_empty() and @best is none { @untried = replace(edit @last_resorts, []) }
  work = @untried.pop() else return false
  changed = drill.toggled(work, @minute) catch _ { return true }
  gain = drill.without_a_plan() - changed.without_a_plan()
  advice = Advice { work, gain, on_detours: changed.on_detours() }
  if advice.beats(@best) { @best = advice }
  true
}

fn shelters(drill: Drill) -> List<Work> {
  var found = List<Work>()
  for id, site in drill.island.sites {
    if site.kind == :hilltop and drill.plan.network.places[id].beds == 0 {
      found.push(:shelter(id))
    }
  }

  found
}

fn reversals(drill: Drill) -> List<Work> {
  List.filled_by(drill.roads.size, id => drill.work_on_road(id))
}

fn causeways(drill: Drill) -> List<Work> {
  var found = List<Work>()
  for end in 0..drill.island.sites.size {
    for start in 0..end {
      work = drill.causeway_between(start, end) else continue
      if drill.works.meters_of(work) <= drill.works.meters_left() { found.push(work) }
    }
  }

  found
}

// A causeway is thrifty if it's short, and ends where there are people with no plan, or free beds.
fn is_thrifty(drill: Drill, work: Work) -> Bool {
  :causeway(start, end) = work else return true
  drill.works.meters_of(work) <= longest_causeway
    and [start, end].any(id => drill.plan.unplanned[id] > 0 or drill.plan.free_beds(id) > 0)
}
