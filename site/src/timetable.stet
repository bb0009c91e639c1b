// The space that's been reserved on each lane, minute by minute.
import ./network { Group, Leg, high_water }
import ./rules { drives, enters }

// `entering` has the people who are booked into a lane in each minute. The other two are the first
// minutes from which nobody is driving it each way.
pub data LaneLog { entering: List<Size>, forward_until: Int = 0, reversed_until: Int = 0 }
  where entering.size == high_water + 1

pub fn LaneLog.new() -> LaneLog { LaneLog { entering: List.filled(high_water + 1, 0) } }

pub fn LaneLog.busy_until(self, is_reversed: Bool) -> Int {
  if is_reversed { @reversed_until } else { @forward_until }
}

pub fn reserve(edit logs: List<LaneLog>, group: Group) {
  proved require every leg in group.legs { leg.lane < logs.size }
  proved require every k in 1..group.legs.size { group.legs[k].enters == group.legs[k - 1].exits }
  proved require every leg in group.legs {
    logs[leg.lane].entering[leg.enters] + group.people <= Size.largest()
  }

  claim never panics
  claim logs.size == old logs.size
  claim every lane in 0..logs.size {
    every minute in 0..=high_water {
      logs[lane].entering[minute]
        == (old logs)[lane].entering[minute]
          + (if enters(group.legs, lane, minute) { group.people } else { 0 })
    }
  }

  claim every lane in 0..logs.size {
    every is_reversed: Bool {
      every minute in 0..=high_water {
        (minute < logs[lane].busy_until(is_reversed))
          == (minute < (old logs)[lane].busy_until(is_reversed)
            or drives(group.legs, lane, is_reversed, minute))
      }
    }
  }

  for k, leg in group.legs {
    // Each leg begins later than the last, so no lane is booked twice in one minute.
    invariant k == group.legs.size
      or every done in group.legs[..k] { done.enters < group.legs[k].enters }
    invariant every lane in 0..logs.size {
      every minute in 0..=high_water {
        logs[lane].entering[minute]
          == (old logs)[lane].entering[minute]
            + (if enters(group.legs[..k], lane, minute) { group.people } else { 0 })
      }
    }

    logs[leg.lane].add(leg, group.people)
  }
}

fn LaneLog.add(edit self, leg: Leg, people: Size) {
  @entering[leg.enters] += people
  if leg.is_reversed {
    @reversed_until = max(@reversed_until, leg.exits + 1)
  } else {
    @forward_until = max(@forward_until, leg.exits + 1)
  }
}
