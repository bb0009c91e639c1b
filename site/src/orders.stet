// What the class can tell a neighborhood about when to leave, and where to go.
import json { Json }
import ./network { high_water }

// A wait may be until any minute from 18:01 to 20:59.
pub const first_wait = 1
pub const last_wait = high_water - 1

// Its people may leave in the minute `wait_until` or later, and may only end at the shelter
// `only_to`. These are plain numbers, so that a save that has a wrong one can still be read.
pub data Orders { wait_until: Int? = none, only_to: Int? = none }

pub Orders is Json

pub fn Orders.is_empty(self) -> Bool { @wait_until is none and @only_to is none }

pub fn Orders.may_leave_in(self, minute: Int) -> Bool { minute >= (@wait_until else minute) }

pub fn Orders.may_end_at(self, shelter: Int) -> Bool { shelter == (@only_to else shelter) }

// A wait that's over binds nobody who's still at home.
pub fn Orders.in_force_at(self, minute: Int) -> Orders {
  if @may_leave_in(minute) { Orders { only_to: @only_to } } else { self }
}
