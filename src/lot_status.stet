// Refusals for a slab that a route needs to be open, or to have closed.
import error
import server/http { Staff }
import ./access
import ./slab { Slab }
import ./state { Outcome, State, Status }

pub fn check_takes_bids(state: State, id: Str, now: Moment) {
  if not error.found(state.lots.get(id)).takes_bids(now) {
    fail error.conflict("Bidding on this slab has ended.", code: "bidding_ended")
  }
}

pub fn closed_slab(caller: Staff<Text>, state: State, id: Str) -> (Slab, Outcome) {
  lot = error.found(state.lots.get(id))
  stored = state.outcomes.get(id) else fail not_closed(lot.status)
  (lot.slab, access.whole_outcome(caller, stored))
}

fn not_closed(status: Status) -> error.Error {
  if status is :canceled {
    return error.conflict("This slab was canceled.", code: "not_closed")
  }

  error.conflict("This slab hasn't closed.", code: "not_closed")
}
