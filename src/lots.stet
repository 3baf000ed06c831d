// The routes that list slabs for sale and show them.
import error
import json { Json }
import server/http { Anyone, Created, Reply, Request, Response, Staff }
import server/verbs { Verbs }
import ./access
import ./cutting { leftover_end }
import ./slab { Millimetres, Slab }
import ./state { LeftoverKey, Lot, Name, Outcome, State, Status, database }

pub fn add_routes(edit router: http.Router<Text>) {
  router.read("GET /slabs", list)
  router.read("GET /slabs/:id", show)
  router.write("POST /slabs/:id/cancel", cancel)
  router.write("POST /slabs/:id/relist", relist)
  router.with(http.Options { max_body: 512 << 10 }, group => group.write("POST /slabs", create))
}

data LotResponse is Json { id: Text, name: Text, status: Status, closes_at: Moment, slab: Slab }

fn response_for(id: Str, lot: Lot) -> LotResponse {
  LotResponse { id, name: lot.name, status: lot.status, closes_at: lot.closes_at, slab: lot.slab }
}

data NewLot is Json { name: Name, closes_at: Moment, slab: Slab }

fn create(caller: Staff<Text>, request: Request, new: NewLot) -> Response {
  database.write(request, caller, (state, tx) => {
    check_not_past(new.closes_at, tx.now)
    id = tx.new_id()
    lot = Lot { name: new.name, slab: new.slab, closes_at: new.closes_at }
    state.lots.insert(id, lot)
    tx.log_after_commit("{tx.user_id} listed slab {id}")
    Created(response_for(id, lot)).respond()
  })
}

fn check_not_past(closes_at: Moment, now: Moment) {
  error.check(now < closes_at, "closes_at has already passed.", code: "already_past")
}

data Relisting is Json { from_mm: Int, name: Name, closes_at: Moment }

fn relist(caller: Staff<Text>, request: Request, id: Str, new: Relisting) -> Response {
  database.write(request, caller, (state, tx) => {
    check_not_past(new.closes_at, tx.now)
    lot = lot_for_leftover(caller, state, id, new)
    new_id = tx.new_id()
    state.lots.insert(new_id, lot)
    tx.log_after_commit("{tx.user_id} relisted slab {id} from {new.from_mm} mm as slab {new_id}")
    Created(response_for(new_id, lot)).respond()
  })
}

fn lot_for_leftover(caller: Staff<Text>, state: State, id: Str, new: Relisting) -> Lot {
  // A leftover can be relisted just if no other slab may sell it, or has.
  claim succeeds
    == (end_of_leftover(caller, state, id, new.from_mm) is not none
      and every other_id: Text { not sells(state.lots.row(other_id), id, new.from_mm) })

  claim if succeeds {
    state.lots.row(id) is some(lot)
      and end_of_leftover(caller, state, id, new.from_mm) is some(end_mm)
      and result.slab == lot.slab.section(new.from_mm, end_mm)
      and result.source == (id, new.from_mm)
      and result.name == new.name
      and result.closes_at == new.closes_at
      and result.status is :open
  }

  (slab, outcome) = closed_slab(caller, state, id)
  to_mm = leftover_end(outcome.parts, new.from_mm)
    else fail error.new(422, "No leftover starts there.", code: "no_such_leftover")

  source: LeftoverKey = (id, new.from_mm)
  if state.lots.find(it => it.source, source) is not none {
    fail error.conflict("This leftover has already been relisted.", code: "already_relisted")
  }

  Lot { name: new.name, slab: slab.section(new.from_mm, to_mm), closes_at: new.closes_at, source }
}

spec fn end_of_leftover(caller: Staff<Text>, state: State, id: Str, from_mm: Int) -> Millimetres? {
  if state.lots.row(id) is none { return none }
  leftover_end(access.whole_outcome(caller, try state.outcomes.row(id)).parts, from_mm)
}

spec fn sells(row: Lot?, id: Str, from_mm: Int) -> Bool {
  row is some(lot) and lot.source == (id, from_mm) and lot.status is not :canceled
}

pub fn closed_slab(caller: Staff<Text>, state: State, id: Str) -> (Slab, Outcome) {
  lot = error.found(state.lots.get(id))
  stored =
    state.outcomes.get(id) else fail error.conflict("This slab hasn't closed.", code: "not_closed")
  (lot.slab, access.whole_outcome(caller, stored))
}

// A slab's terms can't be changed under its bidders, so this is how staff mend a mistake.
fn cancel(caller: Staff<Text>, request: Request, id: Str) -> Response {
  database.write(request, caller, (state, tx) => {
    check_takes_bids(state, id, tx.now)
    lot = Lot { ..error.found(state.lots.get(id)), status: :canceled }
    state.lots.put(id, lot)
    tx.log_after_commit("{tx.user_id} canceled slab {id}")
    http.json_of(200, response_for(id, lot))
  })
}

pub fn check_takes_bids(state: State, id: Str, now: Moment) {
  if not error.found(state.lots.get(id)).takes_bids(now) {
    fail error.conflict("Bidding on this slab has ended.", code: "bidding_ended")
  }
}

fn show(_: Anyone, request: Request, id: Str) -> LotResponse {
  database.read(request, state => response_for(id, error.found(state.lots.get(id))))
}

data Summary is Json { id: Text, name: Text, status: Status, closes_at: Moment, length_mm: Int }

data Summaries { slabs: List<Summary>, next: Text? }
Summaries is Json { writes_null = true }

type PageSize = Int where 1 <= it <= 200
pub data Paging is http.Query { from: Text = "", limit: PageSize = 50 }

fn list(_: Anyone, request: Request, paging: Paging) -> Summaries {
  database.read(request, state => {
    page = state.lots.all().reversed().page(paging.from, paging.limit, (id, lot) => {
      Summary {
        id,
        name: lot.name,
        status: lot.status,
        closes_at: lot.closes_at,
        length_mm: lot.slab.length_mm,
      }
    })

    Summaries { slabs: page.items, next: page.next }
  })
}
