// The routes that list slabs for sale and show them.
import error
import json { Json }
import server/http { Anyone, Created, Reply, Request, Response, Staff }
import server/verbs { Verbs }
import ./access
import ./cutting { leftover_end }
import ./lot_status { check_takes_bids, closed_slab }
import ./paging { Paging }
import ./slab { Millimetres, Slab }
import ./state { LeftoverKey, Lot, Name, State, Status, database }

pub fn add_routes(edit router: http.Router<Text>) {
  router.read("GET /slabs", list)
  router.read("GET /slabs/:id", show)
  router.write("POST /slabs/:id/cancel", cancel)
  router.write("POST /slabs/:id/relist", relist)
  router.with(http.Options { max_body: 512 << 10 }, group => group.write("POST /slabs", create))
}

data LotResponse is Json { id: Text, name: Text, status: Status, closes_at: Moment, slab: Slab }

fn response_for(id: Str, lot: Lot) -> LotResponse {
  LotResponse { id, name: lot.name, status: lot.status, closes_at: lot.closes_at, slab: lot.slab }
}

data Leftover { slab_id: Text, from_mm: Int }
data NewLot is Json { name: Name, closes_at: Moment, slab: Slab, leftover: Leftover? = none }

fn create(caller: Staff<Text>, request: Request, new: NewLot) -> Response {
  database.write(request, caller, (state, tx) => {
    check_not_past(new.closes_at, tx.now)
    lot = lot_as_typed(caller, state, new)
    id = tx.new_id()
    state.lots.insert(id, lot)
    if lot.source is some((old_id, from_mm)) {
      tx.log_after_commit("{tx.user_id} listed slab {id} for slab {old_id} from {from_mm} mm")
    } else {
      tx.log_after_commit("{tx.user_id} listed slab {id}")
    }

    Created(response_for(id, lot)).respond()
  })
}

fn lot_as_typed(caller: Staff<Text>, state: State, new: NewLot) -> Lot {
  // A leftover can be typed in just if it could be relisted, and is long enough.
  claim succeeds
    == (new.leftover is not some(named)
      or (end_of_leftover(caller, state, named.slab_id, named.from_mm) is some(end_mm)
        and is_free(state, named.slab_id, named.from_mm)
        and new.slab.length_mm <= end_mm - named.from_mm))

  claim if succeeds {
    result.slab == new.slab
      and result.source?.0 == new.leftover?.slab_id
      and result.source?.1 == new.leftover?.from_mm
      and result.name == new.name
      and result.closes_at == new.closes_at
      and result.status is :open
  }

  lot = Lot { name: new.name, slab: new.slab, closes_at: new.closes_at }
  Leftover { slab_id, from_mm } = new.leftover else return lot
  if new.slab.length_mm > free_leftover(caller, state, slab_id, from_mm).length_mm {
    fail error.new(422, "This slab is longer than that leftover.", code: "longer_than_leftover")
  }

  Lot { ..lot, source: (slab_id, from_mm), is_retyped: true }
}

fn check_not_past(closes_at: Moment, now: Moment) {
  error.check(now < closes_at, "closes_at has already passed.", code: "already_past")
}

data Relisting is Json { from_mm: Int, name: Name, closes_at: Moment }

fn relist(caller: Staff<Text>, request: Request, id: Str, new: Relisting) -> Response {
  database.write(request, caller, (state, tx) => {
    check_not_past(new.closes_at, tx.now)
    lot = lot_for_leftover(caller, state, id, new)
    new_id = tx.new_id()
    state.lots.insert(new_id, lot)
    tx.log_after_commit("{tx.user_id} relisted slab {id} from {new.from_mm} mm as slab {new_id}")
    Created(response_for(new_id, lot)).respond()
  })
}

fn lot_for_leftover(caller: Staff<Text>, state: State, id: Str, new: Relisting) -> Lot {
  // A leftover can be relisted just if no other slab may sell it, or has.
  claim succeeds
    == (end_of_leftover(caller, state, id, new.from_mm) is not none
      and is_free(state, id, new.from_mm))

  claim if succeeds {
    state.lots.row(id) is some(lot)
      and end_of_leftover(caller, state, id, new.from_mm) is some(end_mm)
      and result.slab == lot.slab.section(new.from_mm, end_mm)
      and result.source == (id, new.from_mm)
      and result.name == new.name
      and result.closes_at == new.closes_at
      and result.status is :open
  }

  slab = free_leftover(caller, state, id, new.from_mm)
  Lot { name: new.name, slab, closes_at: new.closes_at, source: (id, new.from_mm) }
}

// Returns a leftover that no slab holds, as it was measured. Relisting it and typing it in both go
// through this, so they're refused in the same order.
fn free_leftover(caller: Staff<Text>, state: State, id: Str, from_mm: Int) -> Slab {
  (slab, outcome) = closed_slab(caller, state, id)
  to_mm = leftover_end(outcome.parts, from_mm)
    else fail error.new(422, "No leftover starts there.", code: "no_such_leftover")

  source: LeftoverKey = (id, from_mm)
  if state.lots.find(it => it.source, source) is not none {
    fail error.conflict("This leftover has already been relisted.", code: "already_relisted")
  }

  slab.section(from_mm, to_mm)
}

spec fn end_of_leftover(caller: Staff<Text>, state: State, id: Str, from_mm: Int) -> Millimetres? {
  if state.lots.row(id) is none { return none }
  leftover_end(access.whole_outcome(caller, try state.outcomes.row(id)).parts, from_mm)
}

spec fn is_free(state: State, id: Str, from_mm: Int) -> Bool {
  every other_id: Text { not sells(state.lots.row(other_id), id, from_mm) }
}

spec fn sells(row: Lot?, id: Str, from_mm: Int) -> Bool {
  row is some(lot) and lot.source == (id, from_mm) and lot.status is not :canceled
}

// A slab's terms can't be changed under its bidders, so this is how staff mend a mistake.
fn cancel(caller: Staff<Text>, request: Request, id: Str) -> Response {
  database.write(request, caller, (state, tx) => {
    check_takes_bids(state, id, tx.now)
    lot = Lot { ..error.found(state.lots.get(id)), status: :canceled }
    state.lots.put(id, lot)
    tx.log_after_commit("{tx.user_id} canceled slab {id}")
    http.json_of(200, response_for(id, lot))
  })
}

fn show(_: Anyone, request: Request, id: Str) -> LotResponse {
  database.read(request, state => response_for(id, error.found(state.lots.get(id))))
}

data Summary is Json { id: Text, name: Text, status: Status, closes_at: Moment, length_mm: Int }

data Summaries { slabs: List<Summary>, next: Text? }
Summaries is Json { writes_null = true }

fn list(_: Anyone, request: Request, paging: Paging) -> Summaries {
  database.read(request, state => {
    page = state.lots.all().reversed().page(paging.from, paging.limit, (id, lot) => {
      Summary {
        id,
        name: lot.name,
        status: lot.status,
        closes_at: lot.closes_at,
        length_mm: lot.slab.length_mm,
      }
    })

    Summaries { slabs: page.items, next: page.next }
  })
}
