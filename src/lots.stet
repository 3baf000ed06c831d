// The routes that list slabs for sale and show them.
import error
import json { Json }
import server/http { Anyone, Created, Reply, Request, Response, Staff }
import server/saved_state { Tx }
import server/verbs { Verbs }
import ./access
import ./cutting { leftover_end }
import ./lot_status { check_takes_bids, closed_slab }
import ./paging { Paging }
import ./slab { Millimetres, Slab }
import ./state { LeftoverKey, Lot, Name, State, Status, database }

pub fn add_routes(edit router: http.Router<Text>) {
  router.read("GET /slabs", list)
  router.read("GET /slabs/:id", show)
  router.write("POST /slabs/:id/cancel", cancel)
  router.write("POST /slabs/:id/relist", relist)
  router.with(http.Options { max_body: 512 << 10 }, group => group.write("POST /slabs", create))
}

data LotResponse is Json { id: Text, name: Text, status: Status, closes_at: Moment, slab: Slab }

fn response_for(id: Str, lot: Lot) -> LotResponse {
  LotResponse { id, name: lot.name, status: lot.status, closes_at: lot.closes_at, slab: lot.slab }
}

// A LeftoverKey, as a request spells it.
data NamedLeftover { slab_id: Text, from_mm: Int }

data NewLot is Json { name: Name, closes_at: Moment, slab: Slab, leftover: NamedLeftover? = none }
data Relisting is Json { from_mm: Int, name: Name, closes_at: Moment }

fn create(caller: Staff<Text>, request: Request, new: NewLot) -> Response {
  put_up_for_sale(caller, request, new.closes_at, state => lot_as_typed(caller, state, new))
}

fn relist(caller: Staff<Text>, request: Request, id: Str, new: Relisting) -> Response {
  put_up_for_sale(caller, request, new.closes_at, state => lot_for_leftover(caller, state, id, new))
}

// The date is checked before the lot is made, so `already_past` comes before a leftover's refusals.
inline fn put_up_for_sale(
  caller: Staff<Text>,
  request: Request,
  closes_at: Moment,
  make_lot: fn(State) -> Lot fails error.Error,
) -> Response {
  database.write(request, caller, (state, tx) => {
    error.check(tx.now < closes_at, "closes_at has already passed.", code: "already_past")
    lot = make_lot(state)
    id = tx.new_id()
    state.lots.insert(id, lot)
    log_listing(edit tx, id, lot)
    Created(response_for(id, lot)).respond()
  })
}

fn log_listing(edit tx: Tx, id: Str, lot: Lot) {
  match lot.source {
    none => tx.log_after_commit("{tx.user_id} listed slab {id}")
    some((old_id, from_mm)) if lot.is_retyped =>
      tx.log_after_commit("{tx.user_id} listed slab {id} for slab {old_id} from {from_mm} mm")
    some((old_id, from_mm)) =>
      tx.log_after_commit("{tx.user_id} relisted slab {old_id} from {from_mm} mm as slab {id}")
  }
}

fn lot_as_typed(caller: Staff<Text>, state: State, new: NewLot) -> Lot {
  // A leftover can be typed in just if it could be relisted, and is long enough.
  claim succeeds
    == (new.leftover is not some(named)
      or (end_of_leftover(caller, state, (named.slab_id, named.from_mm)) is some(end_mm)
        and is_available(state, (named.slab_id, named.from_mm))
        and new.slab.length_mm <= end_mm - named.from_mm))

  claim if succeeds {
    result.slab == new.slab
      and result.source == new.leftover.map(named => (named.slab_id, named.from_mm))
      and result.name == new.name
      and result.closes_at == new.closes_at
      and result.status is :open
  }

  lot = Lot { name: new.name, slab: new.slab, closes_at: new.closes_at }
  named = new.leftover else return lot
  source: LeftoverKey = (named.slab_id, named.from_mm)
  if new.slab.length_mm > available_leftover(caller, state, source).length_mm {
    fail error.new(422, "This slab is longer than that leftover.", code: "longer_than_leftover")
  }

  Lot { ..lot, source, is_retyped: true }
}

fn lot_for_leftover(caller: Staff<Text>, state: State, id: Str, new: Relisting) -> Lot {
  spec key = (id, new.from_mm)

  // A leftover can be relisted just if no other slab may sell it, or has.
  claim succeeds == (end_of_leftover(caller, state, key) is not none and is_available(state, key))

  claim if succeeds {
    state.lots.row(id) is some(lot)
      and end_of_leftover(caller, state, key) is some(end_mm)
      and result.slab == lot.slab.section(new.from_mm, end_mm)
      and result.source == key
      and result.name == new.name
      and result.closes_at == new.closes_at
      and result.status is :open
  }

  source: LeftoverKey = (id, new.from_mm)
  slab = available_leftover(caller, state, source)
  Lot { name: new.name, slab, closes_at: new.closes_at, source }
}

// Returns a leftover that no slab holds, as it was measured. Relisting it and typing it in both go
// through this, so they're refused in the same order.
fn available_leftover(caller: Staff<Text>, state: State, key: LeftoverKey) -> Slab {
  (lot_id, from_mm) = key
  (slab, outcome) = closed_slab(caller, state, lot_id)
  to_mm = leftover_end(outcome.parts, from_mm)
    else fail error.new(422, "No leftover starts there.", code: "no_such_leftover")

  if state.lots.find(it => it.source, key) is not none {
    fail error.conflict("This leftover has already been relisted.", code: "already_relisted")
  }

  slab.section(from_mm, to_mm)
}

spec fn end_of_leftover(caller: Staff<Text>, state: State, key: LeftoverKey) -> Millimetres? {
  (lot_id, from_mm) = key
  if state.lots.row(lot_id) is none { return none }
  leftover_end(access.whole_outcome(caller, try state.outcomes.row(lot_id)).parts, from_mm)
}

spec fn is_available(state: State, key: LeftoverKey) -> Bool {
  every other_id: Text { not holds(state.lots.row(other_id), key) }
}

spec fn holds(row: Lot?, key: LeftoverKey) -> Bool {
  row is some(lot) and lot.source == key and lot.status is not :canceled
}

// A slab's terms can't be changed under its bidders, so this is how staff mend a mistake.
fn cancel(caller: Staff<Text>, request: Request, id: Str) -> Response {
  database.write(request, caller, (state, tx) => {
    check_takes_bids(state, id, tx.now)
    lot = Lot { ..error.found(state.lots.get(id)), status: :canceled }
    state.lots.put(id, lot)
    tx.log_after_commit("{tx.user_id} canceled slab {id}")
    http.json_of(200, response_for(id, lot))
  })
}

fn show(_: Anyone, request: Request, id: Str) -> LotResponse {
  database.read(request, state => response_for(id, error.found(state.lots.get(id))))
}

data Summary is Json { id: Text, name: Text, status: Status, closes_at: Moment, length_mm: Int }

data Summaries { slabs: List<Summary>, next: Text? }
Summaries is Json { writes_null = true }

fn list(_: Anyone, request: Request, paging: Paging) -> Summaries {
  database.read(request, state => {
    page = state.lots.all().reversed().page(paging.from, paging.limit, (id, lot) => {
      Summary {
        id,
        name: lot.name,
        status: lot.status,
        closes_at: lot.closes_at,
        length_mm: lot.slab.length_mm,
      }
    })

    Summaries { slabs: page.items, next: page.next }
  })
}
