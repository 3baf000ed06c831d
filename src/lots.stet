// The routes that list slabs for sale and show them.
import error
import json { Json }
import server/http { Anyone, Created, Reply, Request, Response, Staff }
import server/verbs { Verbs }
import ./slab { Slab }
import ./state { Lot, Name, State, Status, database }

pub fn add_routes(edit router: http.Router<Text>) {
  router.read("GET /slabs", list)
  router.read("GET /slabs/:id", show)
  router.write("POST /slabs/:id/cancel", cancel)
  router.with(http.Options { max_body: 512 << 10 }, group => group.write("POST /slabs", create))
}

data LotResponse is Json { id: Text, name: Text, status: Status, closes_at: Moment, slab: Slab }

fn response_for(id: Str, lot: Lot) -> LotResponse {
  LotResponse { id, name: lot.name, status: lot.status, closes_at: lot.closes_at, slab: lot.slab }
}

data NewLot is Json { name: Name, closes_at: Moment, slab: Slab }

fn create(caller: Staff<Text>, request: Request, new: NewLot) -> Response {
  database.write(request, caller, (state, tx) => {
    error.check(tx.now < new.closes_at, "closes_at has already passed.", code: "already_past")
    id = tx.new_id()
    lot = Lot { name: new.name, slab: new.slab, closes_at: new.closes_at }
    state.lots.insert(id, lot)
    tx.log_after_commit("{tx.user_id} listed slab {id}")
    Created(response_for(id, lot)).respond()
  })
}

// A slab's terms can't be changed under its bidders, so this is how staff mend a mistake.
fn cancel(caller: Staff<Text>, request: Request, id: Str) -> Response {
  database.write(request, caller, (state, tx) => {
    check_takes_bids(state, id, tx.now)
    lot = Lot { ..error.found(state.lots.get(id)), status: :canceled }
    state.lots.put(id, lot)
    tx.log_after_commit("{tx.user_id} canceled slab {id}")
    http.json_of(200, response_for(id, lot))
  })
}

pub fn check_takes_bids(state: State, id: Str, now: Moment) {
  if not error.found(state.lots.get(id)).takes_bids(now) {
    fail error.conflict("Bidding on this slab has ended.", code: "bidding_ended")
  }
}

fn show(_: Anyone, request: Request, id: Str) -> LotResponse {
  database.read(request, state => response_for(id, error.found(state.lots.get(id))))
}

data Summary is Json { id: Text, name: Text, status: Status, closes_at: Moment, length_mm: Int }

data Summaries { slabs: List<Summary>, next: Text? }
Summaries is Json { writes_null = true }

type PageSize = Int where 1 <= it <= 200
pub data Paging is http.Query { from: Text = "", limit: PageSize = 50 }

fn list(_: Anyone, request: Request, paging: Paging) -> Summaries {
  database.read(request, state => {
    page = state.lots.all().reversed().page(paging.from, paging.limit, (id, lot) => {
      Summary {
        id,
        name: lot.name,
        status: lot.status,
        closes_at: lot.closes_at,
        length_mm: lot.slab.length_mm,
      }
    })

    Summaries { slabs: page.items, next: page.next }
  })
}
