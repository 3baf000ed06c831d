// The routes that show how a slab was sold.
import error
import json { Json }
import server/http { Request, Staff }
import server/verbs { Verbs }
import ./access
import ./bid { reserve_cents }
import ./cutting { Part }
import ./slab { Slab }
import ./state { Outcome, State, database }
import ./survey { Survey }

pub fn add_routes(edit router: http.Router<Text>) {
  router.read("GET /slabs/:id/cutting-list", show_cutting_list)
}

// A piece has a sale, and a leftover has a worth.
data PartResponse is Json {
  kind: Text,
  from_mm: Int,
  to_mm: Int,
  length_mm: Int,
  sale: SaleResponse? = none,
  worth_cents: Int? = none,
}

data SaleResponse { bid_id: Text, buyer: Text, price_cents: Int, reserve_cents: Int }

data CuttingListResponse is Json {
  parts: List<PartResponse>,
  sales_cents: Int,
  leftovers_cents: Int,
  is_best: Bool,
  max_missed_cents: Int,
}

fn show_cutting_list(caller: Staff<Text>, request: Request, id: Str) -> CuttingListResponse {
  (slab, outcome) = database.read(request, state => closed_slab(caller, state, id))
  survey = request.compute(() => Survey(slab))
  parts = outcome.parts.map(part => describe(slab, survey, part))
  CuttingListResponse {
    sales_cents: parts.filter_map(part => part.sale?.price_cents).sum(),
    leftovers_cents: parts.filter_map(part => part.worth_cents).sum(),
    parts,
    is_best: outcome.max_missed_cents == 0,
    max_missed_cents: outcome.max_missed_cents,
  }
}

fn closed_slab(caller: Staff<Text>, state: State, id: Str) -> (Slab, Outcome) {
  lot = error.found(state.lots.get(id))
  stored =
    state.outcomes.get(id) else fail error.conflict("This slab hasn't closed.", code: "not_closed")
  (lot.slab, access.whole_outcome(caller, stored))
}

fn describe(slab: Slab, survey: Survey, part: Part) -> PartResponse {
  Part { from_mm, to_mm, .. } = part
  cut = PartResponse { kind: "cut", from_mm, to_mm, length_mm: to_mm - from_mm }
  match part.kind {
    :cut => cut
    :scrap => PartResponse { ..cut, kind: "scrap" }
    :leftover => PartResponse {
      ..cut,
      kind: "leftover",
      worth_cents: survey.leftover_worth(from_mm, to_mm) / 1000,
    }
    :piece(offer) => {
      sale = SaleResponse {
        bid_id: offer.id,
        buyer: name_of(offer.buyer_id),
        price_cents: offer.bid.price_cents,
        reserve_cents: reserve_cents(slab, from_mm, to_mm),
      }

      PartResponse { ..cut, kind: "piece", sale }
    }
  }
}

fn name_of(buyer_id: Str) -> Text {
  database.members().get(buyer_id)?.name else panic("an account is never deleted")
}
