// The routes that show how a slab was sold.
import json { Json }
import server/http { Request, SignedIn, Staff }
import server/members { Member }
import server/verbs { Verbs }
import ./access
import ./accounts { account_of }
import ./bid { reserve_cents }
import ./bill { Bill, Line, bill_for, winners }
import ./cutting { Part }
import ./lot_status { closed_slab }
import ./money { cents_rounded_down }
import ./paging { Paging }
import ./slab { Slab }
import ./state { Outcome, database }
import ./survey { Survey }

pub fn add_routes(edit router: http.Router<Text>) {
  router.read("GET /slabs/:id/cutting-list", show_cutting_list)
  router.read("GET /slabs/:id/bills", list_bills)
  router.read("GET /bills", list_own_bills)
}

// A piece has a sale, and a leftover has a worth.
data PartResponse is Json {
  kind: Text,
  from_mm: Int,
  to_mm: Int,
  length_mm: Int,
  sale: SaleResponse? = none,
  worth_cents: Int? = none,
}

data SaleResponse {
  bid_id: Text,
  buyer: Text,
  buyer_id: Text,
  price_cents: Int,
  reserve_cents: Int,
}

data CuttingListResponse is Json {
  parts: List<PartResponse>,
  sales_cents: Int,
  leftovers_cents: Int,
  is_best: Bool,
  max_missed_cents: Int,
}

fn show_cutting_list(caller: Staff<Text>, request: Request, id: Str) -> CuttingListResponse {
  (slab, outcome) = database.read(request, state => closed_slab(caller, state, id))
  describe_outcome(slab, request.compute(() => Survey(slab)), outcome)
}

fn describe_outcome(slab: Slab, survey: Survey, outcome: Outcome) -> CuttingListResponse {
  claim result.max_missed_cents == outcome.max_missed_cents

  // The yard is never told that a plan is the best while another might earn more.
  claim result.is_best == (outcome.max_missed_cents == 0)

  parts = outcome.parts.map(part => describe(slab, survey, part))
  CuttingListResponse {
    sales_cents: parts.filter_map(part => part.sale?.price_cents).sum(),
    leftovers_cents: parts.filter_map(part => part.worth_cents).sum(),
    parts,
    is_best: outcome.max_missed_cents == 0,
    max_missed_cents: outcome.max_missed_cents,
  }
}

fn describe(slab: Slab, survey: Survey, part: Part) -> PartResponse {
  // The sawyer is shown the very part that was checked.
  claim result.from_mm == part.from_mm and result.to_mm == part.to_mm
  claim result.length_mm == part.to_mm - part.from_mm
  claim match part.kind {
    :piece(offer) => result.kind == "piece"
      and result.sale is some(shown)
      and shown.bid_id == offer.id
      and shown.buyer_id == offer.buyer_id
      and shown.price_cents == offer.bid.price_cents
    :cut => result.kind == "cut" and result.sale is none
    :leftover => result.kind == "leftover" and result.sale is none
    :scrap => result.kind == "scrap" and result.sale is none
  }

  Part { from_mm, to_mm, .. } = part
  cut = PartResponse { kind: "cut", from_mm, to_mm, length_mm: to_mm - from_mm }
  match part.kind {
    :cut => cut
    :scrap => PartResponse { ..cut, kind: "scrap" }
    :leftover => PartResponse {
      ..cut,
      kind: "leftover",
      worth_cents: cents_rounded_down(survey.leftover_worth(from_mm, to_mm)),
    }
    :piece(offer) => {
      sale = SaleResponse {
        bid_id: offer.id,
        buyer: account_of(offer.buyer_id).name,
        buyer_id: offer.buyer_id,
        price_cents: offer.bid.price_cents,
        reserve_cents: reserve_cents(slab, from_mm, to_mm),
      }

      PartResponse { ..cut, kind: "piece", sale }
    }
  }
}

// Two buyers' names can look alike, so it's the id that says who owes.
data BillResponse {
  slab_id: Text,
  buyer: Text,
  buyer_id: Text,
  pieces: List<Line>,
  total_cents: Int,
}

fn response_for(slab_id: Str, buyer: Member, bill: Bill) -> BillResponse {
  BillResponse {
    slab_id,
    buyer: buyer.name,
    buyer_id: buyer.id,
    pieces: bill.lines,
    total_cents: bill.total_cents,
  }
}

data Bills is Json { bills: List<BillResponse> }

fn list_bills(caller: Staff<Text>, request: Request, id: Str) -> Bills {
  (_, outcome) = database.read(request, state => closed_slab(caller, state, id))
  bills = winners(outcome.parts)
    .map(buyer_id => response_for(id, account_of(buyer_id), bill_for(buyer_id, outcome.parts)))
  Bills { bills }
}

data PageOfBills { bills: List<BillResponse>, next: Text? }
PageOfBills is Json { writes_null = true }

fn list_own_bills(caller: SignedIn<Text>, request: Request, paging: Paging) -> PageOfBills {
  buyer = account_of(caller.id)
  database.read(request, state => {
    won = state.outcomes.all_with_key(it => it.winner, caller.id).reversed()
    page = won.page(
      paging.from,
      paging.limit,
      (id, stored) => response_for(id, buyer, access.own_bill(caller, stored)),
    )
    PageOfBills { bills: page.items, next: page.next }
  })
}
