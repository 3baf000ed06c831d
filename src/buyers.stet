// The routes by which the yard decides who may bid.
import error
import json { Json }
import server/http { Request, Response, SignedIn, Staff }
import server/members { Member }
import server/verbs { Verbs }
import ./accounts { account_of }
import ./paging { Paging }
import ./state { Standing, State, database, staff_role }

pub fn add_routes(edit router: http.Router<Text>) {
  router.read("GET /me", show_own)
  router.read("GET /buyers", list)
  router.write("POST /buyers/:id/approve", approve)
  router.write("POST /buyers/:id/suspend", suspend)
}

data Account is Json { id: Text, name: Text, standing: Text }

fn is_buyer(member: Member) -> Bool { member.role < staff_role }

fn response_for(state: State, member: Member) -> Account {
  standing = if is_buyer(member) { state.standing_of(member.id).name } else { "staff" }
  Account { id: member.id, name: member.name, standing }
}

fn show_own(caller: SignedIn<Text>) -> Account {
  response_for(database.state(), account_of(caller.id))
}

data Filter { standing: Standing? = none }
Filter is http.Query { null_is_none = false }

data Buyers { buyers: List<Account>, next: Text? }
Buyers is Json { writes_null = true }

fn list(_: Staff<Text>, request: Request, paging: Paging, filter: Filter) -> Buyers {
  accounts = database.members()
  database.read(request, state => {
    var buyers = List<Account>(), cursor = paging.from

    // The library's pages can't be filtered, so this takes one account at a time, to have a cursor
    // for wherever the page ends.
    loop {
      step = accounts.list(cursor, 1)
      for member in step.items {
        if not is_buyer(member) { continue }
        if filter.standing is some(wanted) and state.standing_of(member.id) != wanted { continue }
        if buyers.size == paging.limit { return Buyers { buyers, next: cursor } }
        buyers.push(response_for(state, member))
      }

      cursor = step.next else return Buyers { buyers, next: none }
    }
  })
}

fn approve(caller: Staff<Text>, request: Request, id: Str) -> Response {
  decide(caller, request, id, :approved)
}

fn suspend(caller: Staff<Text>, request: Request, id: Str) -> Response {
  decide(caller, request, id, :suspended)
}

fn decide(caller: Staff<Text>, request: Request, id: Str, standing: Standing) -> Response {
  database.write(request, caller, (state, tx) => {
    buyer = error.found(tx.members.get(id))
    if not is_buyer(buyer) { fail error.not_found() }
    if state.standing_of(buyer.id) != standing {
      state.standings.put(buyer.id, standing)
      tx.log_after_commit("{tx.user_id} {standing} buyer {buyer.id}")
    }

    http.json_of(200, response_for(state, buyer))
  })
}
