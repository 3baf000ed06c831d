// The routes by which the yard decides who may bid.
import error
import json { Json }
import server/http { Request, Response, SignedIn, Staff }
import server/members { Member }
import server/verbs { Verbs }
import ./accounts { account_of }
import ./state { Standing, State, database, staff_role }

pub fn add_routes(edit router: http.Router<Text>) {
  router.read("GET /me", show_own)
  router.write("POST /buyers/:id/approve", approve)
  router.write("POST /buyers/:id/suspend", suspend)
}

data Account is Json { id: Text, name: Text, standing: Text }

fn is_buyer(member: Member) -> Bool { member.role < staff_role }

fn response_for(state: State, member: Member) -> Account {
  standing = if is_buyer(member) { state.standing_of(member.id).name } else { "staff" }
  Account { id: member.id, name: member.name, standing }
}

fn show_own(caller: SignedIn<Text>) -> Account {
  response_for(database.state(), account_of(caller.id))
}

fn approve(caller: Staff<Text>, request: Request, id: Str) -> Response {
  decide(caller, request, id, :approved)
}

fn suspend(caller: Staff<Text>, request: Request, id: Str) -> Response {
  decide(caller, request, id, :suspended)
}

fn decide(caller: Staff<Text>, request: Request, id: Str, standing: Standing) -> Response {
  database.write(request, caller, (state, tx) => {
    buyer = error.found(tx.members.get(id))
    if not is_buyer(buyer) { fail error.not_found() }
    if state.standing_of(buyer.id) != standing {
      state.standings.put(buyer.id, standing)
      tx.log_after_commit("{tx.user_id} {standing} buyer {buyer.id}")
    }

    http.json_of(200, response_for(state, buyer))
  })
}
