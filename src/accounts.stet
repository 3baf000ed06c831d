// Signing up, logging in and out, and dismissing staff. Accounts aren't deleted, since bids and
// bills name them.
import settings
import server/http { Anyone, NoLimit, Request, Response, SignedIn }
import server/members { Member }
import server/rules
import server/verbs { Verbs }
import ./state { database, staff_role }

pub fn add_routes(edit router: http.Router<Text>) {
  router.write("POST /logout", log_out)

  // These hash a password, so they get a longer time limit.
  router.with(members.slow, group => {
    group.write("POST /join", join)
    group.write("POST /login", log_in)
  })
}

// server/members limits the rate of these two itself.
fn join(_: Anyone<NoLimit>, request: Request) -> Response {
  members.sign_up_by_name(request, database)
}

fn log_in(_: Anyone<NoLimit>, request: Request) -> Response {
  members.log_in_by_name(request, database)
}

fn log_out(caller: SignedIn<Text>, request: Request) -> Response {
  members.log_out(request, caller, database)
}

pub fn account_of(id: Str) -> Member {
  database.members().get(id) else panic("an account is never deleted")
}

// Shuts out the member of staff whom DISMISS_STAFF names. Whoever starts the server decides that,
// and there's no route for it, so a leaked account can't dismiss the others.
pub fn dismiss_staff(name: Str) {
  member = database.members().by_name(name) else fail not_staff()
  if member.role < staff_role { fail not_staff() }
  if not member.disabled {
    database.change(rules.no_caller(), (_, tx) => {
      tx.allow_when_full()  // or a leaked account could stay in by filling the store
      members.disable(edit tx, member.id, members.allowed_by_app(), database)
    })
  }

  Log.line("staff {member.name} ({member.id}) is dismissed")
}

fn not_staff() -> settings.Invalid {
  settings.invalid("DISMISS_STAFF", "must be the name of a member of staff")
}
