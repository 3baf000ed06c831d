// A service that takes sealed bids for lengths of timber, and chooses the cuts that earn the most
// from each slab. NOTES.md lists the rules that must always hold.
import cores
import settings
import system
import server/auth
import server/config
import server/http
import server/members
import server/private_rows
import server/saved_state
import ./access
import ./accounts
import ./bid { max_bids_per_slab }
import ./bidding { SlabLimit }
import ./bids
import ./buyers
import ./closing
import ./groups
import ./lots
import ./plan
import ./privacy
import ./results
import ./state { database, staff_role }

// These are the only ways to open a stored bid, group or cutting list, whatever routes are added.
claim never uses private_rows.read_as except [
  access.own_bid,
  access.own_bill,
  access.own_group,
  access.unseal,
  access.unseal_groups,
  access.whole_outcome,
  state.State.rules,
]

// An index can also look inside a row, and any route can search it. So bids and groups have none.
claim never uses private_rows.Private.read_for_index except [state.OutcomeIndexes.add_keys]

// While a slab is being closed, its bids and groups are opened for the planner and for no route.
claim never uses access.unseal except [closing.make_plan]
claim never uses access.unseal_groups except [closing.make_plan]

// Nothing lets dismissed staff back in, and only dismissal may edit any account that it likes.
claim never uses members.enable
claim never uses members.allowed_by_app except [accounts.dismiss_staff]

fn add_routes(edit router: http.Router<Text>, effort: Int) {
  accounts.add_routes(edit router)
  buyers.add_routes(edit router)
  lots.add_routes(edit router)
  bids.add_routes(edit router)
  groups.add_routes(edit router)
  results.add_routes(edit router)
  closing.add_work(edit router, effort)
  router.health("/healthz", () => true)
}

fn sign_in(request: http.SignInRequest) -> auth.SignIn<Text> {
  members.identify_caller(request, database.members())
}

fn main() {
  system.private_file_modes()  // so that this machine's other users can't read the bids
  host = settings.host("HOST") else "127.0.0.1"
  port = settings.port("PORT") else 8080
  effort = settings.int("PLANNING_EFFORT", 1, plan.max_effort) else plan.full_effort
  max_bids = settings.int("MAX_BIDS_PER_SLAB", 1, max_bids_per_slab) else max_bids_per_slab
  dismissed = settings.text("DISMISS_STAFF")

  // A log line for each write would tell its readers who has bid. Staff's routes log their own.
  http_config = http.Config { max_body: 65_536, staff_role, audit_before_write: false }

  // Check the settings first, since opening the data may upgrade it, and that can't be undone.
  http_config.validate(host)
  with saved_state.Store = database.open(), settings.Given = settings.give(SlabLimit { max_bids }) {
    // This comes first, so that a start that's refused adds nobody.
    if dismissed is some(name) { accounts.dismiss_staff(name) }
    members.add_admin_from_env("STAFF_NAME", "STAFF_PASSWORD", database, role: staff_role)
    cores.each(config.core_count(port), _ => {
      http.serve(
        host,
        port,
        http_config,
        sign_in,
        http.coded_errors,
        router => add_routes(edit router, effort),
        store: database.upkeep(),
      )
    })
  }
}
