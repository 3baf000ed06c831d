// Closes each slab at its time. One change stops the bidding and queues a job, the job works out
// the plan without holding up other writers, and a second change saves the cutting list.
import cores
import error
import tasks
import server/http
import server/jobs
import server/private_rows { Private }
import server/saved_state { Tx }
import ./access
import ./cutting { cutting_list }
import ./plan { Plan }
import ./state { Outcome, State, database, yard }

data Plannings {}
Plannings is jobs.Queue { name = "plannings" }

// Slabs are planned one at a time, to limit memory. The search limits its own work, so the time
// limits only have to allow for a slow machine. Buyers are owed a result, so it's never given up.
const planning_options = jobs.Options {
  max_concurrent: 1,
  try_timeout: 10m,
  limits: tasks.Limits { cpu: :total(5m) },
  give_up: :not_ever,
}

// A slab that's closing can't be canceled, so giving up its job would strand it for good.
expect planning_options.give_up is :not_ever

const max_halvings = 5

pub fn add_work(edit router: http.Router<Text>, effort: Int) {
  router.background(() => jobs.when_due(database, s => s.lots.times(it => it.closes), stop_bidding))
  router.background(
    () => Plannings {}.run(
      database,
      :one_peer,
      job => make_plan(job, effort),
      save_plan,
      planning_options,
    )
  )
}

fn stop_bidding(edit state: State, edit tx: Tx, id: Str) {
  var lot = state.lots.get(id) else panic("a row that's due is there")
  if lot.status is not :open or tx.now < lot.closes_at { fail error.other("the slab isn't due") }
  lot.status = :closing
  state.lots.put(id, lot)
  Plannings {}.add(edit tx, id, id)
}

fn make_plan(job: jobs.Job<Text>, effort: Int) -> Plan {
  // The planner gets the slab, its bids and its groups just as they were unsealed, and its plan
  // isn't altered.
  claim before plan.choose(slab, offers, _, _) {
    any access.unseal(state, lot_id) returned unsealed {
      lot_id == job.value and state.lots.row(lot_id)?.slab == slab and unsealed == offers
    }
  }

  claim before plan.choose(_, _, _, groups) {
    any access.unseal_groups(_, lot_id) returned unsealed {
      lot_id == job.value and unsealed == groups
    }
  }

  claim before plan.choose(_, _, given, _) {
    if job.earlier_tries == 0 { given == effort }
  }

  claim if succeeds {
    any plan.choose(_, _, _, _) returned chosen { chosen == result }
  }

  state = database.state()
  lot = state.lots.get(job.value) else panic("a slab is never removed")
  offers = access.unseal(state, job.value) else panic("a slab is closing until its plan is saved")
  groups = access.unseal_groups(state, job.value) else panic("it's the same slab")
  cores.compute(
    () => plan.choose(lot.slab, offers, effort_after(job.earlier_tries, effort), groups)
  ) else fail error.unavailable("planning was stopped")
}

// A search that ran out of memory or time would do so again, so each try gets half the effort. That
// stops where it would save little more, or a passing shortage could leave a slab with a poor plan.
fn effort_after(failed_tries: Int, effort: Int) -> Int { effort >> min(failed_tries, max_halvings) }

expect [0, 1, 5, 1000].map(tries => effort_after(tries, 3200)) == [3200, 1600, 100, 100]

fn save_plan(edit state: State, edit _tx: Tx, id: Text, chosen: Plan) {
  // What's saved is the plan's cutting list, and all that the plan may miss.
  claim (old state).lots.row(id) is some(was)
    and cutting_list(was.slab, chosen.sales) is some(sawn)
    and state.outcomes.row(id)
      == Private(yard, Outcome { parts: sawn, max_missed_cents: chosen.max_missed_cents })

  var lot = state.lots.get(id) else panic("a slab is never removed")
  if lot.status is not :closing { panic("a slab is closing until its plan is saved") }
  parts = cutting_list(lot.slab, chosen.sales) else panic("the plan breaks a rule of sale")
  state.outcomes.insert(id, Private(yard, Outcome {
    parts,
    max_missed_cents: chosen.max_missed_cents,
  }))

  lot.status = :closed
  state.lots.put(id, lot)
}
