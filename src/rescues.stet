// The routes by which operators get failed cleanup going again. None of them finishes a step.
import error
import json { Json }
import server/db { Tx }
import server/http
import ./access { Caller, Operator }
import ./accounts
import ./awaited
import ./deletions
import ./history { StepAssignment }
import ./inputs { Name, Reason }
import ./routes
import ./steps { StepStatus }
import ./turns

pub fn add_routes(edit router: http.Router<Caller>) {
  routes.change(edit router, "POST /steps/:id/retry", retry)
  routes.change(edit router, "POST /steps/:id/handover", hand_over)
  routes.change(edit router, "POST /deletions/:id/retry", retry_stall)
  routes.change(edit router, "POST /deletions/:id/handover", hand_over_stall)
}

fn unfinished_step(edit tx: Tx, id: Int) -> StepStatus {
  step = steps.status_among(edit tx, access.steps().read_only(), id)
  step.check_is_unfinished()
  step
}

fn retry(operator: Operator, edit tx: Tx, id: Int) {
  turns.wait(edit tx, operator.caller.id)
  if unfinished_step(edit tx, id).failure_count == 0 {
    fail error.conflict("the step has no failure", code: "not_failed")
  }

  history.add_retries(edit tx, operator, [id])
}

// Returns the id of the agent that's to take steps from those in `from_ids`. It refuses if no agent
// has the name now, or if that agent is the only one in `from_ids`. It may be one of several, since
// it can take over from removed agents that had its name.
fn successor_id(edit tx: Tx, from_ids: [Int], name: Name) -> Int {
  id = accounts.agent_named(edit tx, name)
  if from_ids.all(from_id => from_id == id) {
    fail error.conflict("a handover needs another agent", code: "same_agent")
  }

  id
}

data Handover is Json { agent: Name, reason: Reason }

fn hand_over(operator: Operator, edit tx: Tx, id: Int, handover: Handover) {
  turns.wait(edit tx, operator.caller.id)
  step = unfinished_step(edit tx, id)
  if step.object_state != :doomed {
    fail error.conflict("the step's object isn't being deleted", code: "not_doomed")
  }

  to_id = successor_id(edit tx, [step.agent_id], handover.agent)
  assignment = StepAssignment { id, agent_id: step.agent_id }
  history.add_handovers(edit tx, operator, [assignment], to_id, handover.reason)
}

data Changed is Json { count: Int }

fn retry_stall(operator: Operator, edit tx: Tx, id: Int) -> Changed {
  claim history.add_retries.calls.size <= 1
  claim if succeeds {
    any history.add_retries(_, _, step_ids) returned _ { result.count == step_ids.size }
  }

  turns.wait(edit tx, operator.caller.id)
  root_id = deletions.root_id(edit tx, id)
  stall = awaited.at_or_below(edit tx, root_id)
  step_ids = tx.all<Int>("select id from {stall} where failure_count > 0")
  history.add_retries(edit tx, operator, step_ids)
  Changed { count: step_ids.size }
}

data StallHandover is Json { from: Name, agent: Name, reason: Reason }

fn hand_over_stall(operator: Operator, edit tx: Tx, id: Int, handover: StallHandover) -> Changed {
  claim history.add_handovers.calls.size <= 1
  claim if succeeds {
    any history.add_handovers(_, _, moved, _, _) returned _ { result.count == moved.size }
  }

  turns.wait(edit tx, operator.caller.id)
  root_id = deletions.root_id(edit tx, id)
  from_ids = accounts.agents_ever_named(edit tx, handover.from)
  to_id = successor_id(edit tx, from_ids, handover.agent)

  // The successor may have taken a removed agent's name, and then it keeps the steps that it has.
  stall = awaited.at_or_below(edit tx, root_id)
  named = tx.all<StepAssignment>("select id, agent_id from {stall} where agent = {handover.from}")
  moving = named.filter(step => step.agent_id != to_id)
  history.add_handovers(edit tx, operator, moving, to_id, handover.reason)
  Changed { count: moving.size }
}
