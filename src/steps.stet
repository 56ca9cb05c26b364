// The cleanup steps that operators give an object. Each names the agent that has to confirm it.
import error
import json { Json }
import sql { Row }
import server/db { Tx }
import server/http { Created }
import server/row
import server/row_ids { Id }
import ./access { Caller, Operator, Steps }
import ./accounts
import ./inputs { Name, max_steps_per_object }
import ./lifecycle
import ./routes
import ./turns

pub fn add_routes(edit router: http.Router<Caller>) {
  routes.change(edit router, "POST /objects/:id/steps", add_to_object)
  routes.change(edit router, "DELETE /objects/:id/steps/:step_id", remove)
}

pub data NewStep is Json { name: Name, agent: Name }
pub data Step is Json, Row { id: Id<Steps>, name: Text, agent: Text, confirmed_at: Moment? }

data Placed is Row { object_id: Int, step: Step }

// The steps of each of these objects that has any, oldest first.
pub fn by_object(edit tx: Tx, object_ids: [Int]) -> Map<Int, List<Step>> {
  rows = tx.all<Placed>("""
    select step.object_id, step.id, step.name, account.name as agent, step.confirmed_at
    from {access.steps()} join {access.agents_with_removed()} on account.id = step.agent_id
    where step.object_id = any({object_ids}) order by step.id
    """)
  var found = Map<Int, List<Step>>()
  for placed in take rows { found.get_or_insert(placed.object_id, []).push(placed.step) }
  found
}

pub fn check_is_unfinished(confirmed_at: Moment?) {
  if confirmed_at is not none {
    fail error.conflict("the step is finished", code: "confirmed")
  }
}

pub fn add(edit tx: Tx, object_id: Int, new: NewStep) -> Step {
  agent_id = accounts.agent_named(edit tx, new.agent)
  count = tx.one<Int>("select count(*) from {access.steps()} where object_id = {object_id}")
  if row.required(count) >= max_steps_per_object {
    fail error.new(
      422,
      "an object has {max_steps_per_object} steps at most",
      code: "too_many_steps",
    )
  }

  id = tx.execute_one<Id<Steps>>("""
    insert into {access.steps()} (object_id, name, agent_id)
    values ({object_id}, {new.name}, {agent_id})
    on conflict (object_id, name) do nothing returning id
    """)
    else fail error.conflict("the object has a step of that name", code: "name_taken")
  Step { id, name: new.name, agent: new.agent, confirmed_at: none }
}

fn add_to_object(operator: Operator, edit tx: Tx, id: Int, new: NewStep) -> Created<Step> {
  turns.wait(edit tx, operator.caller.id)
  lifecycle.check_is_live(edit tx, id)
  Created(add(edit tx, id, new))
}

fn remove(operator: Operator, edit tx: Tx, id: Int, step_id: Int) {
  turns.wait(edit tx, operator.caller.id)
  lifecycle.check_is_live(edit tx, id)
  tx.must_change("delete from {access.steps()} where id = {step_id} and object_id = {id}")
}
