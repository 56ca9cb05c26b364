// The cleanup steps that operators give an object. Each names the agent that has to confirm it.
import error
import json { Json }
import sql { Row }
import server/db { Tx }
import server/http { Created }
import server/row
import server/row_ids { Id }
import ./access { Caller, Operator, Steps }
import ./accounts
import ./inputs { Name, max_steps_per_object }
import ./lifecycle { State }
import ./routes
import ./turns

pub fn add_routes(edit router: http.Router<Caller>) {
  routes.change(edit router, "POST /objects/:id/steps", add_to_object)
  routes.change(edit router, "DELETE /objects/:id/steps/:step_id", remove)
}

pub data NewStep is Json { name: Name, agent: Name }

// A step as it's shown inside its object.
pub data Step { id: Id<Steps>, object_id: Int = 0, name: Text, agent: Text, confirmed_at: Moment? }
pub Step is Row
pub Step is row_ids.Searchable
pub Step is Json { skip object_id }

// The steps of each of these objects that has any, oldest first.
pub fn by_object(edit tx: Tx, object_ids: [Int]) -> Map<Int, List<Step>> {
  rows = tx.all<Step>("""
    select step.object_id, step.id, step.name, account.name as agent, step.confirmed_at
    from {access.steps()} join {access.agents_with_removed()} on account.id = step.agent_id
    where step.object_id = any({object_ids}) order by step.id
    """)
  var found = Map<Int, List<Step>>()
  for step in take rows { found.get_or_insert(step.object_id, []).push(step) }
  found
}

// What a change to one step looks at first, whatever has become of its object.
pub data StepStatus is Row {
  id: Int,
  object_id: Int,
  object_state: State,
  agent_id: Int,
  failure_count: Int,
  confirmed_at: Moment?,
}

// Fails with 404 unless the step is one of these.
pub fn status_among(edit tx: Tx, steps: sql.Rows<Steps>, id: Int) -> StepStatus {
  error.found(tx.one<StepStatus>("""
    select step.id, step.object_id, object.state as object_state, step.agent_id, step.failure_count,
      step.confirmed_at
    from {steps} join {access.objects_with_removed()} on object.id = step.object_id
    where step.id = {id}
    """))
}

pub fn StepStatus.check_is_unfinished(self) {
  if @confirmed_at is not none {
    fail error.conflict("the step is finished", code: "confirmed")
  }
}

pub fn add(edit tx: Tx, object_id: Int, new: NewStep) -> Step {
  agent_id = accounts.agent_named(edit tx, new.agent)
  count = tx.one<Int>("select count(*) from {access.steps()} where object_id = {object_id}")
  if row.required(count) >= max_steps_per_object {
    fail error.new(
      422,
      "an object has {max_steps_per_object} steps at most",
      code: "too_many_steps",
    )
  }

  id = tx.execute_one<Id<Steps>>("""
    insert into {access.steps()} (object_id, name, agent_id)
    values ({object_id}, {new.name}, {agent_id})
    on conflict (object_id, name) do nothing returning id
    """)
    else fail error.conflict("the object has a step of that name", code: "name_taken")
  Step { id, object_id, name: new.name, agent: new.agent, confirmed_at: none }
}

fn add_to_object(operator: Operator, edit tx: Tx, id: Int, new: NewStep) -> Created<Step> {
  turns.wait(edit tx, operator.caller.id)
  lifecycle.check_is_live(edit tx, id)
  Created(add(edit tx, id, new))
}

fn remove(operator: Operator, edit tx: Tx, id: Int, step_id: Int) {
  turns.wait(edit tx, operator.caller.id)
  lifecycle.check_is_live(edit tx, id)
  tx.must_change("delete from {access.steps()} where id = {step_id} and object_id = {id}")
}
