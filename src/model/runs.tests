// Takes the server and the model through drawn runs of actions, and compares them on the way.
import keys
import random
import sim
import server/scenarios
import /src/scenes { admin, with_server }
import ./lockstep { Lockstep }
import ./rules { Agent, Rest }

with scenarios, Keys, keys.KeyChecks = scenes.test_keys()

const slot_count = 6

type Slot = Int where 0 <= it < slot_count

// Two roots, and objects that are each owned by one or two earlier ones. Most have a step, so even
// a short run has deletions that overlap. Each has a preview, which the run can make stale.
fn drawn_inventory(seed: u64) -> Lockstep {
  var both = Lockstep(slot_count), rng = random.new(seed)
  for slot in 0..slot_count {
    if rng.below(3) > 0 { both.add_step(slot, "first", Agent.all[rng.below(2)]) }
    if slot < 2 { continue }
    for _ in 0..2 { both.link(slot, rng.below(slot)) }
  }

  for slot in 0..slot_count { both.preview(slot) }
  both
}

// It tries the preview that it has first, and asks for a new one if that's refused.
fn delete_first_root(edit both: Lockstep) {
  roots = both.model.slots(
    slot => both.model.items[slot].phase == :live and not both.model.has_surviving_owner(slot, slot)
  )
  root = roots.first() else return
  both.confirm(root)
  if both.model.items[root].phase == :live { both.delete(root) }
}

// Every deletion ends if its agents do what's due, even two that share their dependents. A removed
// agent's step has to be handed over first.
fn run_to_the_end(edit both: Lockstep) {
  for _ in 0..2 {
    delete_first_root(edit both)
    both.compare()
  }

  while both.model.due_steps().first() is some(id) {
    if both.model.step(id).is_agent_removed { both.hand_over(id, :dns) }

    // Each agent tries it twice, and only one of the four calls does anything.
    for _ in 0..2 {
      for agent in Agent.all { both.finish_step(agent, id) }
    }

    both.compare()
  }

  expect admin().get("/deletions?status=running").int_at("items.size") == 0
  for id, step in both.model.steps { expect scenes.history(id) == step.history }
}

type Times = Int where 1 <= it <= 5

type Action =
  | link
  | unlink
  | toggle_mark
  | add_step
  | remove_step
  | preview
  | confirm
  | delete
  | delete_first_root
  | finish_any_step
  | finish_due_step
  | report_due_step
  | report_any_step
  | pass_two_hours
  | retry
  | hand_over
  | retry_deletion
  | hand_over_deletion
  | replace_agent
  | hand_to_namesake

// An action uses those of these that it needs. `pick` chooses among the steps or the deletions that
// there are by then.
data Arguments { slot: Slot, owner: Slot, agent: Agent, pick: u8, rest: Rest, times: Times }

fn picked(choices: [Int], pick: u8) -> Int? { choices.get(Int(pick) % max(choices.size, 1)) }

// `count` is how many actions came before, which keeps the names of new steps apart.
fn act(edit both: Lockstep, action: Action, arguments: Arguments, count: Int) {
  Arguments { slot, owner, agent, pick, rest, times } = arguments
  step = picked(both.model.steps.keys(), pick)
  deletion = picked(List.filled_by(both.model.deletions.size, at => at), pick)
  other_agent: Agent = if agent == :dns { :storage } else { :dns }
  match action {
    :link => both.link(slot, owner)
    :unlink => both.unlink(slot, owner)
    :toggle_mark => both.toggle_mark(slot)
    :add_step => both.add_step(slot, "step {count}", agent)
    :remove_step => both.remove_step(step else return)
    :preview => both.preview(slot)
    :confirm => both.confirm(slot)
    :delete => both.delete(slot)
    :delete_first_root => delete_first_root(edit both)
    :finish_any_step => both.finish_step(agent, step else return)
    :finish_due_step => {
      id = both.model.due_steps().last_where(due => both.model.step(due).agent == agent) else return
      both.finish_step(agent, id)
    }
    :report_due_step => {
      id = picked(both.model.due_steps(), pick) else return
      for _ in 0..times { both.report(both.model.step(id).agent, id, rest) }
    }
    :report_any_step => both.report(agent, step else return, rest)
    :pass_two_hours => both.pass_two_hours()
    :retry => both.retry(step else return)
    :hand_over => both.hand_over(step else return, agent)
    :retry_deletion => both.retry_deletion(deletion else return)
    :hand_over_deletion => both.hand_over_deletion(deletion else return, agent, other_agent)
    :replace_agent => both.replace_agent(agent)
    :hand_to_namesake => both.hand_over_deletion(deletion else return, agent, agent)
  }
}

// Each test draws from just some of the actions, so that a short run has enough of those. They're
// lists, since a `where` on the type would make the runs about half as long.
const inventory_actions: List<Action> = [
  :link,
  :unlink,
  :toggle_mark,
  :add_step,
  :remove_step,
  :preview,
  :confirm,
  :delete,
  :delete_first_root,
  :finish_any_step,
  :finish_due_step,
]

type InventoryRun = List<Arguments> where it.size <= 12

test "the server agrees with a plain inventory" (seed: u64, run: InventoryRun) {
  set_time_limit(5m)
  with_server(() => {
    var both = drawn_inventory(seed)
    for count, arguments in run {
      act(edit both, sim.one_of(inventory_actions), arguments, count)
      both.compare()
    }

    run_to_the_end(edit both)
  })
}

const step_edits: List<Action> = [:add_step, :remove_step]

// A longer run seldom confirms a preview whose steps are all that has changed.
test "the server agrees with a plain inventory when steps change after a preview" (
  seed: u64,
  arguments: Arguments,
) {
  set_time_limit(5m)
  with_server(() => {
    var both = drawn_inventory(seed)
    act(edit both, sim.one_of(step_edits), arguments, 0)
    for root in 0..slot_count { both.confirm(root) }

    both.compare()
  })
}

const failure_actions: List<Action> = [
  :delete_first_root,
  :finish_any_step,
  :report_due_step,
  :report_any_step,
  :pass_two_hours,
  :retry,
  :hand_over,
  :retry_deletion,
  :hand_over_deletion,
  :replace_agent,
  :hand_to_namesake,
]

// Ten moves of the clock come to less than a day.
type FailureRun = List<Arguments> where it.size <= 10

// It starts with a deletion whose due steps have all failed, so even a short run has some to
// rescue.
test "the server agrees with a plain inventory when steps fail" (
  seed: u64,
  first: Rest,
  run: FailureRun,
) {
  set_time_limit(5m)
  with_server(() => {
    var both = drawn_inventory(seed)
    delete_first_root(edit both)
    both.compare()
    for id in both.model.due_steps() { both.report(both.model.step(id).agent, id, first) }
    for count, arguments in run {
      act(edit both, sim.one_of(failure_actions), arguments, count)
      both.compare()
    }

    run_to_the_end(edit both)
  })
}
