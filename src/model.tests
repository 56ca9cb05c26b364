// Compares the server with a slow, plain inventory that's written from SPEC.md and NOTES.md, and
// shares no code with it.
import json
import keys
import random
import sim
import server/scenarios { Reply }
import ./scenes { Account, admin, refusal, with_server }

with scenarios, Keys, keys.KeyChecks = scenes.test_keys()

const slot_count = 6

// An object's place in the model. Its id is one more.
type Slot = Int where 0 <= it < slot_count

type Phase = live | doomed | removed

type Agent = dns | storage

data Item {
  owners: Set<Int> = Set(),
  is_protected: Bool = false,
  open_step_ids: List<Int> = [],
  phase: Phase = :live,
}

// A deletion's place in the model is also one less than its id.
data Deletion { root: Int, slots: List<Int> }

// What a preview would have doomed at the time, their steps, and the body that confirms it.
data Preview { slots: List<Int>, step_ids: List<Int>, confirmation: Text }

// The model's clock only moves by two hours at a time, so a rest of an hour ends at its next move,
// and one of a day outlasts the run.
table Rest | retry_in: Int? {
  hour     | 3_600
  day      | 86_400
  stuck    | none
}

// `reports` are those since it was last retried or handed over, and `history` is as
// `scenes.history` gives it. `agent` is a name, which a removed agent shares with a new one.
data Step {
  slot: Int,
  agent: Agent,
  is_agent_removed: Bool = false,
  reports: List<Rest> = [],
  has_rested: Bool = false,
  history: List<Text> = [],
}

fn Step.belongs_to(self, agent: Agent) -> Bool { @agent == agent and not @is_agent_removed }

fn Step.is_stuck(self) -> Bool {
  @is_agent_removed or @reports.size >= 5 or @reports.last() == some(:stuck)
}

fn Step.is_ready(self) -> Bool { not @is_stuck() and (@reports.is_empty() or @has_rested) }

type Model {
  items: List<Item>,
  agents: List<Account>,
  removed_agents: List<(Agent, Account)> = [],
  steps: Map<Int, Step> = Map(),        // by id, including the confirmed ones
  previews: Map<Int, Preview> = Map(),  // each root's latest
  deletions: List<Deletion> = [],
}

fn Model.slots(self, is_wanted: fn(Int) -> Bool) -> List<Int> {
  List.filled_by(@items.size, slot => slot).filter(slot => is_wanted(slot))
}

fn Model.is_at_or_below(self, slot: Int, top: Int) -> Bool {
  slot == top or @items[slot].owners.any(owner => @is_at_or_below(owner, top))
}

fn Model.surviving_owners(self, slot: Int, root: Int) -> List<Int> {
  @slots(owner => {
    @items[slot].owners.has(owner)
      and @items[owner].phase == :live
      and not @would_vanish(owner, root)
  })
}

fn Model.has_surviving_owner(self, slot: Int, root: Int) -> Bool {
  not @surviving_owners(slot, root).is_empty()
}

fn Model.loses_an_owner(self, slot: Int, root: Int) -> Bool {
  @items[slot].owners.any(owner => @would_vanish(owner, root))
}

fn Model.would_vanish(self, slot: Int, root: Int) -> Bool {
  slot == root or (@loses_an_owner(slot, root) and not @has_surviving_owner(slot, root))
}

fn Model.blocks(self, slot: Int, root: Int) -> Bool {
  @would_vanish(slot, root) and (@items[slot].is_protected or @has_surviving_owner(slot, root))
}

fn Model.is_at_the_bottom(self, slot: Int) -> Bool {
  @items[slot].phase == :doomed
    and not @items.any(item => item.phase == :doomed and item.owners.has(slot))
}

// Each of these lists has the ids of some unfinished steps, in order.
fn Model.open_steps_of(self, slots: [Int]) -> List<Int> {
  slots.flat_map(slot => @items[slot].open_step_ids).sorted()
}

fn Model.awaited_steps(self) -> List<Int> {
  @open_steps_of(@slots(slot => @items[slot].phase == :doomed))
}

fn Model.stall(self, top: Int) -> List<Int> {
  @awaited_steps().filter(id => @is_at_or_below(@step(id).slot, top))
}

fn Model.stuck_steps(self) -> List<Int> { @awaited_steps().filter(id => @step(id).is_stuck()) }

fn Model.due_steps(self) -> List<Int> { @open_steps_of(@slots(slot => @is_at_the_bottom(slot))) }

fn Model.offered_steps(self, agent: Agent) -> List<Int> {
  @due_steps().filter(id => @step(id).belongs_to(agent) and @step(id).is_ready())
}

fn Model.remove_finished(edit self) {
  loop {
    finished = @slots(slot => @is_at_the_bottom(slot) and @items[slot].open_step_ids.is_empty())
    slot = finished.first() else return
    @items[slot] = Item { phase: :removed }
    for edit item in @items { _ = item.owners.swap_remove(slot) }
  }
}

// The status of a change to an object that nothing else is wrong with.
fn Model.status_for(self, slot: Int, success: Int) -> Int {
  match @items[slot].phase {
    :live => success
    :doomed => 409
    :removed => 404
  }
}

fn ids_in_order(reply: Reply, path: Str) -> List<Int> {
  List.filled_by(reply.int_at("{path}.size"), at => reply.int_at("{path}.{at}.id"))
}

fn ids_at(reply: Reply, path: Str) -> List<Int> { ids_in_order(reply, path).sorted() }

fn ids_json(slots: [Int]) -> Text { json.encode(slots.map(slot => slot + 1).sorted()) }

fn slots_at(reply: Reply, path: Str) -> List<Int> { ids_at(reply, path).map(id => id - 1) }

fn Model.link(edit self, slot: Int, owner: Int) {
  status = @status_for(slot, match @items[owner].phase {
    :live => if @is_at_or_below(owner, slot) { 409 } else { 204 }
    :doomed => 409
    :removed => 422
  })

  expect scenes.link(slot + 1, owner + 1).status() == status
  if status == 204 { @items[slot].owners.add(owner) }
}

fn Model.unlink(edit self, slot: Int, owner: Int) {
  status = @status_for(slot, if @items[slot].owners.has(owner) { 204 } else { 404 })
  expect scenes.unlink(slot + 1, owner + 1).status() == status
  if status == 204 { _ = @items[slot].owners.swap_remove(owner) }
}

fn Model.toggle_mark(edit self, slot: Int) {
  method = if @items[slot].is_protected { "DELETE" } else { "PUT" }
  status = admin().client.call(method, "/objects/{slot + 1}/protection", "").status()
  expect status == @status_for(slot, 204)
  if status == 204 { @items[slot].is_protected = method == "PUT" }
}

fn Model.add_step(edit self, slot: Int, name: Str, agent: Agent) {
  reply = scenes.add_step(slot + 1, name, agent.name)
  expect reply.status() == @status_for(slot, 201)
  if reply.status() != 201 { return }
  @items[slot].open_step_ids.push(reply.int_at("id"))
  @steps[reply.int_at("id")] = Step { slot, agent }
}

// Picks any step that there is, whether it's open or confirmed.
fn Model.pick_step(self, pick: u8) -> (Int, Step)? {
  entry = try @steps.entry_list().get(Int(pick) % max(@steps.size, 1))
  (entry.key, entry.value)
}

fn Model.remove_step(edit self, pick: u8) {
  (id, step) = @pick_step(pick) else return
  status = admin().delete("/objects/{step.slot + 1}/steps/{id}").status()
  expect status == @status_for(step.slot, 204)
  if status != 204 { return }
  @items[step.slot].open_step_ids.retain(other => other != id)
  _ = @steps.swap_remove(id)
}

fn Model.step(self, id: Int) -> Step { @steps.get(id) else panic("the model made it") }

fn Model.is_open(self, id: Int) -> Bool { @items[@step(id).slot].open_step_ids.has(id) }

fn Model.change_step(edit self, id: Int, entry: Str, change: fn(edit Step)) {
  edit step = @steps.get(id) else panic("the model made it")
  step.history.push(entry)
  change(edit step)
}

fn Model.finish_step(edit self, agent: Agent, id: Int) {
  (step, is_open) = (@step(id), @is_open(id))
  is_early = is_open and not @is_at_the_bottom(step.slot)
  status = if not step.belongs_to(agent) { 404 } else if is_early { 409 } else { 204 }
  expect scenes.finish(@agents[Int(agent)], id).status() == status
  if status != 204 or not is_open { return }
  @items[step.slot].open_step_ids.retain(other => other != id)
  @change_step(id, "confirmation by {agent.name}", _ => {})
}

// A change's status, or the code of a 409.
fn outcome(reply: Reply) -> Text {
  if reply.status() == 409 { reply.text_at("code") } else { "{reply.status()}" }
}

fn Model.report(edit self, agent: Agent, id: Int, rest: Rest) {
  answer = outcome(scenes.report(@agents[Int(agent)], id, rest.name, rest.retry_in))
  if not @step(id).belongs_to(agent) {
    expect answer == "404"
  } else if not @is_open(id) {
    expect answer == "confirmed"
  } else if not @is_at_the_bottom(@step(id).slot) {
    expect answer == "not_due"
  } else {
    expect answer == "204"
    @change_step(id, "failure by {agent.name}: {rest.name}", step => {
      step.reports.push(rest)
      step.has_rested = false
    })
  }
}

fn Model.pass_time(edit self) {
  scenarios.move_clock(2h)
  for id in @steps.keys() {
    edit step = @steps.get(id) else panic("it's one of the keys")
    step.has_rested = step.reports.last() == some(:hour)
  }
}

fn Model.note_retry(edit self, id: Int) {
  @change_step(id, "retry by admin", step => step.reports.clear())
}

fn Model.retry(edit self, id: Int) {
  answer = outcome(scenes.retry(admin(), id))
  if not @is_open(id) {
    expect answer == "confirmed"
  } else if @step(id).reports.is_empty() {
    expect answer == "not_failed"
  } else {
    expect answer == "204"
    @note_retry(id)
  }
}

fn Model.note_handover(edit self, id: Int, agent: Agent) {
  entry = "handover by admin from {@step(id).agent.name} to {agent.name}: retired"
  @change_step(id, entry, step => {
    step.agent = agent
    step.is_agent_removed = false
    step.reports.clear()
  })
}

fn Model.hand_over(edit self, id: Int, agent: Agent) {
  answer = outcome(scenes.hand_over(admin(), id, agent.name))
  if not @is_open(id) {
    expect answer == "confirmed"
  } else if @items[@step(id).slot].phase == :live {
    expect answer == "not_doomed"
  } else if @step(id).belongs_to(agent) {
    expect answer == "same_agent"
  } else {
    expect answer == "204"
    @note_handover(id, agent)
  }
}

// Picks any deletion that there is, and returns its id and the steps in its stall.
fn Model.pick_stall(self, pick: u8) -> (Int, List<Int>)? {
  at = Int(pick) % max(@deletions.size, 1)
  deletion = try @deletions.get(at)
  (at + 1, @stall(deletion.root))
}

fn Model.retry_deletion(edit self, pick: u8) {
  (deletion_id, stall) = @pick_stall(pick) else return
  ids = stall.filter(id => not @step(id).reports.is_empty())
  expect scenes.retry_deletion(admin(), deletion_id).int_at("count") == ids.size
  for id in ids { @note_retry(id) }
}

fn Model.hand_over_deletion(edit self, pick: u8, from: Agent) {
  (deletion_id, stall) = @pick_stall(pick) else return
  agent: Agent = if from == :dns { :storage } else { :dns }
  ids = stall.filter(id => @step(id).agent == from)
  reply = scenes.hand_over_deletion(admin(), deletion_id, from.name, agent.name)
  expect reply.int_at("count") == ids.size
  for id in ids { @note_handover(id, agent) }
}

// Removes an agent's account, and adds another with its name.
fn Model.replace_agent(edit self, agent: Agent) {
  scenes.remove_account(@agents[Int(agent)])
  @removed_agents.push((agent, @agents[Int(agent)]))
  @agents[Int(agent)] = scenes.add_account(agent.name, :agent)
  for id in @steps.keys() {
    edit step = @steps.get(id) else panic("it's one of the keys")
    if step.agent == agent { step.is_agent_removed = true }
  }
}

// Hands a deletion's steps over from an agent's name to the same name.
fn Model.hand_to_namesake(edit self, pick: u8, agent: Agent) {
  (deletion_id, stall) = @pick_stall(pick) else return
  reply = scenes.hand_over_deletion(admin(), deletion_id, agent.name, agent.name)
  if not @removed_agents.any(removed => removed.0 == agent) {
    expect outcome(reply) == "same_agent"
    return
  }

  ids = stall.filter(id => @step(id).agent == agent and @step(id).is_agent_removed)
  expect reply.int_at("count") == ids.size
  for id in ids { @note_handover(id, agent) }
}

// Each step in a list has its agent, and its failure if it has one.
fn Model.compare_steps(self, listed: Reply) {
  for at, id in ids_in_order(listed, "items") {
    (step, shown) = (@step(id), listed.json_at("items.{at}"))
    expect listed.text_at("items.{at}.agent") == step.agent.name
    expect shown.contains(`"failure"`) == (step.is_agent_removed or not step.reports.is_empty())
    if step.reports.is_empty() and not step.is_agent_removed { continue }
    reason = if step.reports.last() is some(latest) {
      latest.name
    } else {
      "its agent has been removed"
    }

    expect listed.text_at("items.{at}.failure.reason") == reason
    expect listed.int_at("items.{at}.failure.count") == step.reports.size
    expect listed.json_at("items.{at}.failure.is_stuck") == "{step.is_stuck()}"
    expect shown.contains(`"retry_at"`) == not step.is_stuck()
  }
}

fn Model.compare_preview(self, shown: Reply, root: Int) {
  doomed = @slots(slot => @would_vanish(slot, root))
  expect slots_at(shown, "doomed") == doomed
  order = ids_in_order(shown, "doomed").map(id => id - 1)
  for at, slot in order {
    expect ids_at(shown, "doomed.{at}.steps") == @items[slot].open_step_ids
    expect not order[..at].any(earlier => @items[slot].owners.has(earlier))  // from the bottom up
  }

  expect slots_at(shown, "spared")
    == @slots(slot => @loses_an_owner(slot, root) and not doomed.has(slot))
  for at, id in ids_in_order(shown, "spared") {
    expect shown.json_at("spared.{at}.kept_by") == ids_json(@surviving_owners(id - 1, root))
  }

  expect slots_at(shown, "blockers") == @slots(slot => @blocks(slot, root))
  for at, id in ids_in_order(shown, "blockers") {
    var reasons = List<Text>()
    if @items[id - 1].is_protected { reasons.push("protected") }
    if @has_surviving_owner(id - 1, root) { reasons.push("surviving_owner") }
    expect shown.json_at("blockers.{at}.reasons") == json.encode(reasons)
  }
}

fn Model.preview(edit self, root: Int) {
  shown = scenes.preview(root + 1)
  expect shown.status() == @status_for(root, 200)
  if shown.status() != 200 { return }
  @compare_preview(shown, root)
  slots = @slots(slot => @would_vanish(slot, root))
  expect shown.json_at("confirmation.step_ids") == json.encode(@open_steps_of(slots))
  @previews[root] = Preview {
    slots,
    step_ids: @open_steps_of(slots),
    confirmation: shown.json_at("confirmation"),
  }
}

// Confirms the root's latest preview, whatever has happened since.
fn Model.confirm(edit self, root: Int) {
  previewed = @previews.get(root) else panic("each object starts with a preview")
  reply = admin().post("/deletions", previewed.confirmation)
  if @items[root].phase != :live {
    expect reply.status() == @status_for(root, 201)
    return
  }

  slots = @slots(slot => @would_vanish(slot, root))
  if slots.any(slot => @blocks(slot, root)) {
    expect refusal(reply) == "409 blocked"
  } else if slots != previewed.slots or @open_steps_of(slots) != previewed.step_ids {
    expect refusal(reply) == "409 preview_changed"
  } else {
    expect reply.status() == 201
    for slot in slots { @items[slot].phase = :doomed }
    @deletions.push(Deletion { root, slots })
  }
}

fn Model.delete(edit self, root: Int) {
  @preview(root)
  @confirm(root)
}

// A stall has the unfinished steps at and below an object, with the stuck ones first, and then the
// due ones.
fn Model.compare_stall(self, stall: Reply, top: Int) {
  ids = ids_in_order(stall, "items")
  expect ids.sorted() == @stall(top)

  due_ids = @due_steps().filter(id => ids.has(id))
  expect ids.map(id => (not @step(id).is_stuck(), not due_ids.has(id))).is_sorted()
  @compare_steps(stall)
  for at, id in ids {
    expect stall.json_at("items.{at}.is_due") == "{due_ids.has(id)}"
    expect @items[stall.int_at("items.{at}.object_id") - 1].open_step_ids.has(id)
  }

  // Some agent can always move it on.
  if @items[top].phase == :doomed { expect not due_ids.is_empty() }
}

fn Model.compare_objects(self) {
  present = @slots(slot => @items[slot].phase != :removed)
  expect slots_at(admin().get("/objects"), "items") == present
  for slot in present {
    (item, shown) = (@items[slot], admin().get("/objects/{slot + 1}"))
    expect shown.text_at("state") == item.phase.name
    expect shown.json_at("is_protected") == "{item.is_protected}"
    expect shown.json_at("owner_ids") == ids_json(item.owners.keys())
    if item.phase == :doomed {
      @compare_stall(admin().get("/objects/{slot + 1}/stall"), slot)
    }
  }
}

fn Model.compare_deletions(self) {
  listed = admin().get("/deletions")
  expect listed.int_at("items.size") == @deletions.size
  for at, deletion in @deletions {
    left = deletion.slots.count(slot => @items[slot].phase != :removed)
    expect listed.int_at("items.{at}.root_id") == deletion.root + 1
    expect listed.int_at("items.{at}.object_count") == deletion.slots.size
    expect listed.int_at("items.{at}.remaining_count") == left
    expect listed.text_at("items.{at}.status") == if left == 0 { "finished" } else { "running" }
    expect slots_at(admin().get("/deletions/{at + 1}/objects"), "items") == deletion.slots
    @compare_stall(admin().get("/deletions/{at + 1}/stall"), deletion.root)
  }
}

// Removes what has finished, as the server should have, and compares the two.
fn Model.settle(edit self) {
  @remove_finished()
  @compare_objects()
  @compare_deletions()
  for agent in Agent.all {
    offered = @agents[Int(agent)].get("/steps/due")
    expect ids_at(offered, "items") == @offered_steps(agent)
    @compare_steps(offered)
  }

  for (_, removed) in @removed_agents { expect removed.get("/steps/due").status() == 401 }

  stuck = admin().get("/steps/stuck")
  expect ids_in_order(stuck, "items") == @stuck_steps()
  @compare_steps(stuck)
}

// Two roots, and objects that are each owned by one or two earlier ones. Most have a step, so even
// a short run has deletions that overlap. Each has a preview, which the run can make stale.
fn Model.drawn(seed: u64) -> Model {
  agents = Agent.all.map(agent => scenes.add_account(agent.name, :agent))
  var model = Model { items: List.filled(slot_count, Item {}), agents }, rng = random.new(seed)
  for slot in 0..slot_count {
    expect scenes.add("object {slot}") == slot + 1
    if rng.below(3) > 0 { model.add_step(slot, "first", Agent.all[rng.below(2)]) }
    if slot < 2 { continue }
    for _ in 0..2 { model.link(slot, rng.below(slot)) }
  }

  for slot in 0..slot_count { model.preview(slot) }
  model
}

// It tries the preview that it has first, and asks for a new one if that's refused.
fn Model.delete_first_root(edit self) {
  roots = @slots(slot => @items[slot].phase == :live and not @has_surviving_owner(slot, slot))
  root = roots.first() else return
  @confirm(root)
  if @items[root].phase == :live { @delete(root) }
}

// Every deletion ends if its agents do what's due, even two that share their dependents. A removed
// agent's step has to be handed over first.
fn Model.run_to_the_end(edit self) {
  for _ in 0..2 {
    @delete_first_root()
    @settle()
  }

  while @due_steps().first() is some(id) {
    if @step(id).is_agent_removed { @hand_over(id, :dns) }

    // Each agent tries it twice, and only one of the four calls does anything.
    for _ in 0..2 {
      for agent in Agent.all { @finish_step(agent, id) }
    }

    @settle()
  }

  expect admin().get("/deletions?status=running").int_at("items.size") == 0
  for id, step in @steps { expect scenes.history(id) == step.history }
}

type Times = Int where 1 <= it <= 5

type Action =
  | link
  | unlink
  | toggle_mark
  | add_step
  | remove_step
  | preview
  | confirm
  | delete
  | delete_first_root
  | finish_any_step
  | finish_due_step
  | report_due_step
  | report_any_step
  | pass_time
  | retry
  | hand_over
  | retry_deletion
  | hand_over_deletion
  | replace_agent
  | hand_to_namesake

// An action uses those of these that it needs. `pick` chooses among the steps or the deletions that
// there are by then.
data Arguments { slot: Slot, owner: Slot, agent: Agent, pick: u8, rest: Rest, times: Times }

fn picked(ids: [Int], pick: u8) -> Int? { ids.get(Int(pick) % max(ids.size, 1)) }

// `count` is how many actions came before, which keeps the names of new steps apart.
fn Model.act(edit self, action: Action, arguments: Arguments, count: Int) {
  Arguments { slot, owner, agent, pick, rest, times } = arguments
  step_ids = @steps.keys()
  match action {
    :link => @link(slot, owner)
    :unlink => @unlink(slot, owner)
    :toggle_mark => @toggle_mark(slot)
    :add_step => @add_step(slot, "step {count}", agent)
    :remove_step => @remove_step(pick)
    :preview => @preview(slot)
    :confirm => @confirm(slot)
    :delete => @delete(slot)
    :delete_first_root => @delete_first_root()
    :finish_any_step => @finish_step(agent, picked(step_ids, pick) else return)
    :finish_due_step => {
      id = @due_steps().last_where(due => @step(due).agent == agent) else return
      @finish_step(agent, id)
    }
    :report_due_step => {
      id = picked(@due_steps(), pick) else return
      for _ in 0..times { @report(@step(id).agent, id, rest) }
    }
    :report_any_step => @report(agent, picked(step_ids, pick) else return, rest)
    :pass_time => @pass_time()
    :retry => @retry(picked(step_ids, pick) else return)
    :hand_over => @hand_over(picked(step_ids, pick) else return, agent)
    :retry_deletion => @retry_deletion(pick)
    :hand_over_deletion => @hand_over_deletion(pick, agent)
    :replace_agent => @replace_agent(agent)
    :hand_to_namesake => @hand_to_namesake(pick, agent)
  }
}

// Each test draws from just some of the actions, so that a short run has enough of those. They're
// lists, since a `where` on the type would make the runs about half as long.
const inventory_actions: List<Action> = [
  :link,
  :unlink,
  :toggle_mark,
  :add_step,
  :remove_step,
  :preview,
  :confirm,
  :delete,
  :delete_first_root,
  :finish_any_step,
  :finish_due_step,
]

type InventoryRun = List<Arguments> where it.size <= 12

test "the server agrees with a plain inventory" (seed: u64, run: InventoryRun) {
  set_time_limit(5m)
  with_server(() => {
    var model = Model.drawn(seed)
    for count, arguments in run {
      model.act(sim.one_of(inventory_actions), arguments, count)
      model.settle()
    }

    model.run_to_the_end()
  })
}

const step_edits: List<Action> = [:add_step, :remove_step]

// A longer run seldom confirms a preview whose steps are all that has changed.
test "the server agrees with a plain inventory when steps change after a preview" (
  seed: u64,
  arguments: Arguments,
) {
  set_time_limit(5m)
  with_server(() => {
    var model = Model.drawn(seed)
    model.act(sim.one_of(step_edits), arguments, 0)
    for root in 0..slot_count {
      model.confirm(root)
      model.remove_finished()
    }

    model.settle()
  })
}

const failure_actions: List<Action> = [
  :delete_first_root,
  :finish_any_step,
  :report_due_step,
  :report_any_step,
  :pass_time,
  :retry,
  :hand_over,
  :retry_deletion,
  :hand_over_deletion,
  :replace_agent,
  :hand_to_namesake,
]

// Ten moves of the clock come to less than a day.
type FailureRun = List<Arguments> where it.size <= 10

// It starts with a deletion whose due steps have all failed, so even a short run has some to
// rescue.
test "the server agrees with a plain inventory when steps fail" (
  seed: u64,
  first: Rest,
  run: FailureRun,
) {
  set_time_limit(5m)
  with_server(() => {
    var model = Model.drawn(seed)
    model.delete_first_root()
    model.settle()
    for id in model.due_steps() { model.report(model.step(id).agent, id, first) }
    for count, arguments in run {
      model.act(sim.one_of(failure_actions), arguments, count)
      model.settle()
    }

    model.run_to_the_end()
  })
}
