// Makes each change in both the server and the model, and expects the same outcome.
import server/scenarios { Reply }
import /src/scenes { Account, admin }
import ./comparisons { id_of }
import ./rules { Agent, Item, Model, Preview, Rest }

// A root's latest preview, from the model and from the server.
data KeptPreview { modeled: Preview, confirmation: Text }

pub type Lockstep {
  pub readonly model: Model,
  agents: List<Account>,
  removed_agents: List<Account> = [],
  previews: Map<Int, KeptPreview> = Map(),
}

// Starts with the agents, and with objects that have no links or steps.
pub fn Lockstep.new(object_count: Size) -> Lockstep {
  agents = Agent.all.map(agent => scenes.add_account(agent.name, :agent))
  for slot in 0..object_count { expect scenes.add("object {slot}") == id_of(slot) }
  Lockstep { model: Model { items: List.filled(object_count, Item {}) }, agents }
}

fn outcome(reply: Reply) -> Text {
  if reply.status() is 409 | 422 { scenes.refusal(reply) } else { "{reply.status()}" }
}

pub fn Lockstep.compare(self) {
  comparisons.compare_objects(@model)
  comparisons.compare_deletions(@model)
  comparisons.compare_stuck_steps(@model)
  for agent in Agent.all {
    comparisons.compare_offers(@model, @agents[Int(agent)].get("/steps/due"), agent)
  }

  for removed in @removed_agents { expect removed.get("/steps/due").status() == 401 }
}

pub fn Lockstep.link(edit self, slot: Int, owner: Int) {
  expect outcome(scenes.link(id_of(slot), id_of(owner))) == @model.link(slot, owner)
}

pub fn Lockstep.unlink(edit self, slot: Int, owner: Int) {
  expect outcome(scenes.unlink(id_of(slot), id_of(owner))) == @model.unlink(slot, owner)
}

pub fn Lockstep.toggle_mark(edit self, slot: Int) {
  path = "/objects/{id_of(slot)}/protection"
  reply = if @model.items[slot].is_protected { admin().delete(path) } else { admin().put(path, "") }
  expect outcome(reply) == @model.toggle_mark(slot)
}

pub fn Lockstep.add_step(edit self, slot: Int, name: Str, agent: Agent) {
  reply = scenes.add_step(id_of(slot), name, agent.name)
  expect outcome(reply) == (@model.refusal_unless_live(slot) else "201")
  if reply.status() == 201 { @model.add_step(reply.int_at("id"), slot, agent) }
}

pub fn Lockstep.remove_step(edit self, id: Int) {
  reply = admin().delete("/objects/{id_of(@model.step(id).slot)}/steps/{id}")
  expect outcome(reply) == @model.remove_step(id)
}

pub fn Lockstep.preview(edit self, root: Int) {
  shown = scenes.preview(id_of(root))
  expect outcome(shown) == (@model.refusal_unless_live(root) else "200")
  if shown.status() != 200 { return }
  comparisons.compare_preview(@model, shown, root)
  @previews[root] = KeptPreview {
    modeled: @model.preview(root),
    confirmation: shown.json_at("confirmation"),
  }
}

// Confirms the root's latest preview, whatever has happened since.
pub fn Lockstep.confirm(edit self, root: Int) {
  kept = @previews.get(root) else panic("each object starts with a preview")
  reply = admin().post("/deletions", kept.confirmation)
  expect outcome(reply) == @model.confirm(root, kept.modeled)
}

pub fn Lockstep.delete(edit self, root: Int) {
  @preview(root)
  @confirm(root)
}

pub fn Lockstep.finish_step(edit self, agent: Agent, id: Int) {
  expect outcome(scenes.finish(@agents[Int(agent)], id)) == @model.finish_step(agent, id)
}

pub fn Lockstep.report(edit self, agent: Agent, id: Int, rest: Rest) {
  reply = scenes.report(@agents[Int(agent)], id, rest.name, rest.retry_in)
  expect outcome(reply) == @model.report(agent, id, rest)
}

pub fn Lockstep.pass_two_hours(edit self) {
  scenarios.move_clock(2h)
  @model.pass_two_hours()
}

pub fn Lockstep.retry(edit self, id: Int) {
  expect outcome(scenes.retry(admin(), id)) == @model.retry(id)
}

pub fn Lockstep.hand_over(edit self, id: Int, agent: Agent) {
  expect outcome(scenes.hand_over(admin(), id, agent.name)) == @model.hand_over(id, agent)
}

// Here and below, `at` is a place in the model's `deletions`.
pub fn Lockstep.retry_deletion(edit self, at: Int) {
  count = @model.retry_stall(@model.deletions[at].root)
  expect scenes.retry_deletion(admin(), id_of(at)).int_at("count") == count
}

pub fn Lockstep.hand_over_deletion(edit self, at: Int, from: Agent, agent: Agent) {
  reply = scenes.hand_over_deletion(admin(), id_of(at), from.name, agent.name)
  if @model.hand_over_stall(@model.deletions[at].root, from, agent) is some(count) {
    expect reply.int_at("count") == count
  } else {
    expect outcome(reply) == "409 same_agent"
  }
}

pub fn Lockstep.replace_agent(edit self, agent: Agent) {
  scenes.remove_account(@agents[Int(agent)])
  @removed_agents.push(@agents[Int(agent)])
  @agents[Int(agent)] = scenes.add_account(agent.name, :agent)
  @model.replace_agent(agent)
}
