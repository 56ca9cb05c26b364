// Compares what the server shows with the model.
import json
import server/scenarios { Reply }
import /src/scenes { admin }
import ./rules { Agent, Model, Preview }

// The server numbers objects and deletions from 1, and the model from 0.
pub fn id_of(place: Int) -> Int { place + 1 }

fn slot_of(id: Int) -> Int { id - 1 }

fn ids_in_order(reply: Reply, path: Str) -> List<Int> {
  List.filled_by(reply.int_at("{path}.size"), at => reply.int_at("{path}.{at}.id"))
}

fn ids_at(reply: Reply, path: Str) -> List<Int> { ids_in_order(reply, path).sorted() }

fn ids_json(slots: [Int]) -> Text { json.encode(slots.map(slot => id_of(slot)).sorted()) }

fn slots_at(reply: Reply, path: Str) -> List<Int> { ids_at(reply, path).map(id => slot_of(id)) }

// Each step in a list has its agent, and its failure if it has one.
fn compare_steps(model: Model, listed: Reply) {
  for at, id in ids_in_order(listed, "items") {
    (step, shown) = (model.step(id), listed.json_at("items.{at}"))
    expect listed.text_at("items.{at}.agent") == step.agent.name
    expect shown.contains(`"failure"`) == (step.is_agent_removed or not step.reports.is_empty())
    if step.reports.is_empty() and not step.is_agent_removed { continue }
    reason = if step.reports.last() is some(latest) {
      latest.name
    } else {
      "its agent has been removed"
    }

    expect listed.text_at("items.{at}.failure.reason") == reason
    expect listed.int_at("items.{at}.failure.count") == step.reports.size
    expect listed.json_at("items.{at}.failure.is_stuck") == "{step.is_stuck()}"
    expect shown.contains(`"retry_at"`) == not step.is_stuck()
  }
}

pub fn compare_preview(model: Model, shown: Reply, root: Int) {
  Preview { slots: doomed, step_ids } = model.preview(root)
  expect shown.json_at("confirmation.step_ids") == json.encode(step_ids)
  expect slots_at(shown, "doomed") == doomed
  order = ids_in_order(shown, "doomed").map(id => slot_of(id))
  for at, slot in order {
    expect ids_at(shown, "doomed.{at}.steps") == model.items[slot].open_step_ids

    // from the bottom up
    expect not order[..at].any(earlier => model.items[slot].owners.has(earlier))
  }

  expect slots_at(shown, "spared")
    == model.slots(slot => model.loses_an_owner(slot, root) and not doomed.has(slot))
  for at, id in ids_in_order(shown, "spared") {
    expect shown.json_at("spared.{at}.kept_by")
      == ids_json(model.surviving_owners(slot_of(id), root))
  }

  expect slots_at(shown, "blockers") == model.slots(slot => model.blocks(slot, root))
  for at, id in ids_in_order(shown, "blockers") {
    var reasons = List<Text>()
    if model.items[slot_of(id)].is_protected { reasons.push("protected") }
    if model.has_surviving_owner(slot_of(id), root) { reasons.push("surviving_owner") }
    expect shown.json_at("blockers.{at}.reasons") == json.encode(reasons)
  }
}

// A stall has the unfinished steps at and below an object, with the stuck ones first, and then the
// due ones.
fn compare_stall(model: Model, stall: Reply, top: Int) {
  ids = ids_in_order(stall, "items")
  expect ids.sorted() == model.stall(top)

  due = model.due_steps().filter(id => ids.has(id))
  expect ids.map(id => (not model.step(id).is_stuck(), not due.has(id))).is_sorted()
  compare_steps(model, stall)
  for at, id in ids {
    expect stall.json_at("items.{at}.is_due") == "{due.has(id)}"
    expect model.items[slot_of(stall.int_at("items.{at}.object_id"))].open_step_ids.has(id)
  }

  // Some agent can always move it on.
  if model.items[top].phase == :doomed { expect not due.is_empty() }
}

pub fn compare_objects(model: Model) {
  present = model.slots(slot => model.items[slot].phase != :removed)
  expect slots_at(admin().get("/objects"), "items") == present
  for slot in present {
    (item, shown) = (model.items[slot], admin().get("/objects/{id_of(slot)}"))
    expect shown.text_at("state") == item.phase.name
    expect shown.json_at("is_protected") == "{item.is_protected}"
    expect shown.json_at("owner_ids") == ids_json(item.owners.keys())
    if item.phase == :doomed {
      compare_stall(model, admin().get("/objects/{id_of(slot)}/stall"), slot)
    }
  }
}

pub fn compare_deletions(model: Model) {
  listed = admin().get("/deletions")
  expect listed.int_at("items.size") == model.deletions.size
  for at, deletion in model.deletions {
    left = deletion.slots.count(slot => model.items[slot].phase != :removed)
    expect listed.int_at("items.{at}.root_id") == id_of(deletion.root)
    expect listed.int_at("items.{at}.object_count") == deletion.slots.size
    expect listed.int_at("items.{at}.remaining_count") == left
    expect listed.text_at("items.{at}.status") == if left == 0 { "finished" } else { "running" }
    expect slots_at(admin().get("/deletions/{id_of(at)}/objects"), "items") == deletion.slots
    compare_stall(model, admin().get("/deletions/{id_of(at)}/stall"), deletion.root)
  }
}

pub fn compare_offers(model: Model, offered: Reply, agent: Agent) {
  expect ids_at(offered, "items") == model.offered_steps(agent)
  compare_steps(model, offered)
}

pub fn compare_stuck_steps(model: Model) {
  stuck = admin().get("/steps/stuck")
  expect ids_in_order(stuck, "items") == model.stuck_steps()
  compare_steps(model, stuck)
}
