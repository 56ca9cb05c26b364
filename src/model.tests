// Compares the server with a slow, plain inventory that's written from SPEC.md and NOTES.md, and
// shares no code with it.
import keys
import random
import server/scenarios { Reply, TestClient }
import ./scenes { admin, with_server }

with scenarios, Keys, keys.KeyChecks = scenes.test_keys()

const slot_count = 6

// An object's place in the model. Its id is one more.
type Slot = Int where 0 <= it < slot_count

type Phase = live | doomed | removed

data Item {
  owners: Set<Int> = Set(),
  is_protected: Bool = false,
  open_step_ids: List<Int> = [],
  phase: Phase = :live,
}

type Model { items: List<Item> }

fn Model.slots(self, is_wanted: fn(Int) -> Bool) -> List<Int> {
  List.filled_by(@items.size, slot => slot).filter(slot => is_wanted(slot))
}

fn Model.is_at_or_below(self, slot: Int, top: Int) -> Bool {
  slot == top or @items[slot].owners.any(owner => @is_at_or_below(owner, top))
}

fn Model.has_surviving_owner(self, slot: Int, root: Int) -> Bool {
  @items[slot].owners.any(owner => @items[owner].phase == :live and not @would_vanish(owner, root))
}

fn Model.loses_an_owner(self, slot: Int, root: Int) -> Bool {
  @items[slot].owners.any(owner => @would_vanish(owner, root))
}

fn Model.would_vanish(self, slot: Int, root: Int) -> Bool {
  slot == root or (@loses_an_owner(slot, root) and not @has_surviving_owner(slot, root))
}

fn Model.blocks(self, slot: Int, root: Int) -> Bool {
  @would_vanish(slot, root) and (@items[slot].is_protected or @has_surviving_owner(slot, root))
}

fn Model.is_at_the_bottom(self, slot: Int) -> Bool {
  @items[slot].phase == :doomed
    and not @items.any(item => item.phase == :doomed and item.owners.has(slot))
}

// The unfinished steps of the doomed objects that pass a test.
fn Model.step_ids(self, is_wanted: fn(Int) -> Bool) -> List<Int> {
  @slots(slot => @items[slot].phase == :doomed and is_wanted(slot))
    .flat_map(slot => @items[slot].open_step_ids)
    .sorted()
}

fn Model.remove_finished(edit self) {
  loop {
    finished = @slots(slot => @is_at_the_bottom(slot) and @items[slot].open_step_ids.is_empty())
    slot = finished.first() else return
    @items[slot] = Item { phase: :removed }
    for edit item in @items { _ = item.owners.swap_remove(slot) }
  }
}

// The status of a change to an object that nothing else is wrong with.
fn Model.status_for(self, slot: Int, success: Int) -> Int {
  match @items[slot].phase {
    :live => success
    :doomed => 409
    :removed => 404
  }
}

fn ids_at(reply: Reply, path: Str) -> List<Int> {
  List.filled_by(reply.int_at("{path}.size"), at => reply.int_at("{path}.{at}.id")).sorted()
}

fn slots_at(reply: Reply, path: Str) -> List<Int> { ids_at(reply, path).map(id => id - 1) }

fn Model.link(edit self, slot: Int, owner: Int) {
  status = @status_for(slot, match @items[owner].phase {
    :live => if @is_at_or_below(owner, slot) { 409 } else { 204 }
    :doomed => 409
    :removed => 422
  })

  expect scenes.link(slot + 1, owner + 1).status() == status
  if status == 204 { @items[slot].owners.add(owner) }
}

fn Model.unlink(edit self, slot: Int, owner: Int) {
  status = @status_for(slot, if @items[slot].owners.has(owner) { 204 } else { 404 })
  expect scenes.unlink(slot + 1, owner + 1).status() == status
  if status == 204 { _ = @items[slot].owners.swap_remove(owner) }
}

fn Model.toggle_mark(edit self, slot: Int) {
  method = if @items[slot].is_protected { "DELETE" } else { "PUT" }
  status = admin().call(method, "/objects/{slot + 1}/protection", "").status()
  expect status == @status_for(slot, 204)
  if status == 204 { @items[slot].is_protected = method == "PUT" }
}

fn Model.add_step(edit self, slot: Int, name: Str) {
  reply = scenes.add_step(slot + 1, name, "agent")
  expect reply.status() == @status_for(slot, 201)
  if reply.status() == 201 { @items[slot].open_step_ids.push(reply.int_at("id")) }
}

fn Model.finish_step(edit self, agent: TestClient, slot: Int) {
  id = @items[slot].open_step_ids.last() else return
  is_due = @is_at_the_bottom(slot)
  expect scenes.finish(agent, id).status() == if is_due { 204 } else { 409 }
  if is_due { _ = @items[slot].open_step_ids.pop() }
}

fn Model.delete(edit self, root: Int) {
  shown = scenes.preview(root + 1)
  expect shown.status() == @status_for(root, 200)
  if shown.status() != 200 { return }

  doomed = @slots(slot => @would_vanish(slot, root))
  spared = @slots(slot => @loses_an_owner(slot, root) and not doomed.has(slot))
  blockers = @slots(slot => @blocks(slot, root))
  expect slots_at(shown, "doomed") == doomed and slots_at(shown, "spared") == spared
  expect slots_at(shown, "blockers") == blockers

  expect scenes.confirm(shown).status() == if blockers.is_empty() { 201 } else { 409 }
  if blockers.is_empty() {
    for slot in doomed { @items[slot].phase = :doomed }
  }
}

fn Model.compare(self, agent: TestClient) {
  listed = admin().get("/objects")
  present = @slots(slot => @items[slot].phase != :removed)
  expect slots_at(listed, "items") == present
  for at, slot in present {
    expect listed.text_at("items.{at}.state") == @items[slot].phase.name
    if @items[slot].phase != :doomed { continue }

    stall = admin().get("/objects/{slot + 1}/stall")
    expect ids_at(stall, "items") == @step_ids(other => @is_at_or_below(other, slot))
    expect stall.json_at("items.0.is_due") == "true"  // Some agent can always move it on.
  }

  expect ids_at(agent.get("/steps/due"), "items") == @step_ids(slot => @is_at_the_bottom(slot))
}

type Action =
  | link(Slot, Slot)
  | unlink(Slot, Slot)
  | toggle_mark(Slot)
  | add_step(Slot)
  | finish_step(Slot)
  | delete(Slot)
  | delete_first_root

type Actions = List<Action> where it.size <= 12

// Two roots, and objects that are each owned by one or two earlier ones. Most have a step, so even
// a short run has deletions that overlap.
fn Model.drawn(seed: u64) -> Model {
  var model = Model { items: List.filled(slot_count, Item {}) }, rng = random.new(seed)
  for slot in 0..slot_count {
    expect scenes.add("object {slot}") == slot + 1
    if rng.below(3) > 0 { model.add_step(slot, "first") }
    if slot < 2 { continue }
    for _ in 0..2 { model.link(slot, rng.below(slot)) }
  }

  model
}

fn Model.delete_first_root(edit self) {
  roots = @slots(slot => @items[slot].phase == :live and not @has_surviving_owner(slot, slot))
  if roots.first() is some(root) { @delete(root) }
}

test "the server agrees with a plain inventory" (seed: u64, actions: Actions) {
  set_time_limit(5m)
  with_server(() => {
    agent = scenes.add_account("agent", :agent)
    var model = Model.drawn(seed)
    for count, action in actions {
      match action {
        :link(slot, owner) => model.link(slot, owner)
        :unlink(slot, owner) => model.unlink(slot, owner)
        :toggle_mark(slot) => model.toggle_mark(slot)
        :add_step(slot) => model.add_step(slot, "step {count}")
        :finish_step(slot) => model.finish_step(agent, slot)
        :delete(slot) => model.delete(slot)
        :delete_first_root => model.delete_first_root()
      }

      model.remove_finished()
      model.compare(agent)
    }

    // Every deletion ends if its agent does what's due, even two that share their dependents.
    for _ in 0..2 {
      model.delete_first_root()
      model.remove_finished()
      model.compare(agent)
    }

    while model.slots(slot => model.is_at_the_bottom(slot)).first() is some(slot) {
      model.finish_step(agent, slot)
      model.remove_finished()
      model.compare(agent)
    }

    expect admin().get("/deletions?status=running").int_at("items.size") == 0
  })
}
