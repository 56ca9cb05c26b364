// A slow, plain inventory that's written from SPEC.md, README.md and NOTES.md. It imports nothing,
// so it shares no code with the server. It knows an object by its slot, which is its place in
// `items`.

pub type Phase = live | doomed | removed

pub type Agent = dns | storage

pub data Item {
  owners: Set<Int> = Set(),
  is_protected: Bool = false,
  open_step_ids: List<Int> = [],
  phase: Phase = :live,
}

pub data Deletion { root: Int, slots: List<Int> }

// What a preview would have doomed at the time, and their steps.
pub data Preview { slots: List<Int>, step_ids: List<Int> }

// The model's clock only moves by two hours at a time, so a rest of an hour ends at its next move,
// and one of a day outlasts the run.
pub table Rest | retry_in: Int? {
  hour         | 3_600
  day          | 86_400
  stuck        | none
}

// `reports` are those since it was last retried or handed over, and `history` is as
// `scenes.history` gives it. `agent` is a name, which a removed agent shares with a new one.
pub data Step {
  slot: Int,
  agent: Agent,
  is_agent_removed: Bool = false,
  reports: List<Rest> = [],
  has_rested: Bool = false,
  history: List<Text> = [],
}

fn Step.belongs_to(self, agent: Agent) -> Bool { @agent == agent and not @is_agent_removed }

pub fn Step.is_stuck(self) -> Bool {
  @is_agent_removed or @reports.size >= 5 or @reports.last() == some(:stuck)
}

fn Step.is_ready(self) -> Bool { not @is_stuck() and (@reports.is_empty() or @has_rested) }

pub data Model {
  items: List<Item>,
  steps: Map<Int, Step> = Map(),  // by id, including the confirmed ones
  deletions: List<Deletion> = [],
  replaced_agents: List<Agent> = [],
}

// ## Objects

pub fn Model.slots(self, is_wanted: fn(Int) -> Bool) -> List<Int> {
  List.filled_by(@items.size, slot => slot).filter(slot => is_wanted(slot))
}

fn Model.is_at_or_below(self, slot: Int, top: Int) -> Bool {
  slot == top or @items[slot].owners.any(owner => @is_at_or_below(owner, top))
}

pub fn Model.surviving_owners(self, slot: Int, root: Int) -> List<Int> {
  @slots(owner => {
    @items[slot].owners.has(owner)
      and @items[owner].phase == :live
      and not @would_vanish(owner, root)
  })
}

pub fn Model.has_surviving_owner(self, slot: Int, root: Int) -> Bool {
  not @surviving_owners(slot, root).is_empty()
}

pub fn Model.loses_an_owner(self, slot: Int, root: Int) -> Bool {
  @items[slot].owners.any(owner => @would_vanish(owner, root))
}

pub fn Model.would_vanish(self, slot: Int, root: Int) -> Bool {
  slot == root or (@loses_an_owner(slot, root) and not @has_surviving_owner(slot, root))
}

pub fn Model.blocks(self, slot: Int, root: Int) -> Bool {
  @would_vanish(slot, root) and (@items[slot].is_protected or @has_surviving_owner(slot, root))
}

fn Model.is_at_the_bottom(self, slot: Int) -> Bool {
  @items[slot].phase == :doomed
    and not @items.any(item => item.phase == :doomed and item.owners.has(slot))
}

pub fn Model.preview(self, root: Int) -> Preview {
  slots = @slots(slot => @would_vanish(slot, root))
  Preview { slots, step_ids: @open_steps_of(slots) }
}

// ## Steps

pub fn Model.step(self, id: Int) -> Step { @steps.get(id) else panic("the model made it") }

fn Model.is_open(self, id: Int) -> Bool { @items[@step(id).slot].open_step_ids.has(id) }

// Each of these lists has the ids of some unfinished steps, in order.
fn Model.open_steps_of(self, slots: [Int]) -> List<Int> {
  slots.flat_map(slot => @items[slot].open_step_ids).sorted()
}

fn Model.awaited_steps(self) -> List<Int> {
  @open_steps_of(@slots(slot => @items[slot].phase == :doomed))
}

pub fn Model.stall(self, top: Int) -> List<Int> {
  @awaited_steps().filter(id => @is_at_or_below(@step(id).slot, top))
}

pub fn Model.stuck_steps(self) -> List<Int> { @awaited_steps().filter(id => @step(id).is_stuck()) }

pub fn Model.due_steps(self) -> List<Int> {
  @open_steps_of(@slots(slot => @is_at_the_bottom(slot)))
}

pub fn Model.offered_steps(self, agent: Agent) -> List<Int> {
  @due_steps().filter(id => @step(id).belongs_to(agent) and @step(id).is_ready())
}

// ## Changes
// One that returns a Text gives the outcome that the server should, as in "204" or "409 doomed".

// Any request that needs a live object gets this, unless it's none.
pub fn Model.refusal_unless_live(self, slot: Int) -> Text? {
  match @items[slot].phase {
    :live => none
    :doomed => "409 doomed"
    :removed => "404"
  }
}

pub fn Model.link(edit self, slot: Int, owner: Int) -> Text {
  if @refusal_unless_live(slot) is some(refusal) { return refusal }
  if @items[owner].phase == :doomed { return "409 owner_doomed" }
  if @items[owner].phase == :removed { return "422 unknown_owner" }
  if @is_at_or_below(owner, slot) { return "409 cycle" }
  @items[slot].owners.add(owner)
  "204"
}

pub fn Model.unlink(edit self, slot: Int, owner: Int) -> Text {
  if @refusal_unless_live(slot) is some(refusal) { return refusal }
  if not @items[slot].owners.has(owner) { return "404" }
  _ = @items[slot].owners.swap_remove(owner)
  "204"
}

pub fn Model.toggle_mark(edit self, slot: Int) -> Text {
  if @refusal_unless_live(slot) is some(refusal) { return refusal }
  @items[slot].is_protected = not @items[slot].is_protected
  "204"
}

// The object has to be live. The id is the one that the server gave.
pub fn Model.add_step(edit self, id: Int, slot: Int, agent: Agent) {
  @items[slot].open_step_ids.push(id)
  @steps[id] = Step { slot, agent }
}

pub fn Model.remove_step(edit self, id: Int) -> Text {
  slot = @step(id).slot
  if @refusal_unless_live(slot) is some(refusal) { return refusal }
  @items[slot].open_step_ids.retain(other => other != id)
  _ = @steps.swap_remove(id)
  "204"
}

pub fn Model.confirm(edit self, root: Int, previewed: Preview) -> Text {
  if @refusal_unless_live(root) is some(refusal) { return refusal }
  current = @preview(root)
  if current.slots.any(slot => @blocks(slot, root)) { return "409 blocked" }
  if current != previewed { return "409 preview_changed" }
  for slot in current.slots { @items[slot].phase = :doomed }
  @deletions.push(Deletion { root, slots: current.slots })
  @remove_finished()
  "201"
}

fn Model.remove_finished(edit self) {
  loop {
    finished = @slots(slot => @is_at_the_bottom(slot) and @items[slot].open_step_ids.is_empty())
    slot = finished.first() else return
    @items[slot] = Item { phase: :removed }
    for edit item in @items { _ = item.owners.swap_remove(slot) }
  }
}

fn Model.change_step(edit self, id: Int, entry: Str, change: fn(edit Step)) {
  edit step = @steps.get(id) else panic("the model made it")
  step.history.push(entry)
  change(edit step)
}

pub fn Model.finish_step(edit self, agent: Agent, id: Int) -> Text {
  step = @step(id)
  if not step.belongs_to(agent) { return "404" }
  if not @is_open(id) { return "204" }
  if not @is_at_the_bottom(step.slot) { return "409 not_due" }
  @items[step.slot].open_step_ids.retain(other => other != id)
  @change_step(id, "confirmation by {agent.name}", _ => {})
  @remove_finished()
  "204"
}

pub fn Model.report(edit self, agent: Agent, id: Int, rest: Rest) -> Text {
  if not @step(id).belongs_to(agent) { return "404" }
  if not @is_open(id) { return "409 confirmed" }
  if not @is_at_the_bottom(@step(id).slot) { return "409 not_due" }
  @change_step(id, "failure by {agent.name}: {rest.name}", step => {
    step.reports.push(rest)
    step.has_rested = false
  })

  "204"
}

pub fn Model.pass_two_hours(edit self) {
  for id in @steps.keys() {
    edit step = @steps.get(id) else panic("it's one of the keys")
    step.has_rested = step.reports.last() == some(:hour)
  }
}

fn Model.note_retry(edit self, id: Int) {
  @change_step(id, "retry by admin", step => step.reports.clear())
}

pub fn Model.retry(edit self, id: Int) -> Text {
  if not @is_open(id) { return "409 confirmed" }
  if @step(id).reports.is_empty() { return "409 not_failed" }
  @note_retry(id)
  "204"
}

// Returns how many steps it retried.
pub fn Model.retry_stall(edit self, root: Int) -> Int {
  ids = @stall(root).filter(id => not @step(id).reports.is_empty())
  for id in ids { @note_retry(id) }
  ids.size
}

fn Model.note_handover(edit self, id: Int, agent: Agent) {
  entry = "handover by admin from {@step(id).agent.name} to {agent.name}: retired"
  @change_step(id, entry, step => {
    step.agent = agent
    step.is_agent_removed = false
    step.reports.clear()
  })
}

pub fn Model.hand_over(edit self, id: Int, agent: Agent) -> Text {
  if not @is_open(id) { return "409 confirmed" }
  if @items[@step(id).slot].phase == :live { return "409 not_doomed" }
  if @step(id).belongs_to(agent) { return "409 same_agent" }
  @note_handover(id, agent)
  "204"
}

// Returns how many steps it handed over, or none if both names can only mean the same agent.
pub fn Model.hand_over_stall(edit self, root: Int, from: Agent, agent: Agent) -> Int? {
  if from == agent and not @replaced_agents.has(agent) { return none }
  ids = @stall(root).filter(id => @step(id).agent == from and not @step(id).belongs_to(agent))
  for id in ids { @note_handover(id, agent) }
  ids.size
}

// Removes an agent's account, and adds another with its name.
pub fn Model.replace_agent(edit self, agent: Agent) {
  @replaced_agents.push(agent)
  for id in @steps.keys() {
    edit step = @steps.get(id) else panic("it's one of the keys")
    if step.agent == agent { step.is_agent_removed = true }
  }
}
