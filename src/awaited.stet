// The steps that deletions are waiting for, which are the unfinished steps of doomed objects. This
// is where one is found to be due, resting, stuck or offered.
import format { Flat }
import json { Json }
import sql { Row }
import server/db { Page, Tx }
import server/http { SignedIn }
import ./access { Caller, Objects, Steps }
import ./ownership

// What a list shows of every awaited step.
pub data StepSummary is Json, Row {
  id: Int,
  name: Text,
  agent: Text,
  is_due: Bool,
  deletion_id: Int?,
  object_id: Int,
  object_kind: Text,
  object_namespace: Text,
  object_name: Text,
}

// Its failures are those since it was last retried or handed over.
pub data AwaitedStep is Row {
  summary: StepSummary,
  agent_id: Int,
  failure_count: Int,
  failure_reason: Text?,
  is_resting: Bool,
  is_stuck: Bool,
  retry_at: Moment?,
}

pub data Failure is Json { reason: Text, count: Int, is_stuck: Bool, retry_at: Moment? }
pub data ListedStep is Json { summary: Flat<StepSummary>, failure: Failure? }

fn AwaitedStep.failure(self) -> Failure? {
  reason = try @failure_reason
  Failure { reason, count: @failure_count, is_stuck: @is_stuck, retry_at: @retry_at }
}

pub fn listed(page: Page<AwaitedStep>) -> Page<ListedStep> {
  items =
    page.items.map(each => ListedStep { summary: Flat(each.summary), failure: each.failure() })
  Page { items, next: page.next }
}

// Cleanup goes from the bottom up, so a step is due once its object's doomed dependents have gone.
// A removed agent's step can't be offered to anyone, so it's stuck whatever was reported.
// The `offset 0` makes Postgres look up each object's steps, and not pair every step with it.
fn among(objects: sql.Rows<Objects>, steps: sql.Rows<Steps>) -> sql.Rows<AwaitedStep> {
  """
    select open.*, object.deletion_id, object.id as object_id, object.kind as object_kind,
      object.namespace as object_namespace, object.name as object_name,
      not exists (select from {access.links_to_doomed_dependents()} where owner_id = object.id)
        as is_due
    from {objects}, lateral (
      select step.id, step.name, account.name as agent, step.agent_id, step.failure_count,
        failure.reason as failure_reason, failure.retry_at,
        (failure.retry_at > statement_timestamp()) is true as is_resting,
        failure.reason is not null and failure.retry_at is null as is_stuck
      from {steps} join {access.agents_with_removed()} on account.id = step.agent_id, lateral (
        select
          coalesce(step.failure_reason,
            case when account.removed_at is not null then 'its agent has been removed' end) as reason,
          case when account.removed_at is null then step.retry_at end as retry_at) failure
      where step.object_id = object.id and step.confirmed_at is null offset 0) open
    where object.state = 'doomed'
    """
}

pub fn offered_to(agent: SignedIn<Caller>) -> sql.Rows<AwaitedStep> {
  own = among(access.objects().read_only(), access.own_steps(agent).read_only())
  own.where("is_due and not is_resting and not is_stuck")
}

pub fn stuck() -> sql.Rows<AwaitedStep> {
  among(access.objects().read_only(), access.steps().read_only()).where("is_stuck")
}

// An agent's own, on one object.
pub fn own_on(agent: SignedIn<Caller>, object_id: Int) -> sql.Rows<AwaitedStep> {
  object = access.objects().where("object.id = {object_id}").read_only()
  among(object, access.own_steps(agent).read_only())
}

// This follows the links and not the deletion's id, since an object can wait for a later deletion's
// step too.
pub fn at_or_below(edit tx: Tx, id: Int) -> sql.Rows<AwaitedStep> {
  ids = tx.all<Int>("select id from {ownership.at_or_below(id)}")
  below = access.objects().where("object.id = any({ids})").read_only()
  among(below, access.steps().read_only())
}
