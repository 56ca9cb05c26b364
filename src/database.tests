// These send the writes that a route with a bug might, straight to the database.
import error
import keys
import sql
import server/db { Db }
import server/scenarios
import server/test_db
import ./access
import ./scenes { Account, Cast, add, add_step, admin, unknown_id, with_cast, with_server }

with scenarios, Keys, keys.KeyChecks = scenes.test_keys()

// Sends some writes as one transaction, and returns its failure if it isn't saved.
fn refusal_of(writes: [sql.Statement]) -> error.Error? {
  with db.Pool = db.new_pool(), Db = test_db.of_scene() {
    db.transaction(tx => for write in writes { tx.execute(write) }) catch e { return e }
  }

  none
}

// A broken rule is the server's fault. A check constraint is taken for the caller's, and gives 400.
fn expect_refusal(rule: Str, write: sql.Statement, status: Int = 500) {
  refusal = refusal_of([write]) else panic("the write was saved")
  expect refusal.operator_message().contains(rule) and refusal.status == status
}

test "the database refuses a write that would break a rule" {
  with_cast(_ => {
    (web, api, disk) = (add("web"), add("api"), add("disk"))
    (pod, worker) = (add("pod", [web]), add("worker", [api]))
    _ = (add_step(pod, "drain", "dns"), scenes.protect(disk))
    id = scenes.delete(web).int_at("id")

    (objects, links) = (access.objects(), access.links())
    expect_refusal(
      "doomed_has_no_surviving_owner",
      "update {objects} set deletion_id = {id} where id = {worker}",
    )
    expect_refusal(
      "doomed_has_no_surviving_owner",
      "insert into {links} (owner_id, dependent_id) values ({api}, {pod})",
    )
    expect_refusal(
      "protected_is_never_doomed",
      "update {objects} set deletion_id = {id} where id = {disk}",
      status: 400,
    )
    expect_refusal(
      "only_deletions_remove",
      "update {objects} set removed_at = now() where id = {disk}",
      status: 400,
    )
    expect_refusal(
      "removed_owns_nothing",
      "update {objects} set removed_at = now() where id = {web}",
    )
    expect_refusal("doomed_keeps_its_owners", "delete from {links} where dependent_id = {pod}")
    expect_refusal(
      "removed_is_cleaned_up",
      "update {objects} set removed_at = now() where id = {pod}",
    )
    expect_refusal("doom_is_final", "update {objects} set deletion_id = null where id = {pod}")
  })
}

test "the database keeps a doomed object's steps and links as they were" {
  with_cast(cast => {
    (web, api) = (add("web"), add("api"))
    (pod, disk) = (add("pod", [web]), add("disk", [web]))
    _ = (add_step(pod, "drain", "dns"), add_step(disk, "detach", "dns"))
    _ = scenes.delete(web)

    (steps, links) = (access.steps(), access.links())
    expect_refusal("doomed_keeps_its_steps", "delete from {steps} where object_id = {pod}")
    expect_refusal(
      "doomed_gains_no_steps",
      "insert into {steps} (object_id, name, agent_id) values ({pod}, 'more', {cast.dns.id})",
    )
    expect_refusal(
      "step_never_moves_or_reopens",
      "update {steps} set object_id = {api} where object_id = {pod}",
    )
    expect_refusal(
      "only_events_change_a_step",
      "update {steps} set agent_id = {cast.storage.id} where object_id = {pod}",
    )
    expect_refusal(
      "doomed_gains_no_dependents",
      "insert into {links} (owner_id, dependent_id) values ({web}, {api})",
    )
    expect_refusal(
      "doomed_gains_no_dependents",
      "insert into {links} (owner_id, dependent_id) values ({disk}, {pod})",
    )
    expect_refusal(
      "link_never_moves",
      "update {links} set dependent_id = {api} where dependent_id = {pod}",
    )
  })
}

test "the database lets a step be confirmed only when it's due, and only once" {
  with_cast(cast => {
    (web, api) = (add("web"), add("api"))
    pod = add("pod", [web])
    waiting = add_step(web, "record", "dns").int_at("id")
    live = add_step(api, "record", "dns").int_at("id")
    done = add_step(pod, "drain", "dns").int_at("id")
    _ = add_step(pod, "archive", "dns")
    expect scenes.delete(web).status() == 201 and scenes.finish(cast.dns, done).status() == 204

    steps = access.steps()
    for id in [waiting, live] {
      expect_refusal(
        "only_due_steps_are_confirmed",
        "update {steps} set confirmed_at = now() where id = {id}",
      )
    }

    expect_refusal(
      "step_never_moves_or_reopens",
      "update {steps} set confirmed_at = null where id = {done}",
    )
    expect_refusal(
      "step_starts_unfinished",
      """
        insert into {steps} (object_id, name, agent_id, confirmed_at)
        values ({api}, 'x', {cast.dns.id}, now())
        """,
    )
  })
}

data StepIds { due: Int, waiting: Int, live: Int, done: Int }

// Starts with a running deletion, and a step for `dns` at each stage.
fn with_steps(scene: fn(Cast, StepIds)) {
  with_cast(cast => {
    (web, api) = (add("web"), add("api"))
    pod = add("pod", [web])
    ids = StepIds {
      due: add_step(pod, "due", "dns").int_at("id"),
      waiting: add_step(web, "waiting", "dns").int_at("id"),
      live: add_step(api, "live", "dns").int_at("id"),
      done: add_step(pod, "done", "dns").int_at("id"),
    }

    expect scenes.delete(web).status() == 201 and scenes.finish(cast.dns, ids.done).status() == 204
    scene(cast, ids)
  })
}

fn failure(step_id: Int, agent: Account) -> sql.Statement {
  """
    insert into {access.step_events()} (step_id, type, made_by, made_at, reason, retry_at)
    values ({step_id}, 'failure', {agent.id}, now(), 'broken', now())
    """
}

fn retry(step_id: Int) -> sql.Statement {
  """
    insert into {access.step_events()} (step_id, type, made_by, made_at)
    values ({step_id}, 'retry', {admin().id}, now())
    """
}

fn handover(step_id: Int, giver: Account, taker: Account) -> sql.Statement {
  """
    insert into {access.step_events()}
      (step_id, type, made_by, made_at, reason, from_agent_id, to_agent_id)
    values ({step_id}, 'handover', {admin().id}, now(), 'retired', {giver.id}, {taker.id})
    """
}

// A step's agent, failure count, reason and whether it has a time to retry, after some writes.
fn step_after(id: Int, writes: [sql.Statement]) -> Text {
  expect refusal_of(writes) is none
  rows = test_db.rows("""
    select agent_id, failure_count, failure_reason, retry_at is not null from step where id = {id}
    """)
  rows[0].map(cell => cell else "-").join(" ")
}

test "an event changes its step" {
  with_steps((cast, ids) => {
    broken = failure(ids.due, cast.dns)
    expect step_after(ids.due, [broken, broken]) == "{cast.dns.id} 2 broken t"
    expect step_after(ids.due, [retry(ids.due)]) == "{cast.dns.id} 0 - f"
    expect step_after(ids.due, [broken]) == "{cast.dns.id} 1 broken t"
    expect step_after(ids.due, [handover(ids.due, cast.dns, cast.spare)]) == "{cast.spare.id} 0 - f"
  })
}

test "the database refuses an event that doesn't fit its step" {
  with_steps((cast, ids) => {
    rule = "event_fits_its_step"
    for id in [ids.waiting, ids.live, ids.done] { expect_refusal(rule, failure(id, cast.dns)) }
    expect_refusal(rule, failure(ids.due, cast.spare))
    expect_refusal(rule, retry(ids.due))
    for id in [ids.live, ids.done] { expect_refusal(rule, handover(id, cast.dns, cast.spare)) }
    for (giver, taker) in [(cast.dns, cast.dns), (cast.dns, admin()), (admin(), cast.spare)] {
      expect_refusal(rule, handover(ids.due, giver, taker))
    }
  })
}

test "the database keeps a history whole, and a step changes only by adding to it" {
  with_steps((cast, ids) => {
    expect refusal_of([failure(ids.due, cast.dns)]) is none
    (steps, events) = (access.steps(), access.step_events())
    expect_refusal("event_never_changes", "update {events} set reason = 'fine'")
    expect_refusal("event_keeps_its_row", "delete from {events} where step_id = {ids.due}")

    rule = "only_events_change_a_step"
    expect_refusal(rule, "update {steps} set failure_count = 0 where id = {ids.due}")
    expect_refusal(rule, "update {steps} set failure_reason = 'fine' where id = {ids.due}")
    expect_refusal(rule, "update {steps} set retry_at = null where id = {ids.due}")
    expect_refusal(rule, "update {steps} set agent_id = {cast.spare.id} where id = {ids.done}")

    live = add("live")
    expect_refusal(
      "step_starts_with_no_failure",
      """
        insert into {steps} (object_id, name, agent_id, failure_count)
        values ({live}, 'x', {cast.dns.id}, 1)
        """,
    )
  })
}

// For a deletion that a test writes itself.
const new_deletion_id = 1

// Records a deletion that names some objects, and dooms some. An older build names none.
fn deletion_is_saved(root_id: Int, recorded_ids: [Int], count: Int, doomed_ids: [Int]) -> Bool {
  record: sql.Statement = """
    insert into {access.deletions()} (id, root_id, object_count, object_ids, confirmed_by)
    values ({new_deletion_id}, {root_id}, {count}, nullif({recorded_ids}::bigint[], array[]::bigint[]),
      {admin().id})
    """
  doom: sql.Statement =
    "update {access.objects()} set deletion_id = {new_deletion_id} where id = any({doomed_ids})"
  refusal = refusal_of([record, doom]) else return true
  expect refusal.operator_message().contains("deletion_covers_what_was_confirmed")
  false
}

test "the database refuses a deletion that doesn't cover exactly what it records" {
  with_server(() => {
    (web, pod, api) = (add("web"), add("pod"), add("api"))
    recorded_ids: List<Int> = if each(true, false) { [web, pod] } else { [] }
    expect not deletion_is_saved(web, recorded_ids, 2, [])
    expect not deletion_is_saved(web, recorded_ids, 2, [web])
    expect not deletion_is_saved(web, recorded_ids, 2, [web, pod, api])
    expect not deletion_is_saved(web, recorded_ids, 3, [web, pod])
    expect not deletion_is_saved(web, [], 2, [pod, api])
    expect not deletion_is_saved(web, [web, pod], 2, [web, api])
    expect deletion_is_saved(web, recorded_ids, 2, [web, pod])
  })
}

// An object with no steps is doomed, unlinked and removed in one commit, so by then no link is left
// to show that it had an owner.
test "the database refuses to remove an object at once if it has a surviving owner" {
  with_server(() => {
    pod = add("pod", [add("web")])
    objects = access.objects()
    refusal = refusal_of([
      """
        insert into {access.deletions()} (id, root_id, object_count, confirmed_by)
        values ({new_deletion_id}, {pod}, 1, {admin().id})
        """,
      "update {objects} set deletion_id = {new_deletion_id} where id = {pod}",
      "delete from {access.links()} where dependent_id = {pod}",
      "update {objects} set removed_at = now() where id = {pod}",
    ]) else panic("the writes were saved")
    expect refusal.operator_message().contains("removed_had_no_surviving_owner")
  })
}

test "a deletion records what was confirmed, and nothing joins it or comes back later" {
  with_cast(_ => {
    (pod, web, api) = (add("pod"), add("web"), add("api"))
    _ = (scenes.link(pod, web), add_step(web, "record", "dns"))
    id = scenes.delete(web).int_at("id")
    expect test_db.rows("select object_ids from deletion") == [[some("\{{pod},{web}}")]]

    objects = access.objects()
    expect_refusal(
      "deletion_covers_what_was_confirmed",
      "update {objects} set deletion_id = {id} where id = {api}",
    )
    expect_refusal(
      "deletion_covers_what_was_confirmed",
      "update {objects} set deletion_id = {id}, removed_at = now() where id = {api}",
    )
    expect_refusal("deletion_never_changes", "update {access.deletions()} set object_ids = null")
    expect_refusal("object_keeps_its_row", "delete from {objects} where id = {api}")
    expect_refusal("removal_is_final", "update object set removed_at = null where id = {pod}")
  })
}

test "a deletion that began before ids were recorded keeps to its count, and finishes" {
  rows: Sql = """
    insert into account (name, role) values ('dns', 'agent');
    insert into object (kind, namespace, name, is_protected)
    values ('App', '', 'web', false), ('App', '', 'pod', false), ('App', '', 'api', false);
    insert into link (owner_id, dependent_id) values (1, 2);
    insert into step (object_id, name, agent_id) values (2, 'drain', 2);
    insert into deletion (root_id, object_count, confirmed_by) values (1, 2, 1);
    update object set deletion_id = 1 where id in (1, 2)
    """
  (dns_id, api, drain, deletion) = (2, 3, 1, 1)  // as those rows get them
  scenes.with_upgraded_server(:before_recorded_ids, rows, () => {
    expect_refusal(
      "deletion_covers_what_was_confirmed",
      "update {access.objects()} set deletion_id = {deletion} where id = {api}",
    )

    expect scenes.finish(scenes.sign_in(dns_id, "dns"), drain).status() == 204
    expect scenes.inventory() == "api"
  })
}

test "the database keeps a removed account's row and id, and never lets it sign in again" {
  with_cast(cast => {
    ann = cast.ann.id
    expect_refusal(
      "removed_has_no_token",
      "update account set removed_at = now() where id = {ann}",
      status: 400,
    )
    expect_refusal(
      "first_admin_stays",
      "update account set removed_at = now() where id = {admin().id}",
      status: 400,
    )

    removal: sql.Statement =
      "update account set removed_at = now(), token_hash = null where id = {ann}"
    expect refusal_of([removal]) is none
    expect_refusal(
      "removed_has_no_token",
      "update account set token_hash = 'new' where id = {ann}",
      status: 400,
    )
    expect_refusal(
      "account_removal_is_final",
      "update account set removed_at = null where id = {ann}",
    )
    expect_refusal("account_removal_is_final", "update account set name = 'eve' where id = {ann}")
    expect_refusal("account_keeps_its_row", "delete from account where id = {ann}")
    expect_refusal(
      "account_keeps_its_id",
      "update account set id = {unknown_id} where id = {cast.dns.id}",
    )
  })
}
