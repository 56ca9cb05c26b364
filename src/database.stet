// The tables, and the rules that the database keeps.
//
// These rules are in force once all of the migrations have run. No request should be able to break
// one, and Postgres refuses a write that does, by the rule's name. Keep this list up to date.
//
// Objects:
// - `protected_is_never_doomed`: only a live object has a mark.
// - `doomed_has_no_surviving_owner`, `removed_had_no_surviving_owner`: a deletion never takes an
//   object that has a live owner.
// - `only_deletions_remove`, `object_keeps_its_row`: an object goes only by a deletion.
// - `removed_is_cleaned_up`, `removed_owns_nothing`: it goes with no unfinished step or dependent.
// - `doom_is_final`, `removal_is_final`: it stays in its deletion, and never changes once removed.
//
// Links:
// - `link_never_moves`: a link is added or deleted, but never updated.
// - `doomed_keeps_its_owners`, `doomed_gains_no_dependents`: a doomed object loses no owner, and
//   gains no dependent.
//
// Steps:
// - `doomed_keeps_its_steps`, `doomed_gains_no_steps`: only a live object gains or loses a step.
// - `step_starts_unfinished`, `step_starts_with_no_failure`: nothing has happened to a new one.
// - `only_due_steps_are_confirmed`: its object has to be doomed, with no doomed dependent.
// - `step_never_moves_or_reopens`: it keeps its id, object and name, and never changes once it's
//   confirmed.
// - `only_events_change_a_step`: its agent and its failure change only by adding to its history.
// - `event_fits_its_step`: an event is for a doomed object's unfinished step. A failure is by its
//   agent while it's due, a retry follows a failure, and a handover is from its agent to another.
// - `event_never_changes`, `event_keeps_its_row`: a history is only added to.
//
// Deletions:
// - `deletion_covers_what_was_confirmed`, `deletion_never_changes`: a deletion covers just the
//   objects that it recorded, for good.
//
// Accounts:
// - `first_admin_stays`: the first admin is never removed.
// - `removed_has_no_token`, `account_removal_is_final`: a removed account can't sign in or change.
// - `account_keeps_its_id`, `account_keeps_its_row`: an account's id is never free.

import server/db { Tx }
import server/db_rules
import server/idempotency_sql

pub type Migrations {}

// At startup the server runs any of these that it hasn't run before. To change a table, add a step
// at the end, and never edit one that has run. So a later one may have undone what one does.
pub Migrations is db.Schema {
  steps = [
    db.app_id("fcf1a7eb3d3c956a"),
    idempotency_sql.create_table,
    db.step(
      "create_object",
      """
        create table object (
          id bigserial primary key,
          kind text not null,
          namespace text not null,
          name text not null,
          is_protected boolean not null);
        create unique index object_by_name on object (kind, namespace, name)
        """,
    ),
    db.step(
      "create_account",
      """
        create table account (
          id bigserial primary key,
          name text not null unique,
          role text not null check (role in ('agent', 'operator', 'admin')),
          token_hash bytea unique);
        insert into account (name, role) values ('admin', 'admin')
        """,
    ),
    db.step(
      "create_link",
      """
        create table link (
          owner_id bigint not null references object,
          dependent_id bigint not null references object,
          primary key (owner_id, dependent_id),
          check (owner_id <> dependent_id));
        create index link_by_dependent on link (dependent_id, owner_id)
        """,
    ),
    db.step(
      "create_step",
      """
        create table step (
          id bigserial primary key,
          object_id bigint not null references object,
          name text not null,
          agent_id bigint not null references account,
          confirmed_at timestamptz,
          unique (object_id, name))
        """,
    ),
    // A removed object keeps its row and its steps, as the record of its deletion. It loses its
    // links, and frees its name.
    db.step(
      "create_deletion",
      """
        create table deletion (
          id bigserial primary key,
          root_id bigint not null unique references object,
          object_count bigint not null,
          confirmed_by bigint not null references account,
          confirmed_at timestamptz not null default now());
        alter table object
          add deletion_id bigint references deletion,
          add removed_at timestamptz,
          add state text not null generated always as (case
            when deletion_id is null then 'live'
            when removed_at is null then 'doomed'
            else 'removed' end) stored,
          add constraint only_deletions_remove check (removed_at is null or deletion_id is not null),
          add constraint protected_is_never_doomed check (deletion_id is null or not is_protected);
        create index object_by_deletion on object (deletion_id, id) where deletion_id is not null;
        drop index object_by_name;
        create unique index object_by_name on object (kind, namespace, name) where state <> 'removed'
        """,
    ),
    db.step(
      "index_doomed_objects",
      "create index doomed_objects on object (id) where state = 'doomed'",
    ),

    // Where one owner has most of the links, Postgres would expect as many of every object, and so
    // scan the whole table for each. These have it expect a few, and use the indexes.
    db.step(
      "expect_few_rows_for_an_object",
      """
        alter table link alter owner_id set (n_distinct = -1), alter dependent_id set (n_distinct = -1);
        alter table step alter object_id set (n_distinct = -1)
        """,
    ),

    db_rules.always(
      "doomed_has_no_surviving_owner",
      "link",
      """
        not exists (select from object where object.id = link.owner_id and object.state = 'live')
        or exists (select from object where object.id = link.dependent_id and object.state = 'live')
        """,
    ),

    // An owner can't go while it has a link, and a doomed dependent keeps its links until it goes.
    db_rules.always(
      "removed_owns_nothing",
      "link",
      "not exists (select from object where object.id = link.owner_id and object.state = 'removed')",
    ),
    db_rules.on_delete(
      "doomed_keeps_its_owners",
      "link",
      "not exists (select from object where object.id = old.dependent_id and object.state = 'doomed')",
    ),
    db_rules.always(
      "removed_is_cleaned_up",
      "step",
      """
        confirmed_at is not null
        or not exists (select from object where object.id = step.object_id and object.state = 'removed')
        """,
    ),
    db_rules.on_update(
      "doom_is_final",
      "object",
      "old.deletion_id is null or new.deletion_id = old.deletion_id",
    ),

    // A doomed object's steps and links stay as its deletion found them. These are plain triggers,
    // since db_rules would also run each for every object that a cascade dooms, which adds about a
    // second to the largest. They raise the code that its rules do, so a caller gets the same 500.
    // `for share` waits for a deletion that's dooming the object.
    db.step(
      "freeze_doomed_objects",
      """
        create function refuse() returns trigger language plpgsql as $$
          begin raise using errcode = '23R01', constraint = tg_name; end $$;
        create function is_live(bigint) returns boolean language sql as $$
          select state = 'live' from object where id = $1 for share $$;
        create trigger doomed_keeps_its_steps before delete on step for each row
          when (not is_live(old.object_id)) execute function refuse();
        create trigger doomed_gains_no_steps before insert on step for each row
          when (not is_live(new.object_id)) execute function refuse();
        create trigger doomed_gains_no_dependents before insert on link for each row
          when (not is_live(new.owner_id)) execute function refuse()
        """,
    ),
    db_rules.on_update("link_never_moves", "link", "false"),

    // A step starts unfinished, and is confirmed only once, when it's due. `step_is_only_confirmed`
    // is dropped further down, since a step can now fail and be handed over too.
    db_rules.on_insert("step_starts_unfinished", "step", "new.confirmed_at is null"),
    db_rules.on_update(
      "step_is_only_confirmed",
      "step",
      """
        old.confirmed_at is null and new.id = old.id and new.object_id = old.object_id
        and new.name = old.name and new.agent_id = old.agent_id
        """,
    ),
    db.step(
      "confirm_only_due_steps",
      """
        create function has_doomed_dependent(bigint) returns boolean language sql as $$
          select exists (select from link where owner_id = $1
            and (select state from object where object.id = link.dependent_id) = 'doomed') $$;
        create trigger only_due_steps_are_confirmed before update of confirmed_at on step for each row
          when (is_live(old.object_id) or has_doomed_dependent(old.object_id))
          execute function refuse()
        """,
    ),

    // A deletion records the ids that were confirmed, in order, and covers those for good. One that
    // an older build made has none, and is held to its count.
    db.step("add_deletion_object_ids", "alter table deletion add object_ids bigint[]"),
    db_rules.always(
      "deletion_covers_what_was_confirmed",
      "deletion",
      """
        (select count(*) = deletion.object_count and bool_or(object.id = deletion.root_id)
          and (deletion.object_ids is null
            or array_agg(object.id order by object.id) = deletion.object_ids)
        from object where object.deletion_id = deletion.id)
        """,
    ),
    db_rules.on_update("deletion_never_changes", "deletion", "false"),

    // Only a deletion's cascade takes an object away, and it never comes back.
    db_rules.on_delete("object_keeps_its_row", "object", "false"),
    db_rules.on_update("removal_is_final", "object", "old.removed_at is null"),

    // An object that's doomed and removed in one commit has lost its links by then, which hides its
    // owners from `doomed_has_no_surviving_owner`. So this looks at each link as it goes.
    db.step(
      "check_links_as_they_go",
      """
        create trigger removed_had_no_surviving_owner before delete on link for each row
          when (is_live(old.owner_id) and not is_live(old.dependent_id)) execute function refuse()
        """,
    ),

    // If Postgres expects under a thousand rows, it may scan all of them for each object. This
    // takes its statistics again if there are over twice as many, since autovacuum may not do so
    // for long. It counts by the indexes, so that it doesn't read the removed objects.
    db.step(
      "create_refresh_statistics",
      """
        create function rows_expected(regclass) returns bigint language sql as $$
          select greatest(reltuples, 0)::bigint from pg_class where oid = $1 $$;
        create function refresh_statistics() returns void language plpgsql
        set enable_seqscan = off as $$
          declare
            objects bigint := rows_expected('object_by_name');
            links bigint := rows_expected('link');
            steps bigint := rows_expected('step');
          begin
            if objects < 1000
                and exists (select from object where state <> 'removed' offset 2 * objects + 20)
              or links < 1000 and exists (select from link offset 2 * links + 20)
              or steps < 1000 and exists (select from step offset 2 * steps + 20)
            then analyze (skip_locked) object, link, step;
            end if;
          end $$
        """,
    ),

    // A step's latest failure, and how many it has had since it was last retried or handed over.
    // One that has failed rests until `retry_at`, and is stuck if that's null.
    db.step(
      "add_step_failure",
      """
        alter table step
          add failure_count bigint not null default 0,
          add failure_reason text,
          add retry_at timestamptz
        """,
    ),

    // A step's history, apart from its confirmation, which is in its own row.
    db.step(
      "create_step_event",
      """
        create table step_event (
          id bigserial primary key,
          step_id bigint not null references step,
          type text not null check (type in ('failure', 'retry', 'handover')),
          made_by bigint not null references account,
          made_at timestamptz not null,
          reason text check ((reason is null) = (type = 'retry')),
          retry_at timestamptz check (retry_at is null or type = 'failure'),
          from_agent_id bigint references account,
          to_agent_id bigint references account check (to_agent_id is null or type = 'handover'));
        create index step_event_by_step on step_event (step_id, id)
        """,
    ),
    db_rules.on_update("event_never_changes", "step_event", "false"),
    db_rules.on_delete("event_keeps_its_row", "step_event", "false"),

    // Adding an event is what changes a step's agent and its failure, and nothing else may. So the
    // history can't miss a change, or show one that wasn't made.
    db.step(
      "change_steps_by_events",
      """
        create function apply_step_event() returns trigger language plpgsql as $$
          begin
            update step set
              agent_id = coalesce(new.to_agent_id, agent_id),
              failure_count = case when new.type = 'failure' then failure_count + 1 else 0 end,
              failure_reason = case when new.type = 'failure' then new.reason end,
              retry_at = new.retry_at
            where id = new.step_id and confirmed_at is null and not is_live(object_id)
              and case new.type
                when 'failure' then agent_id = new.made_by and not has_doomed_dependent(object_id)
                when 'retry' then failure_count > 0
                when 'handover' then agent_id = new.from_agent_id and agent_id <> new.to_agent_id
                  and (select role from account where account.id = new.to_agent_id) = 'agent'
              end;
            if not found then raise using errcode = '23R01', constraint = tg_name; end if;
            return null;
          end $$;
        create trigger event_fits_its_step after insert on step_event for each row
          execute function apply_step_event();
        create trigger only_events_change_a_step
          before update of agent_id, failure_count, failure_reason, retry_at on step for each row
          when (pg_trigger_depth() = 0) execute function refuse();
        create trigger step_starts_with_no_failure before insert on step for each row
          when (new.failure_count <> 0 or new.failure_reason is not null or new.retry_at is not null)
          execute function refuse()
        """,
    ),

    // This replaces `step_is_only_confirmed`, and lets a handover change the agent.
    db_rules.on_update(
      "step_never_moves_or_reopens",
      "step",
      """
        old.confirmed_at is null and new.id = old.id and new.object_id = old.object_id
        and new.name = old.name
        """,
    ),
    db_rules.drop("step_is_only_confirmed"),

    // A removed account keeps its row, so its id is never free, and its steps and histories still
    // have its name. It has no token to sign in with, and another account may take the name. An
    // older build would take it for one that's in use.
    db.step(
      "add_account_removal",
      """
        alter table account
          add removed_at timestamptz,
          add constraint removed_has_no_token check (removed_at is null or token_hash is null),
          add constraint first_admin_stays check (removed_at is null or id <> 1),
          drop constraint account_name_key;
        create unique index account_by_name on account (name) where removed_at is null
        """,
    ).block_rollback(),
    db_rules.on_update("account_removal_is_final", "account", "old.removed_at is null"),
    db_rules.on_update("account_keeps_its_id", "account", "new.id = old.id"),
    db_rules.on_delete("account_keeps_its_row", "account", "false"),

    // The objects' ids can't count registrations, since a refused one may use an id up.
    db.step("create_registration_count", "create sequence registration_count"),
  ]
}

// Call this once a change can't be refused, since a rollback undoes only part of it.
pub fn refresh_statistics(edit tx: Tx) { tx.execute("select refresh_statistics()") }

// Refreshes them at every twentieth registration, which a preview can't do since it only reads.
// Call this once the registration can't be refused, since a rollback doesn't undo the count.
pub fn count_registration(edit tx: Tx) {
  tx.execute("select refresh_statistics() where nextval('registration_count') % 20 = 0")
}
