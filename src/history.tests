import keys
import time
import server/scenarios { Reply, wait }
import ./scenes {
  add, add_step, admin, due, finish, hand_over, history, report, retry, unknown_id,
  with_web_deleted,
}

with scenarios, Keys, keys.KeyChecks = scenes.test_keys()

fn moment_at(reply: Reply, path: Str) -> Moment {
  time.parse(reply.text_at(path)) else panic("it isn't a time")
}

test "a history has all that was done to a step, in order, even once its object has gone" {
  with_web_deleted((cast, ids) => {
    _ = report(cast.storage, ids.snapshot, "quota exceeded")
    _ = hand_over(cast.ann, ids.snapshot, "spare", "storage is retired")
    _ = (finish(cast.storage, ids.snapshot), report(cast.storage, ids.snapshot, "broken"))
    _ = (
      finish(cast.spare, ids.snapshot),
      finish(cast.spare, ids.snapshot),
      retry(cast.ann, ids.snapshot),
    )
    _ = (hand_over(cast.ann, ids.snapshot, "dns"), report(cast.spare, ids.snapshot, "broken"))

    path = "/steps/{ids.snapshot}/history"
    shown = cast.ann.get(path)
    times = [0, 1, 2].map(at => shown.json_at("items.{at}.at"))
    expect scenes.each_page(path) == [
      `{"type":"failure","by":"storage","at":` + times[0] + `,"reason":"quota exceeded"}`,
      `{"type":"handover","by":"ann","at":`
        + times[1]
        + `,"reason":"storage is retired","from":"storage","agent":"spare"}`,
      `{"type":"confirmation","by":"spare","at":` + times[2] + `}`,
    ]

    expect [0, 1, 2].map(at => moment_at(shown, "items.{at}.at")).is_sorted()
    expect scenes.inventory() == "web" and history(ids.record) == []
  })
}

test "a history stays as it was when everyone in it is removed, and their names are taken" {
  with_web_deleted((cast, ids) => {
    _ = (report(cast.storage, ids.snapshot, "broken"), retry(cast.ann, ids.snapshot))
    _ = (hand_over(cast.ann, ids.snapshot, "spare"), finish(cast.spare, ids.snapshot))
    before = admin().get("/steps/{ids.snapshot}/history")
    expect before.int_at("items.size") == 4

    for account in [cast.storage, cast.ann, cast.spare] {
      scenes.remove_account(account)
      expect admin().get("/steps/{ids.snapshot}/history").body == before.body
      _ = scenes.add_account(account.client.name, :agent)
      expect admin().get("/steps/{ids.snapshot}/history").body == before.body
    }
  })
}

test "a rest runs from the time of its report, and a retry leaves that in the history" {
  with_web_deleted((cast, ids) => {
    _ = report(cast.storage, ids.snapshot, "busy", 2)
    reported_at = moment_at(cast.ann.get("/steps/{ids.snapshot}/history"), "items.0.at")
    expect moment_at(cast.ann.get("/deletions/{ids.deletion}/stall"), "items.0.failure.retry_at")
      == reported_at + 2s

    _ = (retry(cast.ann, ids.snapshot), retry(cast.ann, ids.snapshot))
    expect history(ids.snapshot) == ["failure by storage: busy", "retry by ann"]
  })
}

test "refusals add nothing to a history, and only operators read one" {
  with_web_deleted((cast, ids) => {
    live = add_step(add("api"), "drain", "dns").int_at("id")
    _ = (report(cast.dns, ids.record, "broken"), report(cast.dns, ids.snapshot, "broken"))
    _ = (report(cast.storage, ids.snapshot, "busy", 0), retry(cast.ann, ids.snapshot))
    _ = (hand_over(cast.ann, ids.snapshot, "ann"), hand_over(cast.ann, ids.snapshot, "storage"))
    _ = (hand_over(cast.ann, live, "spare"), finish(cast.dns, ids.record))
    for id in [ids.record, ids.snapshot, live] { expect history(id) == [] }

    expect cast.storage.get("/steps/{ids.snapshot}/history").status() == 403
    expect cast.ann.get("/steps/{unknown_id}/history").status() == 404
  })
}

test "whatever fails, a change that's sent again with its key is in the history once" {
  set_time_limit(5m)
  with_web_deleted((cast, ids) => {
    storage = cast.storage.with_key("report")
    simulate(() => { _ = report(storage, ids.snapshot, "broken") })
    expect report(storage, ids.snapshot, "broken").status() == 204
    expect cast.ann.get("/steps/stuck").int_at("items.0.failure.count") == 1

    for _ in 0..2 {
      expect retry(cast.ann.with_key("retry"), ids.snapshot).status() == 204
      expect hand_over(cast.ann.with_key("move"), ids.snapshot, "spare").status() == 204
    }

    expect history(ids.snapshot) == [
      "failure by storage: broken",
      "retry by ann",
      "handover by ann from storage to spare: retired",
    ]
  })
}

test "a step that an older build confirmed shows that, and one that it left due can be rescued" {
  rows: Sql = """
    insert into account (name, role) values ('storage', 'agent');
    insert into object (kind, namespace, name, is_protected) values ('App', '', 'web', false);
    insert into step (object_id, name, agent_id) values (1, 'detach', 2), (1, 'snapshot', 2);
    with started as (
      insert into deletion (root_id, object_count, object_ids, confirmed_by)
      values (1, 1, array[1], 1))
    update object set deletion_id = 1;
    update step set confirmed_at = '2027-01-02 03:04:05+00' where id = 1
    """
  (storage_id, detach, snapshot) = (2, 1, 2)  // as those rows get them
  scenes.with_upgraded_server(:before_step_events, rows, () => {
    expect admin().get("/steps/{detach}/history").json_at("items")
      == `[{"type":"confirmation","by":"storage","at":"2027-01-02T03:04:05.000Z"}]`

    storage = scenes.sign_in(storage_id, "storage")
    spare = scenes.add_account("spare", :agent)
    expect due(storage) == "snapshot" and report(storage, snapshot, "broken").status() == 204
    expect hand_over(admin(), snapshot, "spare").status() == 204
      and finish(storage, snapshot).status() == 404
    expect finish(spare, snapshot).status() == 204 and scenes.inventory() == ""
    expect history(snapshot) == [
      "failure by storage: broken",
      "handover by admin from storage to spare: retired",
      "confirmation by spare",
    ]
  })
}
