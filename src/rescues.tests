import keys
import tasks
import server/scenarios
import ./scenes {
  Cast, add, add_step, due, finish, hand_over_deletion, history, inventory, refusal, report,
  retry_deletion, stuck, unknown_id, with_cast, with_web_deleted,
}

with scenarios, Keys, keys.KeyChecks = scenes.test_keys()

test "a retry clears a step's failure, and starts its count again" {
  with_web_deleted((cast, ids) => {
    _ = report(cast.storage, ids.snapshot, "quota exceeded")
    expect scenes.retry(cast.storage, ids.snapshot).status() == 403
    expect scenes.retry(cast.ann, ids.snapshot).status() == 204
    expect due(cast.storage) == "snapshot" and stuck() == ""
    expect not cast.storage.get("/steps/due").contains("failure")
    expect refusal(scenes.retry(cast.ann, ids.snapshot)) == "409 not_failed"

    for _ in 0..4 { _ = report(cast.storage, ids.snapshot, "busy", 60) }
    expect scenes.retry(cast.ann, ids.snapshot).status() == 204 and due(cast.storage) == "snapshot"
    _ = report(cast.storage, ids.snapshot, "busy", 60)
    expect cast.ann.get("/deletions/{ids.deletion}/stall").int_at("items.0.failure.count") == 1
      and stuck() == ""
  })
}

test "a handover gives a step to another agent, and nothing from the old one counts" {
  with_web_deleted((cast, ids) => {
    _ = report(cast.storage, ids.snapshot, "quota exceeded")
    expect scenes.hand_over(cast.ann, ids.snapshot, "spare", "storage is retired").status() == 204
    expect finish(cast.storage, ids.snapshot).status() == 404
    expect report(cast.storage, ids.snapshot, "broken").status() == 404
    expect inventory() == "web disk" and due(cast.storage) == "" and stuck() == ""

    offered = cast.spare.get("/steps/due")
    expect offered.int_at("items.0.id") == ids.snapshot and not offered.contains("failure")
    for _ in 0..2 { expect finish(cast.spare, ids.snapshot).status() == 204 }
    expect inventory() == "web"

    expect refusal(scenes.retry(cast.ann, ids.snapshot)) == "409 confirmed"
    expect refusal(scenes.hand_over(cast.ann, ids.snapshot, "dns")) == "409 confirmed"
    expect refusal(report(cast.spare, ids.snapshot, "broken")) == "409 confirmed"
  })
}

test "a step that's handed over before it's due still waits for what's below it" {
  with_web_deleted((cast, ids) => {
    expect scenes.hand_over(cast.ann, ids.record, "spare").status() == 204
    expect due(cast.spare) == "" and refusal(finish(cast.spare, ids.record)) == "409 not_due"
    _ = finish(cast.storage, ids.snapshot)
    expect due(cast.spare) == "record" and due(cast.dns) == ""
  })
}

test "a handover needs a doomed object's step, another agent and a reason" {
  with_web_deleted((cast, ids) => {
    live = add_step(add("api"), "drain", "dns").int_at("id")
    expect scenes.hand_over(cast.storage, ids.snapshot, "spare").status() == 403
    for name in ["ann", "nobody"] {
      expect refusal(scenes.hand_over(cast.ann, ids.snapshot, name)) == "422 unknown_agent"
    }

    expect refusal(scenes.hand_over(cast.ann, ids.snapshot, "storage")) == "409 same_agent"
    expect refusal(scenes.hand_over(cast.ann, live, "spare")) == "409 not_doomed"
    expect refusal(scenes.retry(cast.ann, live)) == "409 not_failed"
    expect scenes.hand_over(cast.ann, unknown_id, "spare").status() == 404
    expect scenes.retry(cast.ann, unknown_id).status() == 404
    for reason in ["", "x".repeat(1_001)] {
      expect scenes.hand_over(cast.ann, ids.snapshot, "spare", reason).status() == 400
    }

    expect due(cast.storage) == "snapshot"
  })
}

test "of a handover and the old agent's confirmation that race, just one is saved" {
  with_web_deleted((cast, ids) => {
    statuses = simulate(only: [], () => {
      tasks.all(
        () => scenes.hand_over(cast.ann, ids.snapshot, "spare").status(),
        () => finish(cast.storage, ids.snapshot).status(),
      )
    })

    expect (statuses, inventory(), due(cast.spare)) is ((204, 404), "web disk", "snapshot")
      | ((409, 204), "web", "")
  })
}

test "the old agent's report that races a handover never holds up the new one" {
  with_web_deleted((cast, ids) => {
    statuses = simulate(only: [], () => {
      tasks.all(
        () => scenes.hand_over(cast.ann, ids.snapshot, "spare").status(),
        () => report(cast.storage, ids.snapshot, "broken").status(),
      )
    })

    expect statuses is (204, 204) | (204, 404)
    expect due(cast.spare) == "snapshot" and due(cast.storage) == "" and stuck() == ""
  })
}

test "a deletion's retry covers each failure in its stall, even in a later deletion" {
  with_cast(cast => {
    (a, b) = (add("a"), add("b"))
    revoke = add_step(add("tls", [a, b]), "revoke", "storage").int_at("id")
    record = add_step(a, "record", "dns").int_at("id")
    first = scenes.delete(a).int_at("id")
    _ = report(cast.dns, record, "broken")
    second = scenes.delete(b).int_at("id")
    _ = report(cast.storage, revoke, "busy", 3_600)

    stall = cast.ann.get("/deletions/{first}/stall")
    expect scenes.names_at(stall, "items") == "record revoke"
    expect stall.json_at("items.0.failure.is_stuck") == "true"
    expect (stall.json_at("items.0.is_due"), stall.json_at("items.1.is_due")) == ("false", "true")
    expect scenes.names_at(cast.ann.get("/deletions/{second}/stall"), "items") == "revoke"

    retried = retry_deletion(cast.ann, first)
    expect retried.status() == 200 and retried.int_at("count") == 2
    expect retry_deletion(cast.ann, first).int_at("count") == 0
    expect history(record) == ["failure by dns: broken", "retry by ann"]
    expect history(revoke) == ["failure by storage: busy", "retry by ann"]
    expect due(cast.storage) == "revoke" and due(cast.dns) == ""
    _ = finish(cast.storage, revoke)
    expect due(cast.dns) == "record"
  })
}

test "a deletion's handover covers just the agent's unfinished steps in its stall" {
  with_cast(cast => {
    (web, api, old) = (add("web"), add("api"), add("old"))
    (disk, tls) = (add("disk", [web]), add("tls", [web, api]))
    step_ids = [
      (web, "waiting"),
      (disk, "done"),
      (disk, "failed"),
      (tls, "spared"),
      (old, "unrelated"),
    ].map(((id, name)) => add_step(id, name, "storage").int_at("id"))
    _ = add_step(disk, "other", "dns")
    (deletion, _) = (scenes.delete(web).int_at("id"), scenes.delete(old))
    _ = (finish(cast.storage, step_ids[1]), report(cast.storage, step_ids[2], "broken"))

    moved = hand_over_deletion(cast.ann, deletion, "storage", "spare")
    expect moved.status() == 200 and moved.int_at("count") == 2
    expect hand_over_deletion(cast.ann, deletion, "storage", "spare").int_at("count") == 0
    expect [cast.spare, cast.storage, cast.dns].map(due) == ["failed", "unrelated", "other"]
    expect history(step_ids[0]) == ["handover by ann from storage to spare: retired"]
    expect history(step_ids[1]) == ["confirmation by storage"] and history(step_ids[3]) == []

    // Once a later deletion dooms what it spared, it's waiting for that step too.
    _ = scenes.delete(api)
    expect hand_over_deletion(cast.ann, deletion, "storage", "spare").int_at("count") == 1
    expect due(cast.spare) == "failed spared"
  })
}

test "a deletion's rescue needs an operator, a deletion, and two agents that differ" {
  with_web_deleted((cast, ids) => {
    expect retry_deletion(cast.storage, ids.deletion).status() == 403
      and retry_deletion(cast.ann, unknown_id).status() == 404
    expect hand_over_deletion(cast.storage, ids.deletion, "storage", "spare").status() == 403
    expect hand_over_deletion(cast.ann, unknown_id, "storage", "spare").status() == 404
    expect hand_over_deletion(cast.ann, ids.deletion, "storage", "spare", "").status() == 400
    expect refusal(hand_over_deletion(cast.ann, ids.deletion, "storage", "storage"))
      == "409 same_agent"
    for (from, agent) in [("ann", "spare"), ("storage", "ann"), ("nobody", "nobody")] {
      expect refusal(hand_over_deletion(cast.ann, ids.deletion, from, agent)) == "422 unknown_agent"
    }

    expect history(ids.snapshot) == []

    _ = (report(cast.storage, ids.snapshot, "broken"), finish(cast.storage, ids.snapshot))
    expect finish(cast.dns, ids.record).status() == 204
      and retry_deletion(cast.ann, ids.deletion).int_at("count") == 0
    expect hand_over_deletion(cast.ann, ids.deletion, "storage", "spare").int_at("count") == 0
  })
}

test "a deletion's handover takes a removed agent's steps, even if an operator has its name" {
  with_web_deleted((cast, ids) => {
    scenes.remove_account(cast.storage)
    expect refusal(hand_over_deletion(cast.ann, ids.deletion, "storage", "storage"))
      == "422 unknown_agent"
    if each(false, true) { _ = scenes.add_account("storage", :operator) }

    expect hand_over_deletion(cast.ann, ids.deletion, "storage", "spare").int_at("count") == 1
    expect due(cast.spare) == "snapshot" and stuck() == ""
    expect history(ids.snapshot) == ["handover by ann from storage to spare: retired"]

    scenes.remove_account(cast.ann)
    expect refusal(hand_over_deletion(scenes.admin(), ids.deletion, "ann", "spare"))
      == "422 unknown_agent"
  })
}

data NamesakeIds { deletion: Int, third: Int }

// Starts with a deletion of an object with three steps. Each is for another agent named `storage`,
// and only the last of those, who's in the cast, hasn't been removed.
fn with_namesakes(scene: fn(Cast, NamesakeIds)) {
  with_cast(cast => {
    disk = add("disk")
    var storage = copy cast.storage
    for name in ["first", "second"] {
      _ = add_step(disk, name, "storage")
      scenes.remove_account(storage)
      storage = scenes.add_account("storage", :agent)
    }

    third = add_step(disk, "third", "storage").int_at("id")
    deletion = scenes.delete(disk).int_at("id")
    expect stuck() == "first second" and due(storage) == "third"
    scene(Cast { ..cast, storage }, NamesakeIds { deletion, third })
  })
}

test "a deletion's handover takes the steps of every agent that has had the name" {
  with_namesakes((cast, ids) => {
    expect hand_over_deletion(cast.ann, ids.deletion, "storage", "spare").int_at("count") == 3
    expect due(cast.spare) == "first second third" and due(cast.storage) == "" and stuck() == ""
  })
}

test "a deletion's handover gives a new agent the steps of its removed namesakes" {
  with_namesakes((cast, ids) => {
    _ = report(cast.storage, ids.third, "broken")
    expect hand_over_deletion(cast.ann, ids.deletion, "storage", "storage").int_at("count") == 2
    expect due(cast.storage) == "first second" and stuck() == "third"
    expect history(ids.third) == ["failure by storage: broken"]
    expect hand_over_deletion(cast.ann, ids.deletion, "storage", "storage").int_at("count") == 0
  })
}

test "whatever fails, a deletion's handover is all or nothing, and its key gets the first count" {
  set_time_limit(5m)
  with_web_deleted((cast, ids) => {
    _ = scenes.hand_over(cast.ann, ids.record, "storage")
    ann = cast.ann.with_key("move")
    simulate(() => {
      _ = hand_over_deletion(ann, ids.deletion, "storage", "spare")
    })

    expect (history(ids.record).size, history(ids.snapshot).size) is (1, 0) | (2, 1)

    expect hand_over_deletion(ann, ids.deletion, "storage", "spare").int_at("count") == 2
    expect (history(ids.record).size, history(ids.snapshot).size) == (2, 1)
      and due(cast.spare) == "snapshot"
  })
}
