import keys
import tasks
import server/scenarios
import ./scenes {
  Account, add, add_step, dns, due, finish, hand_over_deletion, history, inventory, refusal, report,
  retry_deletion, snapshot, stuck, unknown_id, with_web_deleted,
}

with scenarios, Keys, keys.KeyChecks = scenes.test_keys()

test "a retry clears a step's failure, and starts its count again" {
  with_web_deleted(team => {
    _ = report(team.storage, snapshot, "quota exceeded")
    expect scenes.retry(team.storage, snapshot).status() == 403
    expect scenes.retry(team.ops, snapshot).status() == 204
    expect due(team.storage) == "snapshot" and stuck() == ""
    expect not team.storage.get("/steps/due").contains("failure")
    expect refusal(scenes.retry(team.ops, snapshot)) == "409 not_failed"

    for _ in 0..4 { _ = report(team.storage, snapshot, "busy", 60) }
    expect scenes.retry(team.ops, snapshot).status() == 204 and due(team.storage) == "snapshot"
    _ = report(team.storage, snapshot, "busy", 60)
    expect team.ops.get("/deletions/1/stall").int_at("items.0.failure.count") == 1 and stuck() == ""
  })
}

test "a handover gives a step to another agent, and nothing from the old one counts" {
  with_web_deleted(team => {
    _ = report(team.storage, snapshot, "quota exceeded")
    expect scenes.hand_over(team.ops, snapshot, "spare", "storage is retired").status() == 204
    expect finish(team.storage, snapshot).status() == 404
    expect report(team.storage, snapshot, "broken").status() == 404
    expect inventory() == "web disk" and due(team.storage) == "" and stuck() == ""

    offered = team.spare.get("/steps/due")
    expect offered.int_at("items.0.id") == snapshot and not offered.contains("failure")
    for _ in 0..2 { expect finish(team.spare, snapshot).status() == 204 }
    expect inventory() == "web"

    expect refusal(scenes.retry(team.ops, snapshot)) == "409 confirmed"
    expect refusal(scenes.hand_over(team.ops, snapshot, "network")) == "409 confirmed"
    expect refusal(report(team.spare, snapshot, "broken")) == "409 confirmed"
  })
}

test "a step that's handed over before it's due still waits for what's below it" {
  with_web_deleted(team => {
    expect scenes.hand_over(team.ops, dns, "spare").status() == 204
    expect due(team.spare) == "" and refusal(finish(team.spare, dns)) == "409 not_due"
    _ = finish(team.storage, snapshot)
    expect due(team.spare) == "dns" and due(team.network) == ""
  })
}

test "a handover needs a doomed object's step, another agent and a reason" {
  with_web_deleted(team => {
    live = add_step(add("api"), "drain", "network").int_at("id")
    expect scenes.hand_over(team.storage, snapshot, "spare").status() == 403
    for name in ["ops", "nobody"] {
      expect refusal(scenes.hand_over(team.ops, snapshot, name)) == "422 unknown_agent"
    }

    expect refusal(scenes.hand_over(team.ops, snapshot, "storage")) == "409 same_agent"
    expect refusal(scenes.hand_over(team.ops, live, "spare")) == "409 not_doomed"
    expect refusal(scenes.retry(team.ops, live)) == "409 not_failed"
    expect scenes.hand_over(team.ops, unknown_id, "spare").status() == 404
    expect scenes.retry(team.ops, unknown_id).status() == 404
    for reason in ["", "x".repeat(1_001)] {
      expect scenes.hand_over(team.ops, snapshot, "spare", reason).status() == 400
    }

    expect due(team.storage) == "snapshot"
  })
}

test "of a handover and the old agent's confirmation that race, just one is saved" {
  with_web_deleted(team => {
    statuses = simulate(only: [], () => {
      tasks.all(
        () => scenes.hand_over(team.ops, snapshot, "spare").status(),
        () => finish(team.storage, snapshot).status(),
      )
    })

    expect (statuses, inventory(), due(team.spare)) is ((204, 404), "web disk", "snapshot")
      | ((409, 204), "web", "")
  })
}

test "the old agent's report that races a handover never holds up the new one" {
  with_web_deleted(team => {
    statuses = simulate(only: [], () => {
      tasks.all(
        () => scenes.hand_over(team.ops, snapshot, "spare").status(),
        () => report(team.storage, snapshot, "broken").status(),
      )
    })

    expect statuses is (204, 204) | (204, 404)
    expect due(team.spare) == "snapshot" and due(team.storage) == "" and stuck() == ""
  })
}

test "a deletion's retry covers each failure in its stall, even in a later deletion" {
  scenes.with_server(() => {
    team = scenes.add_team()
    (a, b) = (add("a"), add("b"))
    revoke = add_step(add("tls", [a, b]), "revoke", "storage").int_at("id")
    record = add_step(a, "dns", "network").int_at("id")
    _ = (scenes.delete(a), report(team.network, record, "broken"))
    _ = (scenes.delete(b), report(team.storage, revoke, "busy", 3_600))

    stall = team.ops.get("/deletions/1/stall")
    expect scenes.names_at(stall, "items") == "dns revoke"
    expect stall.json_at("items.0.failure.is_stuck") == "true"
    expect (stall.json_at("items.0.is_due"), stall.json_at("items.1.is_due")) == ("false", "true")
    expect scenes.names_at(team.ops.get("/deletions/2/stall"), "items") == "revoke"

    retried = retry_deletion(team.ops, 1)
    expect retried.status() == 200 and retried.int_at("count") == 2
    expect retry_deletion(team.ops, 1).int_at("count") == 0
    expect history(record) == ["failure by network: broken", "retry by ops"]
    expect history(revoke) == ["failure by storage: busy", "retry by ops"]
    expect due(team.storage) == "revoke" and due(team.network) == ""
    _ = finish(team.storage, revoke)
    expect due(team.network) == "dns"
  })
}

test "a deletion's handover covers just the agent's unfinished steps in its stall" {
  scenes.with_server(() => {
    team = scenes.add_team()
    (web, api, old) = (add("web"), add("api"), add("old"))
    (disk, tls) = (add("disk", [web]), add("tls", [web, api]))
    ids = [
      (web, "waiting"),
      (disk, "done"),
      (disk, "failed"),
      (tls, "spared"),
      (old, "unrelated"),
    ].map(((id, name)) => add_step(id, name, "storage").int_at("id"))
    _ = (add_step(disk, "other", "network"), scenes.delete(web), scenes.delete(old))
    _ = (finish(team.storage, ids[1]), report(team.storage, ids[2], "broken"))

    moved = hand_over_deletion(team.ops, 1, "storage", "spare")
    expect moved.status() == 200 and moved.int_at("count") == 2
    expect hand_over_deletion(team.ops, 1, "storage", "spare").int_at("count") == 0
    expect [team.spare, team.storage, team.network].map(due) == ["failed", "unrelated", "other"]
    expect history(ids[0]) == ["handover by ops from storage to spare: retired"]
    expect history(ids[1]) == ["confirmation by storage"] and history(ids[3]) == []

    // Once a later deletion dooms what it spared, it's waiting for that step too.
    _ = scenes.delete(api)
    expect hand_over_deletion(team.ops, 1, "storage", "spare").int_at("count") == 1
    expect due(team.spare) == "failed spared"
  })
}

test "a deletion's rescue needs an operator, a deletion, and two agents that differ" {
  with_web_deleted(team => {
    expect retry_deletion(team.storage, 1).status() == 403
      and retry_deletion(team.ops, 2).status() == 404
    expect hand_over_deletion(team.storage, 1, "storage", "spare").status() == 403
    expect hand_over_deletion(team.ops, 2, "storage", "spare").status() == 404
    expect hand_over_deletion(team.ops, 1, "storage", "spare", "").status() == 400
    expect refusal(hand_over_deletion(team.ops, 1, "storage", "storage")) == "409 same_agent"
    for (from, agent) in [("ops", "spare"), ("storage", "ops"), ("nobody", "nobody")] {
      expect refusal(hand_over_deletion(team.ops, 1, from, agent)) == "422 unknown_agent"
    }

    expect history(snapshot) == []

    _ = (report(team.storage, snapshot, "broken"), finish(team.storage, snapshot))
    expect finish(team.network, dns).status() == 204
      and retry_deletion(team.ops, 1).int_at("count") == 0
    expect hand_over_deletion(team.ops, 1, "storage", "spare").int_at("count") == 0
  })
}

test "a deletion's handover takes a removed agent's steps, even if an operator has its name" {
  with_web_deleted(team => {
    scenes.remove_account(team.storage)
    expect refusal(hand_over_deletion(team.ops, 1, "storage", "storage")) == "422 unknown_agent"
    if each(false, true) { _ = scenes.add_account("storage", :operator) }

    expect hand_over_deletion(team.ops, 1, "storage", "spare").int_at("count") == 1
    expect due(team.spare) == "snapshot" and stuck() == ""
    expect history(snapshot) == ["handover by ops from storage to spare: retired"]

    scenes.remove_account(team.ops)
    expect refusal(hand_over_deletion(scenes.admin(), 1, "ops", "spare")) == "422 unknown_agent"
  })
}

// Starts with deletion 1, of an object with the steps 1 to 3. Each is for another agent named
// `storage`, and only the last of those hasn't been removed. The scene is given that one.
fn with_namesakes(scene: fn(scenes.Team, Account)) {
  scenes.with_server(() => {
    (team, disk) = (scenes.add_team(), add("disk"))
    var storage = copy team.storage
    for name in ["first", "second"] {
      _ = add_step(disk, name, "storage")
      scenes.remove_account(storage)
      storage = scenes.add_account("storage", :agent)
    }

    _ = (add_step(disk, "third", "storage"), scenes.delete(disk))
    expect stuck() == "first second" and due(storage) == "third"
    scene(team, storage)
  })
}

test "a deletion's handover takes the steps of every agent that has had the name" {
  with_namesakes((team, storage) => {
    expect hand_over_deletion(team.ops, 1, "storage", "spare").int_at("count") == 3
    expect due(team.spare) == "first second third" and due(storage) == "" and stuck() == ""
  })
}

test "a deletion's handover gives a new agent the steps of its removed namesakes" {
  with_namesakes((team, storage) => {
    _ = report(storage, 3, "broken")
    expect hand_over_deletion(team.ops, 1, "storage", "storage").int_at("count") == 2
    expect due(storage) == "first second" and stuck() == "third"
    expect history(3) == ["failure by storage: broken"]
    expect hand_over_deletion(team.ops, 1, "storage", "storage").int_at("count") == 0
  })
}

test "whatever fails, a deletion's handover is all or nothing, and its key gets the first count" {
  set_time_limit(5m)
  with_web_deleted(team => {
    _ = scenes.hand_over(team.ops, dns, "storage")
    ops = team.ops.with_key("move")
    simulate(() => { _ = hand_over_deletion(ops, 1, "storage", "spare") })
    expect (history(dns).size, history(snapshot).size) is (1, 0) | (2, 1)

    expect hand_over_deletion(ops, 1, "storage", "spare").int_at("count") == 2
    expect (history(dns).size, history(snapshot).size) == (2, 1) and due(team.spare) == "snapshot"
  })
}
