import keys
import tasks
import server/scenarios
import ./scenes {
  add, add_step, dns, due, finish, inventory, refusal, report, snapshot, stuck, with_web_deleted,
}

with scenarios, Keys, keys.KeyChecks = scenes.test_keys()

test "a retry clears a step's failure, and starts its count again" {
  with_web_deleted(team => {
    _ = report(team.storage, snapshot, "quota exceeded")
    expect scenes.retry(team.storage, snapshot).status() == 403
    expect scenes.retry(team.ops, snapshot).status() == 204
    expect due(team.storage) == "snapshot" and stuck() == ""
    expect not team.storage.get("/steps/due").contains("failure")
    expect refusal(scenes.retry(team.ops, snapshot)) == "409 not_failed"

    for _ in 0..4 { _ = report(team.storage, snapshot, "busy", 60) }
    expect scenes.retry(team.ops, snapshot).status() == 204 and due(team.storage) == "snapshot"
    _ = report(team.storage, snapshot, "busy", 60)
    expect team.ops.get("/deletions/1/stall").int_at("items.0.failure.count") == 1 and stuck() == ""
  })
}

test "a handover gives a step to another agent, and nothing from the old one counts" {
  with_web_deleted(team => {
    _ = report(team.storage, snapshot, "quota exceeded")
    expect scenes.hand_over(team.ops, snapshot, "spare", "storage is retired").status() == 204
    expect finish(team.storage, snapshot).status() == 404
    expect report(team.storage, snapshot, "broken").status() == 404
    expect inventory() == "web disk" and due(team.storage) == "" and stuck() == ""

    offered = team.spare.get("/steps/due")
    expect offered.int_at("items.0.id") == snapshot and not offered.contains("failure")
    for _ in 0..2 { expect finish(team.spare, snapshot).status() == 204 }
    expect inventory() == "web"

    expect refusal(scenes.retry(team.ops, snapshot)) == "409 confirmed"
    expect refusal(scenes.hand_over(team.ops, snapshot, "network")) == "409 confirmed"
    expect refusal(report(team.spare, snapshot, "broken")) == "409 confirmed"
  })
}

test "a step that's handed over before it's due still waits for what's below it" {
  with_web_deleted(team => {
    expect scenes.hand_over(team.ops, dns, "spare").status() == 204
    expect due(team.spare) == "" and refusal(finish(team.spare, dns)) == "409 not_due"
    _ = finish(team.storage, snapshot)
    expect due(team.spare) == "dns" and due(team.network) == ""
  })
}

test "a handover needs a doomed object's step, another agent and a reason" {
  with_web_deleted(team => {
    live = add_step(add("api"), "drain", "network").int_at("id")
    expect scenes.hand_over(team.storage, snapshot, "spare").status() == 403
    for name in ["ops", "nobody"] {
      expect refusal(scenes.hand_over(team.ops, snapshot, name)) == "422 unknown_agent"
    }

    expect refusal(scenes.hand_over(team.ops, snapshot, "storage")) == "409 same_agent"
    expect refusal(scenes.hand_over(team.ops, live, "spare")) == "409 not_doomed"
    expect refusal(scenes.retry(team.ops, live)) == "409 not_failed"
    expect scenes.hand_over(team.ops, 99, "spare").status() == 404
    expect scenes.retry(team.ops, 99).status() == 404
    for reason in ["", "x".repeat(1_001)] {
      expect scenes.hand_over(team.ops, snapshot, "spare", reason).status() == 400
    }

    expect due(team.storage) == "snapshot"
  })
}

test "of a handover and the old agent's confirmation that race, just one is saved" {
  with_web_deleted(team => {
    statuses = simulate(only: [], () => {
      tasks.all(
        () => scenes.hand_over(team.ops, snapshot, "spare").status(),
        () => finish(team.storage, snapshot).status(),
      )
    })

    expect (statuses, inventory(), due(team.spare)) is ((204, 404), "web disk", "snapshot")
      | ((409, 204), "web", "")
  })
}

test "the old agent's report that races a handover never holds up the new one" {
  with_web_deleted(team => {
    statuses = simulate(only: [], () => {
      tasks.all(
        () => scenes.hand_over(team.ops, snapshot, "spare").status(),
        () => report(team.storage, snapshot, "broken").status(),
      )
    })

    expect statuses is (204, 204) | (204, 404)
    expect due(team.spare) == "snapshot" and due(team.storage) == "" and stuck() == ""
  })
}
