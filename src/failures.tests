import keys
import tasks
import time
import server/scenarios { kill, start, wait }
import ./scenes {
  admin, dns, due, finish, inventory, refusal, report, snapshot, stuck, unknown_id,
  with_web_deleted,
}

with scenarios, Keys, keys.KeyChecks = scenes.test_keys()

// One of the fields of the failure that comes first in the stall, as JSON.
fn stalled(field: Str) -> Text {
  admin().get("/deletions/1/stall").json_at("items.0.failure.{field}")
}

test "a step that fails with no time to retry is stuck, and the stall says why" {
  with_web_deleted(team => {
    expect report(team.storage, snapshot, "quota exceeded").status() == 204
    expect due(team.storage) == "" and inventory() == "web disk"

    stall = team.ops.get("/deletions/1/stall")
    expect scenes.names_at(stall, "items") == "snapshot dns"
    expect stall.json_at("items.0.is_due") == "true"
    expect stall.json_at("items.0.failure")
      == `{"reason":"quota exceeded","count":1,"is_stuck":true}`
    expect not stall.json_at("items.1").contains("failure")
    expect team.ops.get("/steps/stuck").json_at("items") == "[{stall.json_at("items.0")}]"
    expect team.storage.get("/steps/stuck").status() == 403
  })
}

test "a step rests as long as its agent asks, until its fifth failure, and can still be confirmed" {
  with_web_deleted(team => {
    sent_at = Clock.now()
    expect report(team.storage, snapshot, "busy", 2).status() == 204
    retry_at = time.parse(team.ops.get("/deletions/1/stall").text_at("items.0.failure.retry_at"))
      else panic("it is a time")
    expect sent_at + 2s <= retry_at <= Clock.now() + 2s and stalled("is_stuck") == "false"
    expect due(team.storage) == "" and stuck() == ""
    wait(retry_at - Clock.now() - 100ms)  // A request takes about half of that.
    expect due(team.storage) == ""
    wait(retry_at - Clock.now())
    expect team.storage.get("/steps/due").int_at("items.0.failure.count") == 1

    for _ in 0..3 {
      expect report(team.storage, snapshot, "busy", 1).status() == 204
    }

    expect due(team.storage) == "" and (stalled("count"), stalled("is_stuck")) == ("4", "false")
    expect report(team.storage, snapshot, "still busy", 1).status() == 204
    expect team.ops.get("/deletions/1/stall").json_at("items.0.failure")
      == `{"reason":"still busy","count":5,"is_stuck":true}`
    wait(2s)
    expect due(team.storage) == ""
    kill()
    start([])
    expect due(team.storage) == "" and stuck() == "snapshot"

    expect finish(team.storage, snapshot).status() == 204
    expect inventory() == "web" and stuck() == "" and due(team.network) == "dns"
  })
}

test "the latest report decides" {
  with_web_deleted(team => {
    _ = (report(team.storage, snapshot, "busy", 1), report(team.storage, snapshot, "broken"))
    wait(2s)
    expect due(team.storage) == "" and stalled("reason") == `"broken"`
    _ = (report(team.storage, snapshot, "down", 86_400), report(team.storage, snapshot, "up", 1))
    wait(1s)
    expect due(team.storage) == "snapshot" and stalled("count") == "4"
  })
}

test "only its agent reports a step, and only while it's due" {
  with_web_deleted(team => {
    live = scenes.add_step(scenes.add("api"), "drain", "network").int_at("id")
    for id in [dns, live] {
      expect refusal(report(team.network, id, "broken")) == "409 not_due"
    }

    for other in [team.network, team.ops] {
      expect report(other, snapshot, "broken").status() == 404
    }

    expect report(team.storage, unknown_id, "broken").status() == 404
      and due(team.storage) == "snapshot"

    _ = finish(team.storage, snapshot)
    expect refusal(report(team.storage, snapshot, "broken")) == "409 confirmed"
    expect report(team.network, snapshot, "broken").status() == 404
  })
}

test "a report keeps to its limits" {
  with_web_deleted(team => {
    for seconds in [-1, 0, 86_401] {
      expect report(team.storage, snapshot, "busy", seconds).status() == 400
    }

    for reason in ["", "x".repeat(1_001), "é".repeat(501)] {
      expect report(team.storage, snapshot, reason).status() == 400
    }

    for body in [
      "",
      `{}`,
      `{"reason":"a\u0000"}`,
      `{"reason":"a","retry_in":1.5}`,
      `{"reason":"a","retry_in":"1"}`,
    ] {
      expect team.storage.post("/steps/{snapshot}/failures", body).status() == 400
    }

    longest = "a\r\n\tb".repeat(200)
    expect report(team.storage, snapshot, longest, 86_400).status() == 204
      and stalled("count") == "1"
    expect team.ops.get("/deletions/1/stall").text_at("items.0.failure.reason") == longest
  })
}

test "reports that are sent at once are each counted, and the fifth leaves it stuck" {
  with_web_deleted(team => {
    for _ in 0..2 { _ = report(team.storage, snapshot, "busy", 1) }
    statuses = simulate(only: [], () => {
      tasks.map([1, 2, 3], seconds => report(team.storage, snapshot, "busy", seconds).status())
    })

    expect statuses == [204, 204, 204] and (stalled("count"), stalled("is_stuck")) == ("5", "true")
  })
}

const agent_is_removed: Str = `{"reason":"its agent has been removed","count":0,"is_stuck":true}`

test "a removed agent's due step is stuck until it's handed over, whoever takes its name" {
  with_web_deleted(team => {
    scenes.remove_account(team.storage)
    namesake = scenes.add_account("storage", :agent)
    expect due(namesake) == "" and finish(namesake, snapshot).status() == 404
    expect report(namesake, snapshot, "broken").status() == 404
    expect finish(team.storage, snapshot).status() == 401

    expect stuck() == "snapshot" and inventory() == "web disk"
    for path in ["/steps/stuck", "/deletions/1/stall", "/objects/1/stall"] {
      shown = team.ops.get(path)
      expect shown.text_at("items.0.agent") == "storage"
      expect shown.json_at("items.0.failure") == agent_is_removed
    }

    expect refusal(scenes.retry(team.ops, snapshot)) == "409 not_failed"
    expect scenes.retry_deletion(team.ops, 1).int_at("count") == 0

    expect scenes.hand_over(team.ops, snapshot, "storage").status() == 204
    expect stuck() == "" and due(namesake) == "snapshot"
    expect finish(namesake, snapshot).status() == 204 and inventory() == "web"
    expect scenes.history(snapshot)
      == ["handover by ops from storage to storage: retired", "confirmation by storage"]
  })
}

test "a removed agent's step doesn't rest, and is still stuck after a retry" {
  with_web_deleted(team => {
    _ = report(team.storage, snapshot, "busy", 60)
    scenes.remove_account(team.storage)
    expect team.ops.get("/steps/stuck").json_at("items.0.failure")
      == `{"reason":"busy","count":1,"is_stuck":true}`

    expect scenes.retry(team.ops, snapshot).status() == 204
    expect team.ops.get("/steps/stuck").json_at("items.0.failure") == agent_is_removed
  })
}

test "a removed agent's step is stuck from when its object is doomed, even before it's due" {
  scenes.with_server(() => {
    (team, web) = (scenes.add_team(), scenes.add("web"))
    _ = scenes.add_step(web, "dns", "network")
    _ = scenes.add_step(scenes.add("disk", [web]), "snapshot", "storage")
    scenes.remove_account(team.network)
    expect stuck() == ""

    expect scenes.delete(web).status() == 201 and stuck() == "dns"
    expect scenes.names_at(team.ops.get("/deletions/1/stall"), "items") == "dns snapshot"
    expect finish(team.storage, snapshot).status() == 204
    expect stuck() == "dns" and inventory() == "web"
  })
}
