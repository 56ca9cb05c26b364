import keys
import tasks
import time
import server/scenarios { kill, start, wait }
import ./scenes {
  admin, due, finish, inventory, refusal, report, stuck, unknown_id, with_cast, with_web_deleted,
}

with scenarios, Keys, keys.KeyChecks = scenes.test_keys()

// One of the fields of the failure that comes first in a deletion's stall, as JSON.
fn stalled(deletion_id: Int, field: Str) -> Text {
  admin().get("/deletions/{deletion_id}/stall").json_at("items.0.failure.{field}")
}

test "a step that fails with no time to retry is stuck, and the stall says why" {
  with_web_deleted((cast, ids) => {
    expect report(cast.storage, ids.snapshot, "quota exceeded").status() == 204
    expect due(cast.storage) == "" and inventory() == "web disk"

    stall = cast.ann.get("/deletions/{ids.deletion}/stall")
    expect scenes.names_at(stall, "items") == "snapshot record"
    expect stall.json_at("items.0.is_due") == "true"
    expect stall.json_at("items.0.failure")
      == `{"reason":"quota exceeded","count":1,"is_stuck":true}`
    expect not stall.json_at("items.1").contains("failure")
    expect cast.ann.get("/steps/stuck").json_at("items") == "[{stall.json_at("items.0")}]"
    expect cast.storage.get("/steps/stuck").status() == 403
  })
}

test "a step rests as long as its agent asks, until its fifth failure, and can still be confirmed" {
  with_web_deleted((cast, ids) => {
    sent_at = Clock.now()
    expect report(cast.storage, ids.snapshot, "busy", 2).status() == 204
    retry_at = time.parse(
      cast.ann.get("/deletions/{ids.deletion}/stall").text_at("items.0.failure.retry_at")
    ) else panic("it is a time")
    expect sent_at + 2s <= retry_at <= Clock.now() + 2s
      and stalled(ids.deletion, "is_stuck") == "false"
    expect due(cast.storage) == "" and stuck() == ""
    wait(retry_at - Clock.now() - 100ms)  // A request takes about half of that.
    expect due(cast.storage) == ""
    wait(retry_at - Clock.now())
    expect cast.storage.get("/steps/due").int_at("items.0.failure.count") == 1

    for _ in 0..3 {
      expect report(cast.storage, ids.snapshot, "busy", 1).status() == 204
    }

    expect due(cast.storage) == ""
      and (stalled(ids.deletion, "count"), stalled(ids.deletion, "is_stuck")) == ("4", "false")
    expect report(cast.storage, ids.snapshot, "still busy", 1).status() == 204
    expect cast.ann.get("/deletions/{ids.deletion}/stall").json_at("items.0.failure")
      == `{"reason":"still busy","count":5,"is_stuck":true}`
    wait(2s)
    expect due(cast.storage) == ""
    kill()
    start([])
    expect due(cast.storage) == "" and stuck() == "snapshot"

    expect finish(cast.storage, ids.snapshot).status() == 204
    expect inventory() == "web" and stuck() == "" and due(cast.dns) == "record"
  })
}

test "the latest report decides" {
  with_web_deleted((cast, ids) => {
    _ = (
      report(cast.storage, ids.snapshot, "busy", 1),
      report(cast.storage, ids.snapshot, "broken"),
    )
    wait(2s)
    expect due(cast.storage) == "" and stalled(ids.deletion, "reason") == `"broken"`
    _ = (
      report(cast.storage, ids.snapshot, "down", 86_400),
      report(cast.storage, ids.snapshot, "up", 1),
    )
    wait(1s)
    expect due(cast.storage) == "snapshot" and stalled(ids.deletion, "count") == "4"
  })
}

test "only its agent reports a step, and only while it's due" {
  with_web_deleted((cast, ids) => {
    live = scenes.add_step(scenes.add("api"), "drain", "dns").int_at("id")
    for id in [ids.record, live] {
      expect refusal(report(cast.dns, id, "broken")) == "409 not_due"
    }

    for other in [cast.dns, cast.ann] {
      expect report(other, ids.snapshot, "broken").status() == 404
    }

    expect report(cast.storage, unknown_id, "broken").status() == 404
      and due(cast.storage) == "snapshot"

    _ = finish(cast.storage, ids.snapshot)
    expect refusal(report(cast.storage, ids.snapshot, "broken")) == "409 confirmed"
    expect report(cast.dns, ids.snapshot, "broken").status() == 404
  })
}

test "a report keeps to its limits" {
  with_web_deleted((cast, ids) => {
    for seconds in [-1, 0, 86_401] {
      expect report(cast.storage, ids.snapshot, "busy", seconds).status() == 400
    }

    for reason in ["", "x".repeat(1_001), "é".repeat(501)] {
      expect report(cast.storage, ids.snapshot, reason).status() == 400
    }

    for body in [
      "",
      `{}`,
      `{"reason":"a\u0000"}`,
      `{"reason":"a","retry_in":1.5}`,
      `{"reason":"a","retry_in":"1"}`,
    ] {
      expect cast.storage.post("/steps/{ids.snapshot}/failures", body).status() == 400
    }

    longest = "a\r\n\tb".repeat(200)
    expect report(cast.storage, ids.snapshot, longest, 86_400).status() == 204
      and stalled(ids.deletion, "count") == "1"
    expect cast.ann.get("/deletions/{ids.deletion}/stall").text_at("items.0.failure.reason")
      == longest
  })
}

test "reports that are sent at once are each counted, and the fifth leaves it stuck" {
  with_web_deleted((cast, ids) => {
    for _ in 0..2 { _ = report(cast.storage, ids.snapshot, "busy", 1) }
    statuses = simulate(only: [], () => {
      tasks.map([1, 2, 3], seconds => report(cast.storage, ids.snapshot, "busy", seconds).status())
    })

    expect statuses == [204, 204, 204]
      and (stalled(ids.deletion, "count"), stalled(ids.deletion, "is_stuck")) == ("5", "true")
  })
}

const agent_is_removed: Str = `{"reason":"its agent has been removed","count":0,"is_stuck":true}`

test "a removed agent's due step is stuck until it's handed over, whoever takes its name" {
  with_web_deleted((cast, ids) => {
    scenes.remove_account(cast.storage)
    namesake = scenes.add_account("storage", :agent)
    expect due(namesake) == "" and finish(namesake, ids.snapshot).status() == 404
    expect report(namesake, ids.snapshot, "broken").status() == 404
    expect finish(cast.storage, ids.snapshot).status() == 401

    expect stuck() == "snapshot" and inventory() == "web disk"
    for path in ["/steps/stuck", "/deletions/{ids.deletion}/stall", "/objects/{ids.web}/stall"] {
      shown = cast.ann.get(path)
      expect shown.text_at("items.0.agent") == "storage"
      expect shown.json_at("items.0.failure") == agent_is_removed
    }

    expect refusal(scenes.retry(cast.ann, ids.snapshot)) == "409 not_failed"
    expect scenes.retry_deletion(cast.ann, ids.deletion).int_at("count") == 0

    expect scenes.hand_over(cast.ann, ids.snapshot, "storage").status() == 204
    expect stuck() == "" and due(namesake) == "snapshot"
    expect finish(namesake, ids.snapshot).status() == 204 and inventory() == "web"
    expect scenes.history(ids.snapshot)
      == ["handover by ann from storage to storage: retired", "confirmation by storage"]
  })
}

test "a removed agent's step doesn't rest, and is still stuck after a retry" {
  with_web_deleted((cast, ids) => {
    _ = report(cast.storage, ids.snapshot, "busy", 60)
    scenes.remove_account(cast.storage)
    expect cast.ann.get("/steps/stuck").json_at("items.0.failure")
      == `{"reason":"busy","count":1,"is_stuck":true}`

    expect scenes.retry(cast.ann, ids.snapshot).status() == 204
    expect cast.ann.get("/steps/stuck").json_at("items.0.failure") == agent_is_removed
  })
}

test "a removed agent's step is stuck from when its object is doomed, even before it's due" {
  with_cast(cast => {
    web = scenes.add("web")
    _ = scenes.add_step(web, "record", "dns")
    snapshot = scenes.add_step(scenes.add("disk", [web]), "snapshot", "storage").int_at("id")
    scenes.remove_account(cast.dns)
    expect stuck() == ""

    deletion = scenes.delete(web)
    expect deletion.status() == 201 and stuck() == "record"
    stall = cast.ann.get("/deletions/{deletion.int_at("id")}/stall")
    expect scenes.names_at(stall, "items") == "record snapshot"
    expect finish(cast.storage, snapshot).status() == 204
    expect stuck() == "record" and inventory() == "web"
  })
}
