import json
import keys
import server/scenarios { wait }
import ./scenes {
  add, add_account, add_step, admin, confirmation, inventory, names_at, refusal, unknown_id,
  with_server,
}

with scenarios, Keys, keys.KeyChecks = scenes.test_keys()

test "a deletion with no steps finishes at once, and spares what's still owned" {
  with_server(() => {
    (web, api) = (add("web"), add("api"))
    (_, config) = (add("pod", [web]), add("config", [web, api]))

    deletion = scenes.delete(web)
    expect deletion.text_at("status") == "finished" and deletion.int_at("object_count") == 2
    expect inventory() == "api config" and admin().get("/objects/{web}").status() == 404
    expect admin().get("/objects/{config}").json_at("owner_ids") == "[{api}]"

    // Its name is free again, and its id isn't.
    expect add("web") != web and refusal(scenes.link(config, web)) == "422 unknown_owner"
  })
}

test "an unfinished step holds its object and all above it" {
  with_server(() => {
    _ = add_account("dns", :agent)
    web = add("web")
    (ingress, _) = (add("ingress", [web]), add("pod", [web]))
    _ = (add("certificate", [ingress]), add_step(ingress, "drop record", "dns"))

    deletion = scenes.delete(web)
    expect deletion.text_at("status") == "running" and deletion.int_at("remaining_count") == 2
    expect inventory() == "web ingress"
  })
}

test "a confirmation is refused once the set has grown, shrunk or swapped an object" {
  with_server(() => {
    (web, api) = (add("web"), add("api"))
    alone = scenes.preview(web)
    first = add("first", [web])
    expect refusal(scenes.confirm(alone)) == "409 preview_changed"

    with_first = scenes.preview(web)
    _ = scenes.link(first, api)
    expect refusal(scenes.confirm(with_first)) == "409 preview_changed"
    _ = add("second", [web])
    expect refusal(scenes.confirm(with_first)) == "409 preview_changed"
    expect inventory() == "web api first second"
  })
}

test "a mark or an owner blocks a confirmation, even if it came after the preview" {
  with_server(() => {
    (web, release) = (add("web"), add("release"))
    disk = add("disk", [web])
    shown = scenes.preview(web)
    _ = scenes.protect(disk)
    expect refusal(scenes.confirm(shown)) == "409 blocked"
    _ = (admin().delete("/objects/{disk}/protection"), scenes.link(web, release))
    expect refusal(scenes.confirm(shown)) == "409 blocked" and inventory() == "web release disk"

    _ = scenes.unlink(web, release)
    expect scenes.confirm(shown).status() == 201 and inventory() == "release"
  })
}

test "a doomed object can't be changed, or given dependents" {
  with_server(() => {
    _ = add_account("dns", :agent)
    (web, api) = (add("web"), add("api"))
    pod = add("pod", [web])
    step = add_step(pod, "drain", "dns").int_at("id")
    shown = scenes.preview(web)
    _ = scenes.confirm(shown)

    for refused in [
      scenes.protect(pod),
      scenes.link(pod, api),
      scenes.unlink(pod, web),
      add_step(pod, "more", "dns"),
      admin().delete("/objects/{pod}/steps/{step}"),
      scenes.preview(pod),
      scenes.confirm(shown),
    ] {
      expect refusal(refused) == "409 doomed"
    }

    expect refusal(scenes.link(api, pod)) == "409 owner_doomed"
  })
}

test "a deletion is followed to its end, and keeps a record of what it covered" {
  with_server(() => {
    (ann, dns, web) = (add_account("ann", :operator), add_account("dns", :agent), add("web"))
    (_, step) = (add("pod", [web]), add_step(web, "record", "dns").int_at("id"))
    id = ann.post("/deletions", scenes.preview(web).json_at("confirmation")).int_at("id")
    _ = scenes.delete(add("api"))

    running = ann.get("/deletions?status=running")
    expect running.int_at("items.size") == 1 and running.int_at("items.0.root_id") == web
    expect running.int_at("items.0.confirmed_by") == ann.id and not running.contains("finished_at")
    covered = ann.get("/deletions/{id}/objects")
    expect names_at(covered, "items") == "web pod"
    expect covered.text_at("items.0.state") == "doomed"
    expect covered.text_at("items.1.state") == "removed"

    wait(1h)
    _ = scenes.finish(dns, step)
    ended = ann.get("/deletions/{id}")
    expect ended.text_at("status") == "finished" and ended.int_at("remaining_count") == 0
    expect ended.is_time_near("finished_at", 0s)
    expect ann.get("/deletions").int_at("items.size") == 2
    expect ann.get("/deletions/{unknown_id}").status() == 404
    expect ann.get("/deletions/{unknown_id}/objects").status() == 404
  })
}

test "a confirmation is refused once a previewed step is removed, even if it's replaced" {
  scenes.with_cluster((cast, ids) => {
    shown = scenes.preview(ids.web)
    expect cast.ann.delete("/objects/{ids.disk}/steps/{ids.snapshot}").status() == 204
    expect refusal(scenes.confirm(shown)) == "409 preview_changed"
    expect inventory() == "web api disk tls" and scenes.deletion_count() == 0

    new_step = add_step(ids.disk, "snapshot", "storage").int_at("id")
    expect refusal(scenes.confirm(shown)) == "409 preview_changed"
    deletion = scenes.delete(ids.web)
    expect deletion.status() == 201
    stall = cast.ann.get("/deletions/{deletion.int_at("id")}/stall")
    expect stall.int_at("items.size") == 1 and stall.int_at("items.0.id") == new_step
  })
}

test "a new step makes a confirmation stale, a mark comes first, and a spared step doesn't count" {
  scenes.with_cluster((cast, ids) => {
    shown = scenes.preview(ids.web)
    drain = add_step(ids.web, "drain", "storage").int_at("id")
    expect refusal(scenes.confirm(shown)) == "409 preview_changed"
    _ = scenes.protect(ids.disk)
    expect refusal(scenes.confirm(shown)) == "409 blocked"

    for path in [
      "/objects/{ids.disk}/protection",
      "/objects/{ids.web}/steps/{drain}",
      "/objects/{ids.tls}/steps/{ids.revoke}",
    ] {
      expect cast.ann.delete(path).status() == 204
    }

    without_steps =
      json.object().put("root_id", ids.web).put("object_ids", [ids.web, ids.disk]).finish()
    expect cast.ann.post("/deletions", without_steps).status() == 400
    expect scenes.confirm(shown).status() == 201
  })
}

test "a confirmation has the ids of its doomed objects' steps, which may be sent in any order" {
  scenes.with_cluster((cast, ids) => {
    expect scenes.preview(ids.web).json_at("confirmation")
      == confirmation(ids.web, [ids.web, ids.disk], [ids.snapshot])

    bare = scenes.preview(add("bare"))
    expect bare.json_at("confirmation.step_ids") == "[]" and scenes.confirm(bare).status() == 201

    (doomed, drain) = ([ids.disk, ids.web], add_step(ids.web, "drain", "storage").int_at("id"))
    with_none = confirmation(ids.web, doomed, [])
    expect cast.ann.post("/deletions", with_none.replace("[]", "null")).status() == 400
    for stale in [with_none, confirmation(ids.web, doomed, [ids.snapshot, ids.revoke, drain])] {
      expect refusal(cast.ann.post("/deletions", stale)) == "409 preview_changed"
    }

    reversed = confirmation(ids.web, doomed, [drain, ids.snapshot])
    expect cast.ann.post("/deletions", reversed).status() == 201
  })
}

test "a key that confirmed one deletion can't confirm another, and still gets its first reply" {
  scenes.with_cluster((cast, ids) => {
    keyed = cast.ann.with_key("delete")
    of_web = scenes.preview(ids.web).json_at("confirmation")
    first = keyed.post("/deletions", of_web)
    expect first.status() == 201

    of_api = scenes.preview(ids.api).json_at("confirmation")
    expect refusal(keyed.post("/deletions", of_api)) == "409 key_reused"
    expect scenes.states() == ["web doomed", "api live", "disk doomed", "tls live"]

    repeated = keyed.post("/deletions", of_web)
    expect repeated.status() == 201 and repeated.body == first.body
  })
}

test "a deletion doesn't grow when what it spared loses its other owner" {
  scenes.with_cluster((cast, ids) => {
    deletion = scenes.delete(ids.web).int_at("id")
    expect scenes.unlink(ids.tls, ids.api).status() == 204
    expect scenes.finish(cast.storage, ids.snapshot).status() == 204

    ended = cast.ann.get("/deletions/{deletion}")
    expect ended.text_at("status") == "finished" and ended.int_at("object_count") == 2
    tls = cast.ann.get("/objects/{ids.tls}")
    expect tls.text_at("state") == "live" and tls.json_at("owner_ids") == "[]"
    expect scenes.due(cast.storage) == ""
  })
}
