import json
import keys
import server/scenarios
import ./scenes { admin, names_at, refusal, states, with_cluster, with_server }
import ./steps { NewStep }

with scenarios, Keys, keys.KeyChecks = scenes.test_keys()

fn expect_untouched_cluster() {
  expect states() == ["web live", "api live", "disk live", "tls live"]
}

test "an id can't be in a set twice" {
  with_cluster((cast, ids) => {
    for body in [
      scenes.confirmation(ids.web, [ids.web, ids.disk, ids.disk], [ids.snapshot]),
      scenes.confirmation(ids.web, [ids.web, ids.disk], [ids.snapshot, ids.snapshot]),
    ] {
      expect cast.ann.post("/deletions", body).status() == 400
    }

    expect scenes.register("pod", [ids.web, ids.web]).status() == 400
    expect_untouched_cluster()
  })
}

test "a body's unknown field is refused by name" {
  with_cluster((cast, ids) => {
    confirmation = scenes.preview(ids.web).json_at("confirmation")
    dry_run = confirmation.replace(`}`, `,"dry_run":true}`)
    expect refusal(cast.ann.post("/deletions", dry_run)) == "400 unknown_name"

    marked = cast.ann.post("/objects", `{"kind":"App","name":"pod","protected":true}`)
    expect refusal(marked) == "400 unknown_name" and marked.text_at("field") == "protected"
    expect_untouched_cluster()
  })
}

fn pod_with_steps(owner_id: Int, names: [Name]) -> Text {
  json.object()
    .put("kind", "App")
    .put("name", "pod")
    .put("owner_ids", [owner_id])
    .put("steps", names.map(name => NewStep { name, agent: "storage" }))
    .finish()
}

test "an object is registered with up to a hundred steps of different names, or not at all" {
  with_cluster((cast, ids) => {
    names: List<Name> = List.filled_by(101, n => "step {n}")
    expect refusal(cast.ann.post("/objects", pod_with_steps(ids.web, names)))
      == "422 too_many_steps"
    expect_untouched_cluster()
    expect refusal(cast.ann.post("/objects", pod_with_steps(ids.web, ["drain", "drain"])))
      == "409 name_taken"
    expect_untouched_cluster()

    added = cast.ann.post("/objects", pod_with_steps(ids.web, names[..100]))
    expect added.status() == 201 and added.int_at("steps.size") == 100
  })
}

test "a kind or a name has up to 253 bytes, and a namespace 63" {
  sizes = [(253, 63, 253, 201), (254, 63, 253, 400), (253, 64, 253, 400), (253, 63, 254, 400)]
  with_server(
    () => for (kind, namespace, name, status) in sizes {
      body = json.object()
        .put("kind", "k".repeat(kind))
        .put("namespace", "s".repeat(namespace))
        .put("name", "n".repeat(name))
      expect admin().post("/objects", body.finish()).status() == status
    }
  )
}

test "a list refuses a bad limit, cursor or status, and ignores a body" {
  with_cluster((cast, _) => {
    for path in [
      "/objects?limit=0", "/objects?limit=501", "/objects?after=zz", "/deletions?status=done",
    ] {
      expect cast.ann.get(path).status() == 400
    }

    listed = cast.ann.get("/objects?limit=500")
    expect names_at(listed, "items") == "web api disk tls"
    expect cast.ann.client.call("GET", "/objects?limit=500", `{"name": "web"}`).body == listed.body
  })
}
