import keys
import server/scenarios { Reply, anonymous }
import ./scenes { admin, names_at, with_cluster }

with scenarios, Keys, keys.KeyChecks = scenes.test_keys()

fn refuses_parameter(reply: Reply, name: Str) -> Bool {
  reply.status() == 400 and reply.text_at("error").contains(name)
}

test "a dry run is refused, and deletes nothing" {
  with_cluster(cluster => {
    body = scenes.preview(cluster.web).json_at("confirmation")
    for query in ["dry_run=true", "dryRun=All", "dry_run"] {
      expect refuses_parameter(cluster.ann.post("/deletions?{query}", body), query.cut('=').0)
    }

    expect cluster.storage.post("/deletions?dry_run=true", body).status() == 403
    expect anonymous().post("/deletions?dry_run=true", body).status() == 401
    expect scenes.deletion_count() == 0
  })
}

test "a read refuses a parameter that it doesn't take, and a health check doesn't" {
  with_cluster(cluster => {
    expect refuses_parameter(cluster.ann.get("/objects?state=doomed"), "state")
    expect refuses_parameter(cluster.ann.get("/objects?namspace=a"), "namspace")
    expect refuses_parameter(cluster.ann.get("/objects/1/preview?limit=1"), "limit")

    first = cluster.ann.get("/objects?kind=App&limit=2")
    second = cluster.ann.get("/objects?kind=App&limit=2&after={first.text_at("next")}")
    expect names_at(first, "items") == "web api" and names_at(second, "items") == "disk tls"
    expect anonymous().get("/healthz?probe=1").status() == 200
  })
}

test "a body that says no is refused, and confirms or marks nothing" {
  with_cluster(cluster => {
    expect scenes.delete(cluster.web).status() == 201
    path = "/steps/{cluster.snapshot}/confirmation"
    expect cluster.storage.put(path, `{"ok": false}`).status() == 400
    expect scenes.due(cluster.storage) == "snapshot"

    api = "/objects/{cluster.api}"
    expect cluster.ann.put("{api}/protection", `{"is_protected": false}`).status() == 400
    expect cluster.ann.get(api).json_at("is_protected") == "false"

    expect cluster.storage.put(path, `{}`).status() == 204
    expect admin().get("/deletions/1").text_at("status") == "finished"
    expect cluster.storage.put(path, "").status() == 204
  })
}
