import keys
import server/scenarios { anonymous }
import server/test_db
import ./scenes { admin, names_at, served, unknown_id, with_cluster }

with scenarios, Keys, keys.KeyChecks = scenes.test_keys()

fn refuses_parameter(reply: scenarios.Reply, name: Str) -> Bool {
  reply.status() == 400 and reply.text_at("error").contains(name)
}

test "a dry run is refused, and deletes nothing" {
  with_cluster((cast, ids) => {
    body = scenes.preview(ids.web).json_at("confirmation")
    for query in ["dry_run=true", "dryRun=All", "dry_run"] {
      expect refuses_parameter(cast.ann.post("/deletions?{query}", body), query.cut('=').0)
    }

    expect cast.storage.post("/deletions?dry_run=true", body).status() == 403
    expect anonymous().post("/deletions?dry_run=true", body).status() == 401
    expect scenes.deletion_count() == 0
  })
}

test "a read refuses a parameter that it doesn't take, and a health check doesn't" {
  with_cluster((cast, ids) => {
    expect refuses_parameter(cast.ann.get("/objects?state=doomed"), "state")
    expect refuses_parameter(cast.ann.get("/objects?namspace=a"), "namspace")
    expect refuses_parameter(cast.ann.get("/objects/{ids.web}/preview?limit=1"), "limit")

    first = cast.ann.get("/objects?kind=App&limit=2")
    second = cast.ann.get("/objects?kind=App&limit=2&after={first.text_at("next")}")
    expect names_at(first, "items") == "web api" and names_at(second, "items") == "disk tls"
    expect anonymous().get("/healthz?probe=1").status() == 200
  })
}

test "a body that says no is refused, and confirms or marks nothing" {
  with_cluster((cast, ids) => {
    deletion = scenes.delete(ids.web)
    expect deletion.status() == 201
    path = "/steps/{ids.snapshot}/confirmation"
    expect cast.storage.put(path, `{"ok": false}`).status() == 400
    expect scenes.due(cast.storage) == "snapshot"

    api = "/objects/{ids.api}"
    expect cast.ann.put("{api}/protection", `{"is_protected": false}`).status() == 400
    expect cast.ann.get(api).json_at("is_protected") == "false"

    expect cast.storage.put(path, `{}`).status() == 204
    expect admin().get("/deletions/{deletion.int_at("id")}").text_at("status") == "finished"
    expect cast.storage.put(path, "").status() == 204
  })
}

test "a parameter is known by its decoded name, wherever it stands" {
  with_cluster((cast, _) => {
    for query in ["", "&", "%6Cimit=1", "kind=App&&limit=1&", "name=a?b%26c=d"] {
      expect cast.ann.get("/objects?{query}").status() == 200
    }

    for query in ["dry%5Frun", "limit=1&dry_run", "dry_run&limit=0", "&dry_run=1&dry_run=2"] {
      expect refuses_parameter(cast.ann.get("/objects?{query}"), "dry_run")
    }

    for query in ["=1", "%FF", "%00%0A", "limit[]=1"] {
      expect cast.ann.get("/objects?{query}").status() == 400
    }
  })
}

test "a refusal doesn't use up an idempotency key, and a used key doesn't hide one" {
  with_cluster((cast, ids) => {
    keyed = cast.ann.with_key("mark api")
    path = "/objects/{ids.api}/protection"
    for _ in 0..2 {
      expect refuses_parameter(keyed.put("{path}?dry_run", ""), "dry_run")
      expect keyed.put(path, "false").status() == 400
      expect keyed.put(path, "").status() == 204
    }
  })
}

// ## Every route
// These find the routes by themselves, including any that are added later.

// As README.md gives them.
fn parameters_of(route: Str) -> List<Text> {
  match route {
    "GET /objects" => ["after", "limit", "kind", "namespace", "name", "owner_id"]
    "GET /deletions" => ["after", "limit", "status"]
    "GET /accounts" | "GET /deletions/:id/objects" | "GET /deletions/:id/stall" => [
      "after", "limit",
    ]
    "GET /objects/:id/stall" | "GET /steps/:id/history" => ["after", "limit"]
    "GET /steps/due" | "GET /steps/stuck" => ["after", "limit"]
    else => []
  }
}

// Runs `send` on a cluster in which each id 1 is found, and checks that nothing was saved.
fn expect_no_change(send: fn()) {
  with_cluster((_, ids) => {
    expect scenes.delete(ids.api).status() == 201
    before = test_db.read_rows()
    send()
    expect test_db.read_rows() == before
  })
}

test "each route takes its own parameters, and refuses any other by name" {
  // The values are good for any route that takes them.
  queries = [
    "after=", "limit=1", "kind=App", "namespace=", "name=web", "owner_id=1", "status=running",
    "id=1", "root_id=1", "Limit=1", "dry_run", "force=",
  ]

  expect_no_change(
    () => for route in served() {
      for query in queries {
        (name, reply) =
          (query.cut('=').0, admin().client.call(route.method, "{route.path}?{query}", ""))
        if parameters_of(route.text).has(name) {
          expect reply.status() == 200
        } else {
          expect refuses_parameter(reply, name) and reply.text_at("field") == name
        }
      }
    }
  )
}

test "each change refuses a body that it doesn't take" {
  expect_no_change(
    () => for route in served().filter(route => route.method != "GET") {
      for body in [`{"ok":false}`, `{"ok":null}`, "false", "null", "[]", `""`, "no", " ", `{}{}`] {
        expect admin().client.call(route.method, route.path, body).status() == 400
      }
    }
  )
}

test "a change that takes no body treats an empty object as none" {
  with_cluster(
    (_, _) => for route in served() {
      if route.method == "GET" or route.sample_body() != "" { continue }

      // Nothing has this id, so each request finds what the last one did.
      path = route.path.replace("1", "{unknown_id}")
      for body in ["", `{}`, " \{ }\n"] {
        expect admin().client.call(route.method, path, body).status() == 404
      }
    }
  )
}

test "a caller who may not use a route is told that first" {
  with_cluster(
    (cast, _) => for route in served() {
      path = route.path.replace("1", "{unknown_id}")
      for caller in [anonymous(), cast.storage.client, cast.ann.client] {
        usual = caller.call(route.method, path, "").status()
        expected = if usual is 401 | 403 { usual } else { 400 }
        expect caller.call(route.method, "{path}?dry_run", "").status() == expected
        if route.method == "GET" { continue }
        expect caller.call(route.method, path, `{"ok":false}`).status() == expected
      }
    }
  )
}
