// What the routes' tests share. They run the real server beside an empty database, on a simulated
// network and clock.
import json
import keys { FakeKeys }
import sql
import server/db { Schema }
import server/scenarios { Reply, TestClient, as_user }
import server/test_db
import ./access { Role }
import ./database
import ./main

const admin_token: Str = "the admin's token for tests"

// The test database accepts any client, so its password is empty.
pub fn test_keys() -> FakeKeys {
  FakeKeys.with_keys([("DATABASE_URL", "".bytes), ("ADMIN_TOKEN", admin_token.bytes)])
}

pub fn with_server(scene: fn()) { test_db.run(main.main, database.Migrations.steps, scene) }

// Builds whose databases this one has to take over, and how many of the migrations each had. The
// first recorded only a deletion's count, and not its objects' ids. The second had no failures,
// handovers or histories.
pub table OlderBuild  | migration_count: Int {
  before_recorded_ids | 14
  before_step_events  | 26
}

// Starts on a database that an older build left with these rows.
pub fn with_upgraded_server(build: OlderBuild, rows: Sql, scene: fn()) {
  test_db.run(main.main, database.Migrations.steps[..build.migration_count], inserts: [rows], scene)
}

// ## Accounts

// An account, and a client that has one of its tokens.
pub data Account { id: Int, client: TestClient }

pub fn Account.get(self, path: Str) -> Reply { @client.get(path) }
pub fn Account.post(self, path: Str, body: Str) -> Reply { @client.post(path, body) }
pub fn Account.put(self, path: Str, body: Str) -> Reply { @client.put(path, body) }
pub fn Account.delete(self, path: Str) -> Reply { @client.delete(path) }

pub fn Account.with_key(self, idempotency_key: Str) -> Account {
  Account { id: @id, client: @client.with_header("idempotency-key", idempotency_key) }
}

// Asks for a new token for the account with this id.
pub fn Account.replace_token(self, id: Int) -> Reply { @post("/accounts/{id}/token", "") }

pub fn Account.remove(self, id: Int) -> Reply { @delete("/accounts/{id}") }

// The same account, with the token that a reply gave.
pub fn Account.with_token_from(self, reply: Reply) -> Account {
  signed_in(@id, @client.name, reply.text_at("token"))
}

fn signed_in(id: Int, name: Str, token: Str) -> Account {
  Account { id, client: as_user(name).with_header("authorization", "Bearer {token}") }
}

// The first admin, who sends each request below that isn't given a caller.
pub fn admin() -> Account { signed_in(1, "admin", admin_token) }

// Signs in an account that's already there, with a new token.
pub fn sign_in(id: Int, name: Str) -> Account {
  signed_in(id, name, admin().replace_token(id).text_at("token"))
}

pub fn add_account(name: Str, role: Role) -> Account {
  body = json.object().put("name", name).put("role", role).finish()
  sign_in(admin().post("/accounts", body).int_at("id"), name)
}

pub fn remove_account(account: Account) { expect admin().remove(account.id).status() == 204 }

// ## Requests and replies

// No account, object, step or deletion has this id, unless a test adds that many.
pub const unknown_id = 999

// The names of the objects or steps in one of a reply's lists, as in "web db".
pub fn names_at(reply: Reply, path: Str) -> Text {
  List.filled_by(reply.int_at("{path}.size"), at => reply.text_at("{path}.{at}.name")).join(" ")
}

pub fn register(name: Str, owner_ids: [Int]) -> Reply {
  body = json.object().put("kind", "App").put("name", name).put("owner_ids", owner_ids).finish()
  admin().post("/objects", body)
}

// Registers an object, and returns its id.
pub fn add(name: Str, owner_ids: [Int] = []) -> Int { register(name, owner_ids).int_at("id") }

pub fn link(id: Int, owner_id: Int) -> Reply { admin().put("/objects/{id}/owners/{owner_id}", "") }

pub fn unlink(id: Int, owner_id: Int) -> Reply { admin().delete("/objects/{id}/owners/{owner_id}") }

pub fn add_step(object_id: Int, name: Str, agent: Str) -> Reply {
  body = json.object().put("name", name).put("agent", agent).finish()
  admin().post("/objects/{object_id}/steps", body)
}

pub fn protect(id: Int) -> Reply { admin().put("/objects/{id}/protection", "") }

pub fn preview(id: Int) -> Reply { admin().get("/objects/{id}/preview") }

pub fn confirm(shown: Reply) -> Reply { admin().post("/deletions", shown.json_at("confirmation")) }

// A body for `POST /deletions` that needn't be any preview's.
pub fn confirmation(root_id: Int, object_ids: [Int], step_ids: [Int]) -> Text {
  json.object()
    .put("root_id", root_id)
    .put("object_ids", object_ids)
    .put("step_ids", step_ids)
    .finish()
}

pub fn delete(id: Int) -> Reply { confirm(preview(id)) }

// The names of the objects that haven't been removed, oldest first.
pub fn inventory() -> Text { names_at(admin().get("/objects"), "items") }

// The same objects with their states, as in ["web doomed", "api live"].
pub fn states() -> List<Text> {
  listed = json.parse(admin().get("/objects").body)
  listed.at("items").items().map(object => "{object.at("name").text()} {object.at("state").text()}")
}

pub fn deletion_count() -> Int { admin().get("/deletions").int_at("items.size") }

pub fn finish(agent: Account, step_id: Int) -> Reply {
  agent.put("/steps/{step_id}/confirmation", "")
}

pub fn report(agent: Account, step_id: Int, reason: Str, retry_in: Int? = none) -> Reply {
  var body = json.object().put("reason", reason)
  if retry_in is some(seconds) { body = body.put("retry_in", seconds) }
  agent.post("/steps/{step_id}/failures", body.finish())
}

pub fn retry(operator: Account, step_id: Int) -> Reply {
  operator.post("/steps/{step_id}/retry", "")
}

pub fn hand_over(operator: Account, step_id: Int, agent: Str, reason: Str = "retired") -> Reply {
  body = json.object().put("agent", agent).put("reason", reason).finish()
  operator.post("/steps/{step_id}/handover", body)
}

pub fn retry_deletion(operator: Account, deletion_id: Int) -> Reply {
  operator.post("/deletions/{deletion_id}/retry", "")
}

pub fn hand_over_deletion(
  operator: Account,
  deletion_id: Int,
  from: Str,
  agent: Str,
  reason: Str = "retired",
) -> Reply {
  body = json.object().put("from", from).put("agent", agent).put("reason", reason).finish()
  operator.post("/deletions/{deletion_id}/handover", body)
}

// The names of the steps that an agent is offered.
pub fn due(agent: Account) -> Text { names_at(agent.get("/steps/due"), "items") }

pub fn stuck() -> Text { names_at(admin().get("/steps/stuck"), "items") }

// A step's history without its times, as in ["failure by storage: busy", "retry by ann"].
pub fn history(step_id: Int) -> List<Text> {
  shown = json.parse(admin().get("/steps/{step_id}/history").body)
  shown.at("items").items().map(entry => {
    var line = "{entry.at("type").text()} by {entry.at("by").text()}"
    if entry.at("from").opt_text() is some(name) { line += " from {name}" }
    if entry.at("agent").opt_text() is some(name) { line += " to {name}" }
    if entry.at("reason").opt_text() is some(reason) { line += ": {reason}" }
    line
  })
}

// The items of a list, as JSON, read one page of one at a time.
pub fn each_page(path: Str) -> List<Text> {
  var page = admin().get("{path}?limit=1"), items = List<Text>()
  loop {
    items.push(page.json_at("items.0"))
    next = json.parse(page.body).at("next").opt_text() else return items
    page = admin().get("{path}?limit=1&after={next}")
  }
}

// A refusal's status and code, as in "409 not_due".
pub fn refusal(reply: Reply) -> Text { "{reply.status()} {reply.text_at("code")}" }

// ## Starting points

// An operator and three agents. A test that needs another account adds it.
pub data Cast { ann: Account, storage: Account, dns: Account, spare: Account }

pub fn with_cast(scene: fn(Cast)) {
  with_server(() => scene(Cast {
    ann: add_account("ann", :operator),
    storage: add_account("storage", :agent),
    dns: add_account("dns", :agent),
    spare: add_account("spare", :agent),
  }))
}

pub data DeletedWebIds { deletion: Int, web: Int, record: Int, snapshot: Int }

// Starts with a deletion of `web` and its `disk`. `web` has the step `record` for `dns`, and `disk`
// has `snapshot` for `storage`.
pub fn with_web_deleted(scene: fn(Cast, DeletedWebIds)) {
  with_cast(cast => {
    web = add("web")
    record = add_step(web, "record", "dns").int_at("id")
    snapshot = add_step(add("disk", [web]), "snapshot", "storage").int_at("id")
    started = delete(web)
    expect started.status() == 201
    scene(cast, DeletedWebIds { deletion: started.int_at("id"), web, record, snapshot })
  })
}

pub data ClusterIds { web: Int, api: Int, disk: Int, tls: Int, snapshot: Int, revoke: Int }

// Starts with four live objects. `web` owns `disk`, which has the step `snapshot`, and shares
// `tls`, which has `revoke`, with `api`. Both steps are for `storage`.
pub fn with_cluster(scene: fn(Cast, ClusterIds)) {
  with_cast(cast => {
    (web, api) = (add("web"), add("api"))
    (disk, tls) = (add("disk", [web]), add("tls", [web, api]))
    snapshot = add_step(disk, "snapshot", "storage").int_at("id")
    revoke = add_step(tls, "revoke", "storage").int_at("id")
    scene(cast, ClusterIds { web, api, disk, tls, snapshot, revoke })
  })
}

// ## Every route

// `text` is as in "GET /objects/:id", and `path` has a 1 for each id.
pub data Served { text: Text, method: Text, path: Text }

// Each of the server's routes but the health check.
pub fn served() -> List<Served> {
  found = scenarios.served_routes().filter(((_, pattern)) => pattern != "/healthz")
  expect not found.is_empty()
  found.map(((method, pattern)) => Served {
    text: "{method} {pattern}",
    method,
    path: scenarios.fill_in_path(pattern, ["1"])[0],
  })
}

// A body that's well formed for the route. It's empty if the route takes none.
pub fn Served.sample_body(self) -> Text {
  match @text {
    "POST /accounts" => `{"name":"eve","role":"agent"}`
    "POST /objects" => `{"kind":"App","name":"pod"}`
    "POST /objects/:id/steps" => `{"name":"drain","agent":"storage"}`
    "POST /deletions" => `{"root_id":1,"object_ids":[1],"step_ids":[]}`
    "POST /deletions/:id/handover" => `{"from":"storage","agent":"spare","reason":"retired"}`
    "POST /steps/:id/handover" => `{"agent":"spare","reason":"retired"}`
    "POST /steps/:id/failures" => `{"reason":"broken"}`
    else => ""
  }
}
