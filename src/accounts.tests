import keys
import tasks
import server/scenarios
import server/test_db
import server/two_worlds
import ./scenes { add_account, admin, with_server }

with scenarios, Keys, keys.KeyChecks = scenes.test_keys()

test "only an admin hands out tokens, and a new token ends the last one" {
  with_server(() => {
    ann = add_account("ann", :operator)
    expect ann.get("/accounts").json_at("items.1") == `{"id":2,"name":"ann","role":"operator"}`
    expect ann.post("/accounts", `{"name":"bo","role":"admin"}`).status() == 403
    expect ann.post("/accounts/2/token", "").status() == 403
    expect admin().post("/accounts", `{"name":"ann","role":"agent"}`).status() == 409
    expect admin().post("/accounts/9/token", "").status() == 404
    expect admin().post("/accounts/2/token", "").status() == 201
    expect ann.get("/accounts").status() == 401
  })
}

test "an operator registers objects, and an agent doesn't" {
  with_server(() => {
    web = `{"kind":"App","name":"web"}`
    expect add_account("dns", :agent).post("/objects", web).status() == 403
    expect add_account("ann", :operator).post("/objects", web).status() == 201
  })
}

test "a token is in one reply, and isn't stored" {
  with_server(() => {
    id = admin().post("/accounts", `{"name":"dns","role":"agent"}`).int_at("id")
    keyed = admin().with_header("idempotency-key", "a token for dns")
    token = keyed.post("/accounts/{id}/token", "").text_at("token")
    expect not admin().get("/accounts").contains(token)
    expect not test_db.read_rows().any(row => row.value.contains(token))
    expect keyed.post("/accounts/{id}/token", "").text_at("token") != token
  })
}

test "no reply to anyone else depends on an account's token" {
  set_time_limit(5m)
  two_worlds.run(with_server, worlds => {
    storage = add_account("storage", :agent)
    (ann, dns) = (add_account("ann", :operator), add_account("dns", :agent))
    confirmation = scenes.preview(scenes.add("web")).json_at("confirmation")
    _ = worlds.secretly(storage, [ann, dns], () => admin().post("/accounts/2/token", ""))
    for outsider in [ann, dns] {
      _ = outsider.post("/deletions", confirmation)
      _ = scenes.hand_over_deletion(outsider, 1, "storage", "dns")
    }
  })
}

test "someone whose token is being replaced can't race that to keep their access" {
  with_server(() => {
    thief = add_account("ann", :admin)
    (replaced, stolen) = simulate(only: [], () => {
      tasks.all(
        () => admin().post("/accounts/2/token", ""),
        () => thief.post("/accounts/2/token", ""),
      )
    })

    expect scenes.with_token("ann", replaced.text_at("token")).get("/accounts").status() == 200
    expect stolen.status() is 201 | 401
    if stolen.status() == 201 {
      expect scenes.with_token("thief", stolen.text_at("token")).get("/accounts").status() == 401
    }
  })
}
