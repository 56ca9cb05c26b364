import keys
import server/scenarios
import ./scenes { add_account, admin, with_server }

with scenarios, Keys, keys.KeyChecks = scenes.test_keys()

test "only an admin hands out tokens, and a new token ends the last one" {
  with_server(() => {
    ann = add_account("ann", :operator)
    expect ann.get("/accounts").json_at("items.1") == `{"id":2,"name":"ann","role":"operator"}`
    expect ann.post("/accounts", `{"name":"bo","role":"admin"}`).status() == 403
    expect ann.post("/accounts/2/token", "").status() == 403
    expect admin().post("/accounts", `{"name":"ann","role":"agent"}`).status() == 409
    expect admin().post("/accounts/9/token", "").status() == 404
    expect admin().post("/accounts/2/token", "").status() == 201
    expect ann.get("/accounts").status() == 401
  })
}

test "an operator registers objects, and an agent doesn't" {
  with_server(() => {
    web = `{"kind":"App","name":"web"}`
    expect add_account("dns", :agent).post("/objects", web).status() == 403
    expect add_account("ann", :operator).post("/objects", web).status() == 201
  })
}
