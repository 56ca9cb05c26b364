import keys
import server/scenarios { anonymous }
import ./scenes { admin, with_server }

with scenarios, Keys, keys.KeyChecks = scenes.test_keys()

test "a name is taken once for each kind and namespace" {
  with_server(() => {
    web = `{"kind":"App","namespace":"shop","name":"web"}`
    expect anonymous().post("/objects", web).status() == 401
    expect admin().post("/objects", web).status() == 201
    expect admin().post("/objects", web).text_at("code") == "name_taken"
    expect admin().post("/objects", web.replace("App", "Service")).status() == 201
    expect admin().post("/objects", web.replace("shop", "blog")).status() == 201
    expect admin().post("/objects", web.replace("web", "")).status() == 400
  })
}
