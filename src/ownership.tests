import keys
import tasks
import server/scenarios
import ./scenes { add, admin, names_at, refusal, unknown_id, with_server }

with scenarios, Keys, keys.KeyChecks = scenes.test_keys()

test "an object gains and loses owners" {
  with_server(() => {
    (web, api) = (add("web"), add("api"))
    config = add("config", [web])
    expect scenes.link(config, api).status() == 204 and scenes.link(config, api).status() == 204
    expect admin().get("/objects/{config}").json_at("owner_ids") == "[{web},{api}]"
    expect names_at(admin().get("/objects?owner_id={api}"), "items") == "config"

    expect scenes.unlink(config, web).status() == 204
    expect scenes.unlink(config, web).status() == 404
    expect admin().get("/objects/{config}").json_at("owner_ids") == "[{api}]"
  })
}

test "an owner has to be registered first" {
  with_server(() => {
    first_id = 1
    owns_itself = scenes.register("web", [first_id])
    expect refusal(owns_itself) == "422 unknown_owner"
    expect admin().get("/objects").int_at("items.size") == 0

    web = add("web")
    expect refusal(scenes.link(web, unknown_id)) == "422 unknown_owner"
    expect scenes.link(unknown_id, web).status() == 404
  })
}

test "nothing owns itself, however indirectly" {
  with_server(() => {
    web = add("web")
    pod = add("pod", [add("replicas", [web])])
    expect refusal(scenes.link(web, web)) == "409 cycle"
    expect refusal(scenes.link(web, pod)) == "409 cycle"
    expect scenes.link(pod, web).status() == 204
  })
}

test "two links that would close a cycle together aren't both added" {
  with_server(() => {
    ids = [add("web"), add("api")]
    statuses = tasks.map_index(2, at => scenes.link(ids[at], ids[1 - at]).status())
    expect statuses.sorted() == [204, 409]
  })
}
