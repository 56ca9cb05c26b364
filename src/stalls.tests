import keys
import server/scenarios
import ./scenes { add, add_account, add_step, admin, names_at, unknown_id, with_server }

with scenarios, Keys, keys.KeyChecks = scenes.test_keys()

fn stall(path: Str) -> Text { names_at(admin().get("{path}/stall"), "items") }

test "a stall names the unfinished steps below, with the due ones first" {
  with_server(() => {
    (dns, storage) = (add_account("dns", :agent), add_account("storage", :agent))
    (web, api) = (add("web"), add("api"))
    (pod, config) = (add("pod", [web]), add("config", [web, api]))
    disk = add("disk", [pod])
    record = add_step(web, "record", "dns").int_at("id")
    detach = add_step(disk, "detach", "storage").int_at("id")
    _ = add_step(config, "spared", "dns")
    expect stall("/objects/{web}") == ""

    deletion = "/deletions/{scenes.delete(web).int_at("id")}"
    expect stall(deletion) == "detach record" and stall("/objects/{pod}") == "detach"
    first = admin().get("{deletion}/stall?limit=1")
    expect first.text_at("items.0.agent") == "storage" and first.json_at("items.0.is_due") == "true"
    expect first.text_at("items.0.object_name") == "disk"
    rest = admin().get("{deletion}/stall?after={first.text_at("next")}")
    expect names_at(rest, "items") == "record" and rest.json_at("items.0.is_due") == "false"

    _ = scenes.finish(storage, detach)
    expect stall(deletion) == "record" and admin().get("/objects/{pod}/stall").status() == 404
    _ = scenes.finish(dns, record)
    expect stall(deletion) == "" and admin().get("/deletions/{unknown_id}/stall").status() == 404
  })
}

test "a stall names a later deletion's step, if it's waiting for that" {
  with_server(() => {
    _ = add_account("dns", :agent)
    (web, api) = (add("web"), add("api"))
    _ = (add_step(web, "record", "dns"), add_step(add("config", [web, api]), "revoke", "dns"))
    (first, second) = (scenes.delete(web).int_at("id"), scenes.delete(api).int_at("id"))

    expect stall("/deletions/{first}") == "revoke record"
    expect admin().get("/deletions/{first}/stall").int_at("items.0.deletion_id") == second
    expect stall("/deletions/{second}") == "revoke"
  })
}

test "a stall has the stuck steps first, due or not, and the stuck list has every deletion's" {
  with_server(() => {
    dns = add_account("dns", :agent)
    (web, api, old) = (add("web"), add("api"), add("old"))
    config = add("config", [web, api])
    revoke = add_step(config, "revoke", "dns").int_at("id")
    record = add_step(web, "record", "dns").int_at("id")
    wipe = add_step(old, "wipe", "dns").int_at("id")
    _ = add_step(config, "offered", "dns")
    resting = add_step(config, "resting", "dns").int_at("id")
    paused = add_step(web, "paused", "dns").int_at("id")
    _ = add_step(web, "waiting", "dns")

    (deletion, _) = (scenes.delete(web).int_at("id"), scenes.delete(old))
    _ = (scenes.report(dns, wipe, "broken"), scenes.report(dns, record, "broken"))
    _ = (scenes.report(dns, paused, "busy", 60), scenes.delete(api))
    _ = (scenes.report(dns, resting, "busy", 60), scenes.report(dns, revoke, "broken"))
    for path in ["/deletions/{deletion}", "/objects/{web}"] {
      expect stall(path) == "revoke record resting offered waiting paused"
    }

    expect scenes.stuck() == "revoke record wipe" and scenes.due(dns) == "offered"
    for path in ["/deletions/{deletion}/stall", "/steps/stuck"] {
      expect "[{scenes.each_page(path).join(",")}]" == admin().get(path).json_at("items")
    }
  })
}
