import keys
import tasks
import server/scenarios
import ./scenes { add, add_account, add_step, admin, due, finish, inventory, refusal, with_server }

with scenarios, Keys, keys.KeyChecks = scenes.test_keys()

test "steps come due from the bottom up, and an object waits for all of its own" {
  with_server(() => {
    (dns, storage) = (add_account("dns", :agent), add_account("storage", :agent))
    web = add("web")
    disk = add("disk", [add("pod", [web])])
    record = add_step(web, "record", "dns").int_at("id")
    snapshot = add_step(disk, "snapshot", "storage").int_at("id")
    detach = add_step(disk, "detach", "storage").int_at("id")
    expect due(storage) == "" and refusal(finish(storage, detach)) == "409 not_due"

    _ = scenes.delete(web)
    expect due(storage) == "snapshot detach" and due(dns) == ""
    expect refusal(finish(dns, record)) == "409 not_due"
    expect finish(storage, detach).status() == 204 and inventory() == "web pod disk"
    expect finish(storage, snapshot).status() == 204 and inventory() == "web"
    expect due(storage) == "" and due(dns) == "record"
    expect finish(dns, record).status() == 204 and inventory() == ""
    expect finish(dns, record).status() == 204
  })
}

test "nobody confirms a step in its agent's place" {
  with_server(() => {
    (_, storage) = (add_account("dns", :agent), add_account("storage", :agent))
    web = add("web")
    record = add_step(web, "record", "dns").int_at("id")
    _ = scenes.delete(web)
    expect finish(storage, record).status() == 404 and finish(admin(), record).status() == 404
    expect due(storage) == "" and inventory() == "web"
  })
}

test "an owner that's being deleted keeps nothing alive, and waits for what they shared" {
  with_server(() => {
    dns = add_account("dns", :agent)
    (web, api) = (add("web"), add("api"))
    config = add("config", [web, api])
    record = add_step(web, "record", "dns").int_at("id")
    revoke = add_step(config, "revoke", "dns").int_at("id")

    expect scenes.delete(web).int_at("object_count") == 1 and due(dns) == "record"
    expect scenes.delete(api).int_at("object_count") == 2 and due(dns) == "revoke"
    expect refusal(finish(dns, record)) == "409 not_due"
    expect finish(dns, revoke).status() == 204 and inventory() == "web"
    expect finish(dns, record).status() == 204 and inventory() == ""
  })
}

test "when the last steps are confirmed at once, their owner still goes" {
  with_server(() => {
    (dns, web) = (add_account("dns", :agent), add("web"))
    step_ids = List.filled_by(4, n => add_step(add("pod {n}", [web]), "drain", "dns").int_at("id"))
    _ = scenes.delete(web)
    statuses = simulate(only: [], () => tasks.map(step_ids, id => finish(dns, id).status()))
    expect statuses == [204, 204, 204, 204] and inventory() == ""
  })
}
