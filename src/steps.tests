import keys
import server/scenarios
import ./scenes { add_account, add_step, admin, names_at, refusal, unknown_id, with_server }

with scenarios, Keys, keys.KeyChecks = scenes.test_keys()

test "an object is registered with steps, and gains and loses others" {
  with_server(() => {
    _ = add_account("storage", :agent)
    body = `{"kind":"Volume","name":"disk","steps":[{"name":"snapshot","agent":"storage"}]}`
    added = admin().post("/objects", body)
    (disk, snapshot) = (added.int_at("id"), added.int_at("steps.0.id"))
    expect added.text_at("steps.0.agent") == "storage"
    expect add_step(disk, "detach", "storage").status() == 201
    expect refusal(add_step(disk, "detach", "storage")) == "409 name_taken"
    expect names_at(admin().get("/objects/{disk}"), "steps") == "snapshot detach"

    expect admin().delete("/objects/{scenes.add("web")}/steps/{snapshot}").status() == 404
    expect admin().delete("/objects/{disk}/steps/{snapshot}").status() == 204
    expect names_at(admin().get("/objects/{disk}"), "steps") == "detach"
  })
}

test "a step needs an object and an agent" {
  with_server(() => {
    _ = (add_account("ann", :operator), add_account("dns", :agent))
    web = scenes.add("web")
    expect refusal(add_step(web, "drain", "nobody")) == "422 unknown_agent"
    expect refusal(add_step(web, "drain", "ann")) == "422 unknown_agent"
    expect add_step(unknown_id, "drain", "dns").status() == 404
  })
}

test "an object and its preview still show the step of an agent that's been removed" {
  with_server(() => {
    (dns, web) = (add_account("dns", :agent), scenes.add("web"))
    step = add_step(web, "drain", "dns")
    scenes.remove_account(dns)
    expect admin().get("/objects/{web}").json_at("steps") == "[{step.body}]"
    expect scenes.preview(web).json_at("doomed.0.steps") == "[{step.body}]"
    expect admin().delete("/objects/{web}/steps/{step.int_at("id")}").status() == 204
  })
}

test "an object has a hundred steps at most" {
  with_server(() => {
    _ = add_account("dns", :agent)
    web = scenes.add("web")
    for n in 0..100 { expect add_step(web, "step {n}", "dns").status() == 201 }
    expect refusal(add_step(web, "one more", "dns")) == "422 too_many_steps"
  })
}
