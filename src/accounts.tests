import keys
import tasks
import server/scenarios { anonymous, kill, start }
import server/test_db
import server/two_worlds
import ./scenes {
  Account, add_account, add_step, admin, due, names_at, refusal, remove_account, unknown_id,
  with_server,
}

with scenarios, Keys, keys.KeyChecks = scenes.test_keys()

test "only an admin hands out tokens, and a new token ends the last one" {
  with_server(() => {
    ann = add_account("ann", :operator)
    expect ann.get("/accounts").json_at("items.1") == `{"id":2,"name":"ann","role":"operator"}`
    expect ann.post("/accounts", `{"name":"bo","role":"admin"}`).status() == 403
    expect ann.replace_token(ann.id).status() == 403
    expect refusal(admin().post("/accounts", `{"name":"ann","role":"agent"}`)) == "409 name_taken"
    expect admin().replace_token(unknown_id).status() == 404
    expect admin().replace_token(ann.id).status() == 201
    expect ann.get("/accounts").status() == 401
  })
}

test "an operator registers objects, and an agent doesn't" {
  with_server(() => {
    web = `{"kind":"App","name":"web"}`
    expect add_account("dns", :agent).post("/objects", web).status() == 403
    expect add_account("ann", :operator).post("/objects", web).status() == 201
  })
}

test "a token is in one reply, and isn't stored" {
  with_server(() => {
    id = admin().post("/accounts", `{"name":"dns","role":"agent"}`).int_at("id")
    keyed = admin().with_key("a token for dns")
    token = keyed.replace_token(id).text_at("token")
    expect not admin().get("/accounts").contains(token)
    expect not test_db.read_rows().any(row => row.value.contains(token))
    expect keyed.replace_token(id).text_at("token") != token
  })
}

test "no reply to anyone else depends on an account's token" {
  set_time_limit(5m)
  two_worlds.run(with_server, worlds => {
    storage = add_account("storage", :agent)
    (ann, dns) = (add_account("ann", :operator), add_account("dns", :agent))
    confirmation = scenes.preview(scenes.add("web")).json_at("confirmation")
    _ = worlds.secretly(
      storage.client,
      [ann.client, dns.client],
      () => admin().replace_token(storage.id),
    )
    for outsider in [ann, dns] {
      _ = outsider.post("/deletions", confirmation)
      _ = scenes.hand_over_deletion(outsider, 1, "storage", "dns")
    }
  })
}

test "someone whose token is being replaced can't race that to keep their access" {
  with_server(() => {
    thief = add_account("ann", :admin)
    (replaced, stolen) = simulate(only: [], () => {
      tasks.all(() => admin().replace_token(thief.id), () => thief.replace_token(thief.id))
    })

    expect thief.with_token_from(replaced).get("/accounts").status() == 200
    expect stolen.status() is 201 | 401
    if stolen.status() == 201 {
      expect thief.with_token_from(stolen).get("/accounts").status() == 401
    }
  })
}

test "only the first admin gets a token for the first admin" {
  scenes.with_cluster(cluster => {
    stored = admin().with_token_from(admin().replace_token(admin().id))
    expect cluster.root.replace_token(admin().id).status() == 403
    for spelling in ["01", "+1", "%31"] {
      expect cluster.root.post("/accounts/{spelling}/token", "").status() == 403
    }

    expect cluster.root.post("/accounts/{admin().id}/token?dry_run", `{"ok":false}`).status() == 403
    expect stored.get("/accounts").status() == 200

    for id in [cluster.ann.id, cluster.root.id] {
      expect cluster.root.replace_token(id).status() == 201
    }

    for first in [stored, admin()] { expect first.replace_token(admin().id).status() == 201 }
  })
}

// ## Removing an account

data Crew { root: Account, ann: Account, bob: Account, storage: Account, spare: Account }

fn with_crew(scene: fn(Crew)) {
  with_server(() => scene(Crew {
    root: add_account("root", :admin),
    ann: add_account("ann", :operator),
    bob: add_account("bob", :operator),
    storage: add_account("storage", :agent),
    spare: add_account("spare", :agent),
  }))
}

fn account_names() -> Text { names_at(admin().get("/accounts"), "items") }

test "a removed account can't sign in, isn't listed, and can't be found again" {
  with_crew(crew => {
    expect admin().remove(crew.ann.id).status() == 204
    for _ in 0..2 {
      expect crew.ann.get("/objects").status() == 401
      expect crew.ann.post("/objects", `{"kind":"App","name":"web"}`).status() == 401
      kill()
      start([])
    }

    expect account_names() == "admin root bob storage spare"
    first = admin().get("/accounts?limit=2")
    second = admin().get("/accounts?limit=2&after={first.text_at("next")}")
    third = admin().get("/accounts?limit=2&after={second.text_at("next")}")
    expect [first, second, third].map(page => names_at(page, "items"))
      == ["admin root", "bob storage", "spare"]
    expect not third.body.contains(`"next"`)

    expect admin().remove(crew.ann.id).status() == 404
    expect admin().replace_token(crew.ann.id).status() == 404
  })
}

test "only an admin removes an account, and never the first admin" {
  with_crew(crew => {
    for caller in [crew.bob, crew.storage] {
      for id in [crew.ann.id, caller.id] { expect caller.remove(id).status() == 403 }
    }

    expect anonymous().delete("/accounts/{crew.ann.id}").status() == 401
    for caller in [admin(), crew.root] {
      expect caller.remove(unknown_id).status() == 404
      expect refusal(caller.remove(admin().id)) == "409 first_admin"
    }

    expect account_names() == "admin root ann bob storage spare"
    for caller in [crew.root, crew.ann, crew.bob] { expect caller.get("/objects").status() == 200 }
    for agent in [crew.storage, crew.spare] { expect agent.get("/steps/due").status() == 200 }
  })
}

test "a removed agent can't be given a step" {
  with_crew(crew => {
    remove_account(crew.spare)
    body = `{"kind":"App","name":"web","steps":[{"name":"drain","agent":"spare"}]}`
    expect refusal(crew.bob.post("/objects", body)) == "422 unknown_agent"
    expect scenes.inventory() == ""

    disk = scenes.add("disk")
    expect refusal(add_step(disk, "drain", "spare")) == "422 unknown_agent"
    expect admin().get("/objects/{disk}").int_at("steps.size") == 0

    step = add_step(disk, "snapshot", "storage").int_at("id")
    id = crew.bob.post("/deletions", scenes.preview(disk).json_at("confirmation")).int_at("id")
    expect refusal(scenes.hand_over(crew.bob, step, "spare")) == "422 unknown_agent"
    expect refusal(scenes.hand_over_deletion(crew.bob, id, "storage", "spare"))
      == "422 unknown_agent"
    expect due(crew.storage) == "snapshot"
  })
}

test "a removed account's name is free, but its id and its token aren't" {
  with_crew(crew => {
    remove_account(crew.ann)
    new_ann = add_account("ann", :agent)
    expect admin().get("/accounts").json_at("items.5") == `{"id":7,"name":"ann","role":"agent"}`
    expect refusal(admin().post("/accounts", `{"name":"ann","role":"agent"}`)) == "409 name_taken"

    web = scenes.add("web")
    step = add_step(web, "drain", "ann").int_at("id")
    expect scenes.delete(web).status() == 201 and due(new_ann) == "drain"
    expect scenes.finish(new_ann, step).status() == 204 and scenes.inventory() == ""
    expect crew.ann.get("/objects").status() == 401

    // The refusal above used up the id 8. Removing the newest account doesn't free its id either.
    var last_bob = copy crew.bob
    for id in [9, 10] {
      remove_account(last_bob)
      new_bob = add_account("bob", :operator)
      expect new_bob.get("/accounts").int_at("items.5.id") == id
      expect last_bob.get("/objects").status() == 401
      last_bob = new_bob
    }

    expect refusal(admin().post("/accounts", `{"name":"bob","role":"admin"}`)) == "409 name_taken"
    expect account_names() == "admin root storage spare ann bob"
  })
}

test "what a removed operator registered stays, and what they confirmed goes on" {
  with_crew(crew => {
    api = crew.ann.post("/objects", `{"kind":"App","name":"api"}`)
    body = `{"kind":"App","name":"web","steps":[{"name":"drain","agent":"storage"}]}`
    web = crew.ann.post("/objects", body)
    _ = crew.ann.post("/deletions", scenes.preview(web.int_at("id")).json_at("confirmation"))
    remove_account(crew.ann)

    expect admin().get("/objects/{api.int_at("id")}").body == api.body
    running = admin().get("/deletions/1")
    expect running.text_at("status") == "running" and running.int_at("confirmed_by") == crew.ann.id

    expect scenes.finish(crew.storage, web.int_at("steps.0.id")).status() == 204
    finished = admin().get("/deletions/1")
    expect finished.text_at("status") == "finished"
      and finished.int_at("confirmed_by") == crew.ann.id
  })
}

test "a removal can be repeated with its key, and an admin can remove their own account" {
  with_crew(crew => {
    keyed = crew.root.with_key("bob has left")
    for _ in 0..2 { expect keyed.remove(crew.bob.id).status() == 204 }
    expect crew.root.remove(crew.bob.id).status() == 404

    expect crew.root.remove(crew.root.id).status() == 204
    expect crew.root.get("/accounts").status() == 401
    expect keyed.remove(crew.bob.id).status() == 401
    expect admin().post("/accounts", `{"name":"eve","role":"agent"}`).status() == 201
  })
}

test "of two admins who remove each other at once, one stays" {
  with_server(() => {
    (ann, bob) = (add_account("ann", :admin), add_account("bob", :admin))
    statuses = simulate(only: [], () => {
      tasks.all(() => ann.remove(bob.id).status(), () => bob.remove(ann.id).status())
    })

    expect (statuses, account_names()) is ((204, 401), "admin ann") | ((401, 204), "admin bob")
  })
}

test "someone who's being removed can't race that to get a token that works" {
  with_server(() => {
    ann = add_account("ann", :admin)
    (removed, renewed) = simulate(only: [], () => {
      tasks.all(() => admin().remove(ann.id), () => ann.replace_token(ann.id))
    })

    expect removed.status() == 204 and renewed.status() is 201 | 401
    if renewed.status() == 201 {
      expect ann.with_token_from(renewed).get("/accounts").status() == 401
    }
  })
}

test "a step isn't lost if it's handed to an agent as that's being removed" {
  scenes.with_web_deleted(team => {
    statuses = simulate(only: [], () => {
      tasks.all(
        () => admin().remove(team.spare.id).status(),
        () => scenes.hand_over(team.ops, scenes.snapshot, "spare").status(),
      )
    })

    expect (statuses, due(team.storage), scenes.stuck()) is ((204, 422), "snapshot", "")
      | ((204, 204), "", "snapshot")
  })
}
