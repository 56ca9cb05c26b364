import json
import keys
import tasks
import server/scenarios { anonymous, kill, start }
import server/test_db
import server/two_worlds
import ./scenes {
  add_account, add_step, admin, due, names_at, refusal, remove_account, unknown_id, with_cast,
  with_server,
}

with scenarios, Keys, keys.KeyChecks = scenes.test_keys()

test "only an admin hands out tokens, and a new token ends the last one" {
  with_server(() => {
    ann = add_account("ann", :operator)
    expect ann.get("/accounts").json_at("items.1") == `{"id":2,"name":"ann","role":"operator"}`
    expect ann.post("/accounts", `{"name":"bo","role":"admin"}`).status() == 403
    expect ann.replace_token(ann.id).status() == 403
    expect refusal(admin().post("/accounts", `{"name":"ann","role":"agent"}`)) == "409 name_taken"
    expect admin().replace_token(unknown_id).status() == 404
    expect admin().replace_token(ann.id).status() == 201
    expect ann.get("/accounts").status() == 401
  })
}

test "an operator registers objects, and an agent doesn't" {
  with_server(() => {
    web = `{"kind":"App","name":"web"}`
    expect add_account("dns", :agent).post("/objects", web).status() == 403
    expect add_account("ann", :operator).post("/objects", web).status() == 201
  })
}

test "a token is in one reply, and isn't stored" {
  with_server(() => {
    id = admin().post("/accounts", `{"name":"dns","role":"agent"}`).int_at("id")
    keyed = admin().with_key("a token for dns")
    token = keyed.replace_token(id).text_at("token")
    expect not admin().get("/accounts").contains(token)
    expect not test_db.read_rows().any(row => row.value.contains(token))
    expect keyed.replace_token(id).text_at("token") != token
  })
}

test "no reply to anyone else depends on an account's token" {
  set_time_limit(5m)
  two_worlds.run(with_server, worlds => {
    storage = add_account("storage", :agent)
    (ann, dns) = (add_account("ann", :operator), add_account("dns", :agent))
    confirmation = scenes.preview(scenes.add("web")).json_at("confirmation")
    _ = worlds.secretly(
      storage.client,
      [ann.client, dns.client],
      () => admin().replace_token(storage.id),
    )
    deletion = ann.post("/deletions", confirmation).int_at("id")
    _ = dns.post("/deletions", confirmation)
    for outsider in [ann, dns] {
      _ = scenes.hand_over_deletion(outsider, deletion, "storage", "dns")
    }
  })
}

test "someone whose token is being replaced can't race that to keep their access" {
  with_server(() => {
    thief = add_account("ann", :admin)
    (replaced, stolen) = simulate(only: [], () => {
      tasks.all(() => admin().replace_token(thief.id), () => thief.replace_token(thief.id))
    })

    expect thief.with_token_from(replaced).get("/accounts").status() == 200
    expect stolen.status() is 201 | 401
    if stolen.status() == 201 {
      expect thief.with_token_from(stolen).get("/accounts").status() == 401
    }
  })
}

test "only the first admin gets a token for the first admin" {
  with_cast(cast => {
    root = add_account("root", :admin)
    stored = admin().with_token_from(admin().replace_token(admin().id))
    expect root.replace_token(admin().id).status() == 403
    for spelling in ["01", "+1", "%31"] {
      expect root.post("/accounts/{spelling}/token", "").status() == 403
    }

    expect root.post("/accounts/{admin().id}/token?dry_run", `{"ok":false}`).status() == 403
    expect stored.get("/accounts").status() == 200

    for id in [cast.ann.id, root.id] { expect root.replace_token(id).status() == 201 }

    for first in [stored, admin()] { expect first.replace_token(admin().id).status() == 201 }
  })
}

// ## Removing an account

fn account_names() -> Text { names_at(admin().get("/accounts"), "items") }

test "a removed account can't sign in, isn't listed, and can't be found again" {
  with_cast(cast => {
    _ = add_account("bob", :operator)
    expect admin().remove(cast.ann.id).status() == 204
    for _ in 0..2 {
      expect cast.ann.get("/objects").status() == 401
      expect cast.ann.post("/objects", `{"kind":"App","name":"web"}`).status() == 401
      kill()
      start([])
    }

    expect account_names() == "admin storage dns spare bob"
    first = admin().get("/accounts?limit=2")
    second = admin().get("/accounts?limit=2&after={first.text_at("next")}")
    third = admin().get("/accounts?limit=2&after={second.text_at("next")}")
    expect [first, second, third].map(page => names_at(page, "items"))
      == ["admin storage", "dns spare", "bob"]
    expect not third.body.contains(`"next"`)

    expect admin().remove(cast.ann.id).status() == 404
    expect admin().replace_token(cast.ann.id).status() == 404
  })
}

test "only an admin removes an account, and never the first admin" {
  with_cast(cast => {
    (root, bob) = (add_account("root", :admin), add_account("bob", :operator))
    for caller in [bob, cast.storage] {
      for id in [cast.ann.id, caller.id] { expect caller.remove(id).status() == 403 }
    }

    expect anonymous().delete("/accounts/{cast.ann.id}").status() == 401
    for caller in [admin(), root] {
      expect caller.remove(unknown_id).status() == 404
      expect refusal(caller.remove(admin().id)) == "409 first_admin"
    }

    expect account_names() == "admin ann storage dns spare root bob"
    for caller in [root, cast.ann, bob] { expect caller.get("/objects").status() == 200 }
    for agent in [cast.storage, cast.spare] { expect agent.get("/steps/due").status() == 200 }
  })
}

test "a removed agent can't be given a step" {
  with_cast(cast => {
    remove_account(cast.spare)
    body = `{"kind":"App","name":"web","steps":[{"name":"drain","agent":"spare"}]}`
    expect refusal(cast.ann.post("/objects", body)) == "422 unknown_agent"
    expect scenes.inventory() == ""

    disk = scenes.add("disk")
    expect refusal(add_step(disk, "drain", "spare")) == "422 unknown_agent"
    expect admin().get("/objects/{disk}").int_at("steps.size") == 0

    step = add_step(disk, "snapshot", "storage").int_at("id")
    id = cast.ann.post("/deletions", scenes.preview(disk).json_at("confirmation")).int_at("id")
    expect refusal(scenes.hand_over(cast.ann, step, "spare")) == "422 unknown_agent"
    expect refusal(scenes.hand_over_deletion(cast.ann, id, "storage", "spare"))
      == "422 unknown_agent"
    expect due(cast.storage) == "snapshot"
  })
}

test "a removed account's name is free, but its id and its token aren't" {
  with_cast(cast => {
    var last_bob = add_account("bob", :operator)
    remove_account(cast.ann)
    new_ann = add_account("ann", :agent)
    expect admin().get("/accounts").json_at("items.5")
      == json.object().put("id", last_bob.id + 1).put("name", "ann").put("role", "agent").finish()
    expect refusal(admin().post("/accounts", `{"name":"ann","role":"agent"}`)) == "409 name_taken"

    web = scenes.add("web")
    step = add_step(web, "drain", "ann").int_at("id")
    expect scenes.delete(web).status() == 201 and due(new_ann) == "drain"
    expect scenes.finish(new_ann, step).status() == 204 and scenes.inventory() == ""
    expect cast.ann.get("/objects").status() == 401

    // The refusal above used up an id. Removing the newest account doesn't free its id either.
    for id in [new_ann.id + 2, new_ann.id + 3] {
      remove_account(last_bob)
      new_bob = add_account("bob", :operator)
      expect new_bob.get("/accounts").int_at("items.5.id") == id
      expect last_bob.get("/objects").status() == 401
      last_bob = new_bob
    }

    expect refusal(admin().post("/accounts", `{"name":"bob","role":"admin"}`)) == "409 name_taken"
    expect account_names() == "admin storage dns spare ann bob"
  })
}

test "what a removed operator registered stays, and what they confirmed goes on" {
  with_cast(cast => {
    api = cast.ann.post("/objects", `{"kind":"App","name":"api"}`)
    body = `{"kind":"App","name":"web","steps":[{"name":"drain","agent":"storage"}]}`
    web = cast.ann.post("/objects", body)
    confirmation = scenes.preview(web.int_at("id")).json_at("confirmation")
    deletion = cast.ann.post("/deletions", confirmation).int_at("id")
    remove_account(cast.ann)

    expect admin().get("/objects/{api.int_at("id")}").body == api.body
    running = admin().get("/deletions/{deletion}")
    expect running.text_at("status") == "running" and running.int_at("confirmed_by") == cast.ann.id

    expect scenes.finish(cast.storage, web.int_at("steps.0.id")).status() == 204
    finished = admin().get("/deletions/{deletion}")
    expect finished.text_at("status") == "finished"
      and finished.int_at("confirmed_by") == cast.ann.id
  })
}

test "a removal can be repeated with its key, and an admin can remove their own account" {
  with_cast(cast => {
    (root, bob) = (add_account("root", :admin), add_account("bob", :operator))
    keyed = root.with_key("bob has left")
    for _ in 0..2 { expect keyed.remove(bob.id).status() == 204 }
    expect root.remove(bob.id).status() == 404

    expect root.remove(root.id).status() == 204
    expect root.get("/accounts").status() == 401
    expect keyed.remove(bob.id).status() == 401
    expect admin().post("/accounts", `{"name":"eve","role":"agent"}`).status() == 201
  })
}

test "of two admins who remove each other at once, one stays" {
  with_server(() => {
    (ann, bob) = (add_account("ann", :admin), add_account("bob", :admin))
    statuses = simulate(only: [], () => {
      tasks.all(() => ann.remove(bob.id).status(), () => bob.remove(ann.id).status())
    })

    expect (statuses, account_names()) is ((204, 401), "admin ann") | ((401, 204), "admin bob")
  })
}

test "someone who's being removed can't race that to get a token that works" {
  with_server(() => {
    ann = add_account("ann", :admin)
    (removed, renewed) = simulate(only: [], () => {
      tasks.all(() => admin().remove(ann.id), () => ann.replace_token(ann.id))
    })

    expect removed.status() == 204 and renewed.status() is 201 | 401
    if renewed.status() == 201 {
      expect ann.with_token_from(renewed).get("/accounts").status() == 401
    }
  })
}

test "a step isn't lost if it's handed to an agent as that's being removed" {
  scenes.with_web_deleted((cast, ids) => {
    statuses = simulate(only: [], () => {
      tasks.all(
        () => admin().remove(cast.spare.id).status(),
        () => scenes.hand_over(cast.ann, ids.snapshot, "spare").status(),
      )
    })

    expect (statuses, due(cast.storage), scenes.stuck()) is ((204, 422), "snapshot", "")
      | ((204, 204), "", "snapshot")
  })
}
