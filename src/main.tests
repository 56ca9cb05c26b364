// Races, failures and access, across the routes.
import keys
import tasks
import server/access_test { Customer }
import server/scenarios { Reply }
import ./scenes { add, add_account, add_step, admin, inventory, with_server }

with scenarios, Keys, keys.KeyChecks = scenes.test_keys()

data RaceIds { web: Int, disk: Int, api: Int }

// Confirms the deletion of `web` and its `disk` while another operator does something else, in many
// orders. `check` is told whether each of the two got its way.
fn race(other: concurrent fn(RaceIds) -> Reply, check: fn(Bool, Bool)) {
  with_server(() => {
    web = add("web")
    ids = RaceIds { web, disk: add("disk", [web]), api: add("api") }
    shown = scenes.preview(web)
    statuses = simulate(only: [], () => {
      tasks.all(() => scenes.confirm(shown).status(), () => other(ids).status())
    })

    expect statuses.0 is 201 | 409 and statuses.1 < 500
    check(statuses.0 == 201, statuses.1 < 300)
  })
}

test "a mark that races a deletion either blocks it or is refused" {
  race(
    ids => scenes.protect(ids.disk),
    (is_deleted, is_marked) => {
      expect is_deleted != is_marked
      expect inventory() == if is_marked { "web disk api" } else { "api" }
    },
  )
}

test "a new owner that races a deletion either stops it or is refused" {
  race(
    ids => scenes.link(ids.disk, ids.api),
    (is_deleted, is_linked) => {
      expect is_deleted != is_linked
      expect inventory() == if is_linked { "web disk api" } else { "api" }
    },
  )
}

test "a new dependent that races a deletion is never removed unseen" {
  race(
    ids => scenes.register("pod", [ids.web]),
    (is_deleted, is_added) => {
      expect is_deleted != is_added
      expect inventory() == if is_added { "web disk api pod" } else { "api" }
    },
  )
}

test "an unlinking that races a deletion either stops it or is refused" {
  race(
    ids => scenes.unlink(ids.disk, ids.web),
    (is_deleted, is_unlinked) => {
      expect is_deleted != is_unlinked
      expect inventory() == if is_unlinked { "web disk api" } else { "api" }
    },
  )
}

// Like `race`, for a change to the steps of `web`, which starts with one. Just one of the two gets
// its way, so a deletion that starts waits for the step that was previewed, and for no other.
fn race_steps(other: concurrent fn(Int, Int) -> Reply, success: Int, steps_if_changed: Str) {
  with_server(() => {
    (_, web) = (add_account("dns", :agent), add("web"))
    step = add_step(web, "drain", "dns").int_at("id")
    shown = scenes.preview(web)
    (deletion, change) =
      simulate(only: [], () => tasks.all(() => scenes.confirm(shown), () => other(web, step)))

    if deletion.status() == 201 {
      expect scenes.refusal(change) == "409 doomed"
      stall = admin().get("/deletions/{deletion.int_at("id")}/stall")
      expect scenes.names_at(stall, "items") == "drain"
    } else {
      expect scenes.refusal(deletion) == "409 preview_changed" and change.status() == success
      expect scenes.names_at(scenes.preview(web), "doomed.0.steps") == steps_if_changed
    }

    expect inventory() == "web"
  })
}

test "a new step that races a deletion either stops it or is refused" {
  race_steps((web, _) => add_step(web, "archive", "dns"), 201, "drain archive")
}

test "a step's removal that races a deletion either stops it or is refused" {
  race_steps((web, step) => admin().delete("/objects/{web}/steps/{step}"), 204, "")
}

test "two owners that are deleted at once don't both spare what they share" {
  with_server(() => {
    owners = [add("web"), add("api")]
    _ = add("config", owners)
    previews = owners.map(id => scenes.preview(id))
    statuses =
      simulate(only: [], () => tasks.map(previews, shown => scenes.confirm(shown).status()))
    expect statuses.sorted() == [201, 409] and inventory().ends_with(" config")
  })
}

test "whatever fails, retries carry one deletion to its end" {
  set_time_limit(5m)
  with_server(() => {
    (dns, web) = (add_account("dns", :agent), add("web"))
    step = add_step(add("pod", [web]), "drain", "dns").int_at("id")
    operator = admin().with_key("delete web")
    confirmation = scenes.preview(web).json_at("confirmation")
    simulate(() => {
      _ = (operator.post("/deletions", confirmation), scenes.finish(dns, step))
    })

    expect operator.post("/deletions", confirmation).status() == 201
    expect scenes.finish(dns, step).status() == 204 and inventory() == ""
    expect admin().get("/deletions").int_at("items.size") == 1
  })
}

fn set_up_team(name: Str) -> Customer {
  (operator, agent) = (add_account("{name} operator", :operator), add_account(name, :agent))
  (web, api, old) = (add("{name} web"), add("{name} api"), add("{name} old"))
  config = add("{name} config", [web])
  _ = (scenes.link(config, api), scenes.protect(api), add_step(config, "revoke", name))
  _ = (add_step(old, "drain", name), add_step(old, "archive", name), add_step(old, "wipe", name))
  deletion_id = scenes.delete(old).int_at("id")
  _ = scenes.finish(agent, agent.get("/steps/due").int_at("items.0.id"))

  failing = agent.get("/steps/due").int_at("items.0.id")
  _ = (add_account("{name} spare", :agent), scenes.hand_over(operator, failing, "{name} spare"))
  _ = (scenes.hand_over(operator, failing, name), scenes.report(agent, failing, "{name} is down"))
  _ = (scenes.retry(operator, failing), scenes.report(agent, failing, "{name} is still down"))
  _ = scenes.hand_over_deletion(operator, deletion_id, "{name} spare", name)

  removed = add_account("{name} removed", :admin)
  scenes.remove_account(removed)
  Customer {
    people: [operator.client, agent.client],
    refused: [
      (agent.client, "/* except /steps/due /steps/:id/confirmation /steps/:id/failures /healthz"),
      (operator.client, "POST DELETE /accounts/*"),
      (removed.client, "/* except /healthz"),
    ],
  }
}

// This finds each route by itself, including any that are added later. Operators share the whole
// inventory, so only agents are kept apart.
test "each route keeps to its roles, and an agent to its own steps" {
  set_time_limit(5m)
  access_test.run(with_server, set_up_team, [
    :shared("/objects/*"),
    :shared("/deletions/*"),
    :shared("/accounts/*"),
    :shared("/steps/stuck"),
    :shared("/steps/:id/history"),
    :shared("/steps/:id/retry"),
    :shared("/steps/:id/handover"),
  ])
}
