import keys
import server/scenarios
import ./scenes { add, add_account, add_step, admin, inventory, with_server }

with scenarios, Keys, keys.KeyChecks = scenes.test_keys()

test "a deletion with no steps finishes at once, and spares what's still owned" {
  with_server(() => {
    (web, api) = (add("web"), add("api"))
    (_, config) = (add("pod", [web]), add("config", [web, api]))

    deletion = scenes.delete(web)
    expect deletion.text_at("status") == "finished" and deletion.int_at("object_count") == 2
    expect inventory() == "api config" and admin().get("/objects/{web}").status() == 404
    expect admin().get("/objects/{config}").json_at("owner_ids") == "[{api}]"

    // Its name is free again, and its id isn't.
    expect add("web") != web and scenes.link(config, web).text_at("code") == "unknown_owner"
  })
}

test "an unfinished step holds its object and all above it" {
  with_server(() => {
    _ = add_account("dns", :agent)
    web = add("web")
    (ingress, _) = (add("ingress", [web]), add("pod", [web]))
    _ = (add("certificate", [ingress]), add_step(ingress, "drop record", "dns"))

    deletion = scenes.delete(web)
    expect deletion.text_at("status") == "running" and deletion.int_at("remaining_count") == 2
    expect inventory() == "web ingress"
  })
}

test "a confirmation is refused once the set has grown, shrunk or swapped an object" {
  with_server(() => {
    (web, api) = (add("web"), add("api"))
    alone = scenes.preview(web)
    first = add("first", [web])
    expect scenes.confirm(alone).text_at("code") == "preview_changed"

    with_first = scenes.preview(web)
    _ = scenes.link(first, api)
    expect scenes.confirm(with_first).text_at("code") == "preview_changed"
    _ = add("second", [web])
    expect scenes.confirm(with_first).text_at("code") == "preview_changed"
    expect inventory() == "web api first second"
  })
}

test "a mark or an owner blocks a confirmation, even if it came after the preview" {
  with_server(() => {
    (web, release) = (add("web"), add("release"))
    disk = add("disk", [web])
    shown = scenes.preview(web)
    _ = scenes.protect(disk)
    expect scenes.confirm(shown).text_at("code") == "blocked"
    _ = (admin().delete("/objects/{disk}/protection"), scenes.link(web, release))
    expect scenes.confirm(shown).text_at("code") == "blocked" and inventory() == "web release disk"

    _ = scenes.unlink(web, release)
    expect scenes.confirm(shown).status() == 201 and inventory() == "release"
  })
}

test "a doomed object can't be changed, or given dependents" {
  with_server(() => {
    _ = add_account("dns", :agent)
    (web, api) = (add("web"), add("api"))
    pod = add("pod", [web])
    step = add_step(pod, "drain", "dns").int_at("id")
    shown = scenes.preview(web)
    _ = scenes.confirm(shown)

    for refused in [
      scenes.protect(pod),
      scenes.link(pod, api),
      scenes.unlink(pod, web),
      add_step(pod, "more", "dns"),
      admin().delete("/objects/{pod}/steps/{step}"),
      scenes.preview(pod),
      scenes.confirm(shown),
    ] {
      expect refused.status() == 409 and refused.text_at("code") == "doomed"
    }

    expect scenes.link(api, pod).text_at("code") == "owner_doomed"
  })
}
