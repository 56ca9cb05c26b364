import keys
import server/scenarios
import ./scenes { add, admin, names_at, unknown_id, with_server }

with scenarios, Keys, keys.KeyChecks = scenes.test_keys()

test "a preview shows what would vanish, from the bottom up, and the steps on the way" {
  with_server(() => {
    _ = scenes.add_account("dns", :agent)
    (pod, web) = (add("pod"), add("web"))
    _ = scenes.link(pod, add("replicas", [web]))
    _ = (scenes.add_step(pod, "drain", "dns"), add("bystander"))

    shown = scenes.preview(web)
    expect names_at(shown, "doomed") == "pod replicas web"
    expect names_at(shown, "doomed.0.steps") == "drain"
    expect shown.json_at("spared") == "[]" and shown.json_at("blockers") == "[]"
    expect admin().get("/objects").int_at("items.size") == 4
    expect scenes.preview(unknown_id).status() == 404
  })
}

test "a preview shows what another owner would keep alive" {
  with_server(() => {
    (web, api) = (add("web"), add("api"))
    config = add("config", [web, api])
    _ = (add("secret", [config]), scenes.protect(config))

    shown = scenes.preview(web)
    expect names_at(shown, "doomed") == "web" and names_at(shown, "spared") == "config"
    expect shown.json_at("spared.0.kept_by") == "[{api}]" and shown.json_at("blockers") == "[]"
  })
}

test "a preview shows all that would block the work" {
  with_server(() => {
    web = add("web", [add("release")])
    _ = scenes.protect(add("disk", [web]))

    shown = scenes.preview(web)
    expect names_at(shown, "blockers") == "disk web"
    expect shown.json_at("blockers.0.reasons") == `["protected"]`
    expect shown.json_at("blockers.1.reasons") == `["surviving_owner"]`
  })
}
