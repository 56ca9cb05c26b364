import keys
import server/scenarios { anonymous }
import server/test_db
import ./scenes { admin, names_at, refusal, unknown_id, with_server }

with scenarios, Keys, keys.KeyChecks = scenes.test_keys()

test "a name is taken once for each kind and namespace" {
  with_server(() => {
    web = `{"kind":"App","namespace":"shop","name":"web"}`
    expect anonymous().post("/objects", web).status() == 401
    expect admin().post("/objects", web).status() == 201
    expect refusal(admin().post("/objects", web)) == "409 name_taken"
    expect admin().post("/objects", web.replace("App", "Service")).status() == 201
    expect admin().post("/objects", web.replace("shop", "blog")).status() == 201
    expect admin().post("/objects", web.replace("web", "")).status() == 400
    expect admin().post("/objects", web.replace("web", `a\nb`)).status() == 400
    expect admin().post("/objects", web.replace("web", "é".repeat(127))).status() == 400
  })
}

test "objects are listed by kind, namespace and name, a page at a time" {
  with_server(() => {
    _ = admin().post("/objects", `{"kind":"App","namespace":"shop","name":"web"}`)
    _ = admin().post("/objects", `{"kind":"Pod","namespace":"shop","name":"web-1"}`)
    _ = admin().post("/objects", `{"kind":"Volume","name":"disk"}`)
    expect names_at(admin().get("/objects?kind=Pod"), "items") == "web-1"
    expect names_at(admin().get("/objects?namespace=shop"), "items") == "web web-1"
    expect names_at(admin().get("/objects?namespace="), "items") == "disk"
    expect names_at(admin().get("/objects?name=web"), "items") == "web"

    next = admin().get("/objects?limit=2").text_at("next")
    expect names_at(admin().get("/objects?after={next}"), "items") == "disk"
  })
}

test "a protection mark is set and lifted" {
  with_server(() => {
    id = admin().post("/objects", `{"kind":"Volume","name":"disk"}`).int_at("id")
    expect admin().put("/objects/{id}/protection", "").status() == 204
    expect admin().get("/objects/{id}").json_at("is_protected") == "true"
    expect admin().delete("/objects/{id}/protection").status() == 204
    expect admin().get("/objects/{id}").json_at("is_protected") == "false"
    expect admin().put("/objects/{unknown_id}/protection", "").status() == 404
  })
}

// Each of these is refused after it has taken an id.
table Refused   | status: Int | body: Str {
  name_taken    | 409         | `{"kind":"App","name":"ns"}`
  unknown_owner | 422         | `{"kind":"App","name":"pod","owner_ids":[0]}`
  unknown_agent | 422         | `{"kind":"App","name":"pod","steps":[{"name":"drain","agent":"nobody"}]}`
}

// Postgres may scan all of the objects for each one if it expects far too few. There may be 20 more
// than twice what it expects, and another 20 before that's looked at.
test "Postgres's statistics keep up with registrations, however refusals fall between them" {
  set_time_limit(5m)
  (at_first, before_each, count) = (each(0, 1), each(0..5), 45)
  with_server(() => {
    _ = scenes.add("ns")
    for n in 1..count {
      refused = Refused.all[n % Refused.all.size]
      for _ in 0..before_each + if n == 1 { at_first } else { 0 } {
        expect refusal(admin().post("/objects", refused.body)) == "{refused.status} {refused.name}"
      }

      _ = scenes.add("pod {n}")
    }

    shown = test_db.rows("select rows_expected('object_by_name')")[0][0]
    expect shown?.to_int() is some(expected) and count <= 2 * expected + 40
  })
}
