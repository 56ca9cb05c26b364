// These send the writes that a route with a bug might, straight to the database.
import keys
import sql
import server/db { Db }
import server/scenarios
import server/test_db
import ./access
import ./scenes { add, with_server }

with scenarios, Keys, keys.KeyChecks = scenes.test_keys()

fn expect_refusal(rule: Str, write: sql.Statement) {
  with db.Pool = db.new_pool(), Db = test_db.of_scene() {
    db.transaction(tx => tx.execute(write)) catch e {
      expect e.operator_message().contains(rule)
      return
    }
  }

  panic("the write was saved")
}

test "the database refuses a write that would break a rule" {
  with_server(() => {
    _ = scenes.add_account("dns", :agent)
    (web, api, disk) = (add("web"), add("api"), add("disk"))
    (pod, worker) = (add("pod", [web]), add("worker", [api]))
    _ = (scenes.add_step(pod, "drain", "dns"), scenes.protect(disk))
    id = scenes.delete(web).int_at("id")

    (objects, links) = (access.objects(), access.links())
    expect_refusal(
      "doomed_has_no_surviving_owner",
      "update {objects} set deletion_id = {id} where id = {worker}",
    )
    expect_refusal(
      "doomed_has_no_surviving_owner",
      "insert into {links} (owner_id, dependent_id) values ({api}, {pod})",
    )
    expect_refusal(
      "protected_is_never_doomed",
      "update {objects} set deletion_id = {id} where id = {disk}",
    )
    expect_refusal(
      "only_deletions_remove",
      "update {objects} set removed_at = now() where id = {disk}",
    )
    expect_refusal(
      "removed_owns_nothing",
      "update {objects} set removed_at = now() where id = {web}",
    )
    expect_refusal("doomed_keeps_its_owners", "delete from {links} where dependent_id = {pod}")
    expect_refusal(
      "removed_is_cleaned_up",
      "update {objects} set removed_at = now() where id = {pod}",
    )
    expect_refusal("doom_is_final", "update {objects} set deletion_id = null where id = {pod}")
  })
}
