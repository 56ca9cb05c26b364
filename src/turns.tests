import keys
import tasks
import server/db { Db }
import server/scenarios { Call, Reply }
import server/test_db
import ./scenes { admin, with_cluster }

with scenarios, Keys, keys.KeyChecks = scenes.test_keys()

// Holds up all changes for this long. Meanwhile it sends these, a second apart.
fn held_up(time: Duration, calls: [Call]) -> List<Reply> {
  with db.Pool = db.new_pool(), Db = test_db.of_scene() {
    // A transaction can't sleep, so this takes a session's lock. The pool would close a connection
    // that it saw do that, so it's in a view. The key is `lock_key`.
    _ = db.execute("create or replace view hold as select pg_advisory_lock(1)::text")
    _ = db.execute("select * from hold")
    (replies, _) = tasks.all(
      () => tasks.map(List.filled_by(calls.size, at => at), at => {
        _ = tasks.sleep(1s * at)
        calls[at].send()
      }),
      () => {
        _ = tasks.sleep(time)
        expect db.one<Bool>("select pg_advisory_unlock({lock_key})") == some(true)
      },
    )
    return replies
  }
}

test "a mark that's held up for 40 s still blocks the deletion behind it" {
  with_cluster((cast, ids) => {
    confirmation = scenes.preview(ids.web).json_at("confirmation")
    replies = held_up(40s, [
      admin().client.new_request("PUT", "/objects/{ids.disk}/protection", ""),
      cast.ann.client.new_request("POST", "/deletions", confirmation),
    ])
    expect replies[0].status() == 204 and scenes.refusal(replies[1]) == "409 blocked"
    expect scenes.inventory() == "web api disk tls" and scenes.deletion_count() == 0
  })
}

test "an operator's removal that's held up for 40 s still stops their deletion behind it" {
  with_cluster((cast, ids) => {
    confirmation = scenes.preview(ids.web).json_at("confirmation")
    replies = held_up(40s, [
      admin().client.new_request("DELETE", "/accounts/{cast.ann.id}", ""),
      cast.ann.client.new_request("POST", "/deletions", confirmation),
    ])
    expect replies[0].status() == 204 and replies[1].status() == 401
    expect scenes.inventory() == "web api disk tls" and scenes.deletion_count() == 0
  })
}

// This finds each route by itself, including any that are added later.
test "every change waits two minutes for its turn, and then gives up having saved nothing" {
  with_cluster(
    (_, _) => for route in scenes.served().filter(route => route.method != "GET") {
      call =
        admin().client.with_timeout(3m).new_request(route.method, route.path, route.sample_body())
      before = test_db.read_rows()
      expect held_up(121s, [call])[0].status() == 503 and test_db.read_rows() == before
      expect held_up(119s, [call])[0].status() is 201 | 204 | 404 | 409
    }
  )
}

test "changes wait as long when there are more of them than connections" {
  with_cluster((_, ids) => {
    mark = admin().client.with_timeout(3m).new_request("PUT", "/objects/{ids.disk}/protection", "")
    expect held_up(119s, List.filled(40, mark)).all(reply => reply.status() == 204)
  })
}
