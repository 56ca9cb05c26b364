# Reviews

## 2027-01-07, at e8448d5
**No bug found.** All of this was tried on the built server, with Postgres 15:
- About 10,000 random actions through two copies, compared with a model written for this review: up to 40 objects with shared owners, overlapping deletions, failures, rescues, removed agents and their namesakes, and lists read a few items to a page.
- Sixteen callers racing through two copies for a minute. None got a 5xx, each of the 995 deletions covered the set that was confirmed, and each object that stayed doomed named a step.
- Strangers and wrong roles, odd names, bodies and queries, and repeats with an `Idempotency-Key`, also once the object, step or account had gone.
- Killing a copy during a large confirmation and repeating it on another, which made one deletion. Freezing a copy during one, which held up the other for 5 s and saved nothing.
- Cascades near the limit: a diamond, a ladder, a chain with a step at each level, 25,000 marked objects, an object with 49,000 owners, and 15,000 links added after Postgres took its statistics. No request took over 10 s. The slowest read was a stall of 10,000 steps on objects with 30,000 links to what they spare, at 5 s.

### For the owner to decide
Each was seen, and each follows from a choice in NOTES.md. Those that could hurt most come first.
1. **A removed admin can keep an admin's access.** `root` calls `POST /accounts/1/token`, and is then removed. Its own token gets 401, but the one that it took still works as the first admin, and added a new admin named `root`. `GET /accounts` doesn't show that this token exists, and changing ADMIN_TOKEN doesn't end it. Only `POST /accounts/1/token` does. Should other admins be refused the first admin's token, or should README.md say to replace it after removing an admin?
2. **A step that a preview showed may never run.** Preview a volume that has a `snapshot` step, remove that step, and send the old `confirmation`. It gets 201, and the volume goes at once with no snapshot. Should a change of steps make a preview stale?
3. **Behind a long rescue, small changes fail while deletions go on waiting.** A handover of 196,000 steps took 47 s. A `PUT /objects/:id/protection` sent meanwhile got 503 after 30 s. A deletion of the same object, sent a second after the mark, kept its place and removed it. An account's removal also got 503 after 30 s, with the lock held by hand. NOTES.md says only that other changes wait. Should they wait as long as a deletion does?
4. **Nothing warns of a removed agent's step until its deletion can't be stopped.** Remove the agent `dns`, and add a new `dns`. A preview shows the old one's step just as it shows the new one's, with no blocker, and the stuck list is empty. Once confirmed, the old step is stuck. A deletion's handover from `dns` to a third agent then takes the working agent's step too. This bears on the open question in NOTES.md.
5. **An owner's cleanup can run before its dependent's.** `web` and `api` share `tls`. Delete `web`, confirm one of its two steps, and delete `api`. The cleanup of `tls` now follows that step. The agent that was offered the other step gets 409 `not_due` for confirming it or reporting a failure, so work that it has done goes unrecorded and will be offered again.
6. **A spared object can be left with no owner.** While `web` is being deleted, unlink the shared object from the owner that kept it. Once `web` goes, it's live with no owner, its cleanup hasn't run, and no reply says so.

## 2027-01-07, at 79f7c5e
**One bug found. It costs time, and loses no data.** This review looked where the last one didn't, on the built server with Postgres 15:
- Crashing Postgres 8 times and cutting its connections 16 times, while four operators and four agents worked through two copies and repeated each change with its key. Each of the 5,026 objects and 1,130 deletions was made once, each deletion finished with its own set, and each history was exact.
- Upgrading from the builds at 1c8ad2a and f7999c5 partway through a deletion, with the old copies still running, and then `pg_dump` and `pg_restore`. The accounts, objects, deletions and stalls read the same afterward, and the deletions finished.
- Whole deletions, registered and confirmed a request at a time: 16,000 objects with a step each, which took 69 s to confirm, and others on top of a million removed objects.
- Thirty previews of 49,000 steps at once, which took 2 s and 870 MB. Reading all the pages of that stall took 20 s.
- Queries and bodies that a route doesn't expect.

### Bug: refusals between registrations can make each one slower than the last
**Input.** The database has 250,000 removed objects and no others, and autovacuum has analyzed it. That history was written by SQL, with one deletion for each object. A client registers `{"kind": "App", "name": "ns"}`, which gets the id 250001. Then, 20,000 times, it makes sure of the owner and adds a dependent:

    POST /objects {"kind": "App", "name": "ns"}                          409 name_taken
    POST /objects {"kind": "App", "name": "p0", "owner_ids": [250001]}   201, and then p1, p2…

**Right answer.** About 4 ms a pair throughout. README.md says that the cost stays in proportion when Postgres's statistics are old, and test/refilled.py holds the refilling of an empty inventory to that.

**What it did.** A pair took 6 ms at first, 20 ms by the 10,000th and 36 ms by the last, or 428 s in all. With a million removed objects it took 473 s. On that database, the same requests took 83 s, at a steady 4 ms, once one more refusal at the start had made the new ids even instead of odd.

It's a narrow case. The replies were right, and it didn't happen with 30 live objects there when the statistics were taken.

### For the owner to decide
Each was seen. Those that could hurt most come first.
1. **A request's extra words are ignored, even if they say the opposite.** `POST /deletions?dry_run=true` starts the deletion, which can't be stopped. A step's confirmation with the body `{"ok": false}` confirms it, and its object goes. `GET /objects?state=doomed` lists live objects too. README.md offers none of these, but Kubernetes has a `dryRun` parameter, and an unknown name in a registration's body does get 400. Should an unknown parameter, or a body that a route doesn't read, get 400 too?
2. **Restoring a backup undoes rules 10 and 11.** An account that was removed after the dump signed in again, and a new account got the id of one that was added after it. Objects' ids are given again too, so a `confirmation` previewed for `scratch` before the restore deleted `prod`, which had got its id. Should README.md say to repeat the removals and move the sequences on after a restore?
3. **A stall's pages can leave out the one step that's stuck.** Read two of four steps, have the agent report that an unread one failed, and read on. The list ends after three, none of them stuck. NOTES.md allows this, and the reply gives no sign of it.
4. **A small application can't be deleted if it shares something large.** `web` and `api` share an object that has 25,000 dependents. Deleting `web` would remove only `web`, but its preview gets 422 `cascade_too_large`, which doesn't say what to unlink. NOTES.md counts what's spared toward the limit.
5. **`GET /healthz` gets 200 while Postgres is stopped,** and `GET /objects` gets 503. A load balancer would keep a copy that has lost its database.
6. **Some shapes make each confirmation slow, and every other change waits for it.** One usually takes 4 ms. Under an owner that also spares 10,000 objects it took 25 ms, so 6,000 steps took 153 s in place of 25 s. At the bottom of a chain of 16,000 it took 0.2 s. NOTES.md states the cost of starting a deletion, but not of finishing one.
