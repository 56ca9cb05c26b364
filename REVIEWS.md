# Reviews

## 2027-01-07, at e8448d5
**No bug found.** All of this was tried on the built server, with Postgres 15:
- About 10,000 random actions through two copies, compared with a model written for this review: up to 40 objects with shared owners, overlapping deletions, failures, rescues, removed agents and their namesakes, and lists read a few items to a page.
- Sixteen callers racing through two copies for a minute. None got a 5xx, each of the 995 deletions covered the set that was confirmed, and each object that stayed doomed named a step.
- Strangers and wrong roles, odd names, bodies and queries, and repeats with an `Idempotency-Key`, also once the object, step or account had gone.
- Killing a copy during a large confirmation and repeating it on another, which made one deletion. Freezing a copy during one, which held up the other for 5 s and saved nothing.
- Cascades near the limit: a diamond, a ladder, a chain with a step at each level, 25,000 marked objects, an object with 49,000 owners, and 15,000 links added after Postgres took its statistics. No request took over 10 s. The slowest read was a stall of 10,000 steps on objects with 30,000 links to what they spare, at 5 s.

### For the owner to decide
Each was seen, and each follows from a choice in NOTES.md. Those that could hurt most come first.
1. **A removed admin can keep an admin's access.** `root` calls `POST /accounts/1/token`, and is then removed. Its own token gets 401, but the one that it took still works as the first admin, and added a new admin named `root`. `GET /accounts` doesn't show that this token exists, and changing ADMIN_TOKEN doesn't end it. Only `POST /accounts/1/token` does. Should other admins be refused the first admin's token, or should README.md say to replace it after removing an admin?
2. **A step that a preview showed may never run.** Preview a volume that has a `snapshot` step, remove that step, and send the old `confirmation`. It gets 201, and the volume goes at once with no snapshot. Should a change of steps make a preview stale?
3. **Behind a long rescue, small changes fail while deletions go on waiting.** A handover of 196,000 steps took 47 s. A `PUT /objects/:id/protection` sent meanwhile got 503 after 30 s. A deletion of the same object, sent a second after the mark, kept its place and removed it. An account's removal also got 503 after 30 s, with the lock held by hand. NOTES.md says only that other changes wait. Should they wait as long as a deletion does?
4. **Nothing warns of a removed agent's step until its deletion can't be stopped.** Remove the agent `dns`, and add a new `dns`. A preview shows the old one's step just as it shows the new one's, with no blocker, and the stuck list is empty. Once confirmed, the old step is stuck. A deletion's handover from `dns` to a third agent then takes the working agent's step too. This bears on the open question in NOTES.md.
5. **An owner's cleanup can run before its dependent's.** `web` and `api` share `tls`. Delete `web`, confirm one of its two steps, and delete `api`. The cleanup of `tls` now follows that step. The agent that was offered the other step gets 409 `not_due` for confirming it or reporting a failure, so work that it has done goes unrecorded and will be offered again.
6. **A spared object can be left with no owner.** While `web` is being deleted, unlink the shared object from the owner that kept it. Once `web` goes, it's live with no owner, its cleanup hasn't run, and no reply says so.
