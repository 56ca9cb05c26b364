# Notes

## Open questions
None.

## Rules that must always hold
1. A cascade never removes an object that has a surviving owner.
2. A cascade never removes an object that has a protection mark.
3. An owner disappears only after its doomed dependents and its own cleanup are finished.
4. A confirmed deletion covers exactly the previewed objects and steps, or it is refused.
5. A deletion never stalls without a reason: what can go is gone, and whatever stays names the unfinished steps at or below it.
6. Only a confirmation by its current agent finishes a step, and only operators change the inventory. After a handover nothing from the old agent counts, even a request that was already waiting.
7. Once a stored token has been replaced, nothing more is saved with it, even by a request that was already waiting.
8. A due step is never lost. It's offered to exactly one agent, or is resting until a stated time, or is listed as stuck.
9. A step's history has all that was done to it, in order, and no entry is ever changed or removed.
10. A removed account can do nothing more, and never comes back. Nothing is saved for it, even by a request that was already waiting.
11. An account's id is never given to another.
12. A request with a parameter or a body that its route doesn't take changes nothing.
13. Only the first admin can get a token for the first admin.
14. Every change waits for its turn as long as a deletion does.

## Other rules
- A deletion is blocked if the object that the operator names has a surviving owner, until that's deleted or unlinked.
- A protection mark blocks the whole deletion. A marked object that another owner keeps alive blocks nothing.
- A confirmed deletion can't be stopped. It's too late to protect a doomed object, or to change its owners or its steps, apart from handing a step over.
- An owner that's already doomed keeps nothing alive. If a second deletion takes a shared object's last live owner, it covers that object, and the first deletion's owner waits for it too if it's still there. That owner's steps stop being due until the object has gone.
- A step is due once its object is doomed and has no doomed dependents left. It can't be confirmed earlier. One object's steps are done in any order.
- A step never times out, and can't be skipped. If its agent is lost, an operator can hand it over, or an admin can give that account a new token if it hasn't been removed.
- An agent can report that its due step has failed, and anyone else gets 404, even for a finished one. With a `retry_in` the step rests for that long, and is then offered again. Without one it's stuck, and so it is from its fifth failure since it was last retried or handed over.
- A resting or stuck step isn't offered. While it's due, its agent may still confirm it or report again, and the latest report decides. A step that stops being due keeps its failure, and its rest goes on running out.
- A retry clears a step's failure and count. So does a handover, which gives a doomed object's step to another agent, due or not, under the same id and name.
- A deletion's retry or handover covers its stall, and so the steps of other deletions that it's waiting for. It's all or nothing.
- Neither has a limit. The largest cascade's takes about ten seconds, and other changes wait meanwhile. With later deletions' steps a stall can be larger: 196,000 steps took 40 s. At that rate, one of over half a million would pass a change's two minutes and change nothing, and the later deletions would have to be rescued first.
- A report, a retry or a handover of a finished step is refused as `confirmed`, whatever else is wrong with the step or the agent that's named. A handover looks at `not_doomed` next, then `unknown_agent`, then `same_agent`. Refusals and repeated confirmations add nothing to a history.
- A stall has the stuck steps first, with the due ones first among those, then the other due ones, then the rest. So a step that changes between two pages can be on both or on neither. Reading again from the first page shows it.
- A reason has 1 to 1,000 bytes of any text but a NUL, which Postgres can't store. A `retry_in` is 1 to 86,400 whole seconds.
- A preview reserves nothing, and doesn't expire. It's stale while its doomed objects or their steps aren't the ones that it named, even if a step was replaced by one just like it. The steps of spared objects don't matter, and `blocked` comes before `preview_changed`.
- A blocked preview lists as `doomed` what would go once its blockers were cleared, so that includes the marked objects. Its `confirmation` is refused until then.
- An object that loses its last owner by an operator's unlinking stays, with all that it owns.
- Nothing may own itself, however indirectly, and a doomed object can't gain dependents.
- An object's kind, namespace and name never change, and are unique together. Removing it frees the name, but never the id. The record of a deletion is kept for good.
- A kind or a name has up to 253 bytes, and a namespace 63, with no byte below a space. An object has up to 100 steps. A request's body has up to 1 MiB.
- An object's owners aren't limited. One with about 50,000 makes each of its owners too large to delete, and registering one with 130,000 holds up other changes for about 15 s.
- A cascade has up to 50,000 objects, links and steps in all, counting what it spares. A larger one has to be split by unlinking. The largest takes about ten seconds to confirm, and other changes wait meanwhile. If enough of them queue to take all of a copy's connections, so do its previews and other reads of several statements.
- The objects of running deletions that would come to wait for a new one have that limit too, between them, with their links and steps. Over it, the new one can't be previewed or confirmed until enough of them have gone, or been unlinked from it.
- A change's two minutes run from when it arrives. Changes that queue for longer are dropped oldest first, and those behind them may still get their turn.
- A read ignores a body. A change that takes none also accepts `{}` with white space in or around it. A parameter or a body that a route doesn't take is refused at once, even under an `Idempotency-Key` that's been used.
- The first admin can have a stored token beside ADMIN_TOKEN. Replacing either doesn't end the other.
- An admin can remove any account but the first admin's, including their own. That frees its name, but never its id. What it registered and confirmed stays, and steps and histories go on showing its name.
- An agent can be removed while it has unfinished steps, since one that's been broken into has to go at once. The admin gets no warning of them.
- A removed agent can't be given a step, but keeps those that it has. A new account with its name gets none of them.
- A removed agent's unfinished step is stuck whenever its object is doomed, even if it was resting or is retried, until it's handed over. If it has no reported failure, it shows one with a `count` of 0 and the reason "its agent has been removed". That one isn't in its history, and retrying it gets `not_failed`.
- A deletion's handover takes the steps of every agent that has had the name in `from`, removed or not, apart from those that `agent` already has. So the two names may be the same, if an agent of that name has been removed.
