# Notes

## Open questions
None.

## Rules that must always hold
1. A cascade never removes an object that has a surviving owner.
2. A cascade never removes an object that has a protection mark.
3. An owner disappears only after its doomed dependents and its own cleanup are finished.
4. A confirmed deletion covers exactly the previewed objects and steps, or it is refused.
5. A deletion never stalls without a reason: what can go is gone, and whatever stays names the unfinished steps at or below it.
6. Only a confirmation by its current agent finishes a step, and only operators change the inventory.
7. Access that has ended saves nothing more, even by a request that was already waiting. That goes for a stored token that's been replaced, an account that's been removed, and an agent whose step has been handed over.
8. A due step is never lost. It's offered to exactly one agent, or is resting until a stated time, or is listed as stuck.
9. A step's history has all that was done to it, in order, and no entry is ever changed or removed.
10. A removed account can do nothing more and never comes back, and no account's id is ever given to another.
11. A request with a parameter or a body that its route doesn't take changes nothing.
12. Only the first admin can get a token for the first admin.
13. Every change waits for its turn as long as a deletion does.

## Other rules
README.md defines the terms, and has the limits.

### Objects
- An object's kind, namespace and name never change. Removing it frees the name, but never the id. The record of a deletion is kept for good.
- An object that loses its last owner by an operator's unlinking stays, with all that it owns.
- It's too late to protect a doomed object, or to change its owners or its steps, apart from handing a step over.

### Previews and deletions
- A preview reserves nothing, and doesn't expire. It's stale while its doomed objects or their steps aren't the ones that it named, even if a step was replaced by one just like it. The steps and marks of spared objects don't matter, and `blocked` comes before `preview_changed`.
- A blocked preview lists as `doomed` what would go once its blockers were cleared, so that includes the marked objects. Its `confirmation` is refused until then.
- An owner that's already doomed keeps nothing alive. If a second deletion takes a shared object's last live owner, it covers that object, and the first deletion's owner waits for it too if it's still there. That owner's steps stop being due until the object has gone.

### Steps
- One object's steps are done in any order. A step never times out, and can't be skipped.
- Anyone but its agent who confirms or reports a step gets 404, even for a finished one.
- While a resting or stuck step is due, its agent may still confirm it or report again, and the latest report decides. A step that stops being due keeps its failure, and its rest goes on running out.
- A step can be handed over before it's due, and keeps its id and name. Its failures are counted from its last retry or handover.
- A deletion's retry or handover is all or nothing, and covers the steps of other deletions that it's waiting for.
- A report, a retry or a handover of a finished step is refused as `confirmed`, whatever else is wrong with the step or the agent that's named. A handover looks at `not_doomed` next, then `unknown_agent`, then `same_agent`. Refusals and repeated confirmations add nothing to a history.
- Among a stall's stuck steps, the due ones come first. A step that changes its place between two pages can be on both or on neither. Reading again from the first page shows it.

### Accounts
- The first admin can have a stored token beside ADMIN_TOKEN. Replacing either doesn't end the other.
- An admin other than the first can remove their own account. What a removed account registered and confirmed stays, and steps and histories go on showing its name.
- An agent can be removed while it has unfinished steps, with no warning, since one that's been broken into has to go at once. It keeps them until they're handed over, and can't be given more. A new account with its name gets none of them. Once doomed, they're stuck even if they were resting or are retried. One with no reported failure shows a failure with a `count` of 0 and the reason "its agent has been removed", which isn't in its history, and retrying it gets `not_failed`.
- A deletion's handover takes the steps of every agent that has had the name in `from`, removed or not, apart from those that `agent` already has. So the two names may be the same, if an agent of that name has been removed.

### Requests
- A change's two minutes run from when it arrives, so changes that queue for longer are dropped oldest first.
- A read ignores a body. A change that takes none also accepts `{}` with white space in or around it. A parameter or a body that a route doesn't take is refused at once, even under an `Idempotency-Key` that's been used.
- An id that's in `owner_ids`, `object_ids` or `step_ids` twice gets 400.
