# Notes

## Open questions
- **May the object that an operator names have a surviving owner?** The spec says that a cascade never removes such an object, and makes no exception for its root. So the deletion is blocked, until the operator deletes the owner or removes the link.
- **Does a protection mark block the whole deletion, or only spare its object?** It blocks it, since sparing would leave the object with no owner. A marked object that another owner keeps alive blocks nothing.
- **Can a confirmed deletion be stopped?** No. It has to cover exactly the previewed set, and an agent's cleanup can't be undone. So it's too late to protect a doomed object, or to change its owners or its steps.
- **Should the first admin be refused a stored token?** It isn't. That account can then have two: replacing the stored one doesn't end ADMIN_TOKEN, and changing ADMIN_TOKEN doesn't end the stored one. Refusing would leave one way to revoke it, but lock out anyone who uses a stored one today.
- **Should an object's owners be limited?** They aren't, since the spec gives no number. But an object with about 50,000 makes each of its owners too large to delete, and registering one with 130,000 holds up other changes for about 15 s.
- **Should a stall's pages be in a fixed order?** They put the due steps first, so a step that comes due between two pages can be on neither. Reading again from the first page shows it. Ordering by id would miss none, but could leave the due steps on a late page.

## Rules that must always hold
1. A cascade never removes an object that has a surviving owner.
2. A cascade never removes an object that has a protection mark.
3. An owner disappears only after its doomed dependents and its own cleanup are finished.
4. A confirmed deletion covers exactly the previewed set, or it is refused.
5. A deletion never stalls without a reason: what can go is gone, and whatever stays names the unfinished steps at or below it.
6. Only the agent that a step names can confirm it, and only operators change the inventory.
7. Once a stored token has been replaced, nothing more is saved with it, even by a request that was already waiting.

## Other rules
- An owner that's already doomed keeps nothing alive. If a second deletion takes a shared object's last live owner, it covers that object, and the first deletion's owner waits for it too if it's still there. That owner's steps stop being due until the object has gone.
- A step is due once its object is doomed and has no doomed dependents left. It can't be confirmed earlier. One object's steps are done in any order.
- A step never times out, and can't be skipped. If its agent is lost, an admin can give that account a new token.
- A preview reserves nothing, and doesn't expire. Only a change to the set of objects makes it stale, and not one to their steps.
- A blocked preview lists as `doomed` what would go once its blockers were cleared, so that includes the marked objects. Its `confirmation` is refused until then.
- An object that loses its last owner by an operator's unlinking stays, with all that it owns.
- Nothing may own itself, however indirectly, and a doomed object can't gain dependents.
- An object's kind, namespace and name never change, and are unique together. Removing it frees the name, but never the id. The record of a deletion is kept for good.
- A kind or a name has up to 253 bytes, and a namespace 63, with no byte below a space. An object has up to 100 steps. A request's body has up to 1 MiB.
- A cascade has up to 50,000 objects, links and steps in all, counting what it spares. A larger one has to be split by unlinking. The largest takes about ten seconds to confirm, and other changes wait meanwhile. If enough of them queue to take all of a copy's connections, so do its previews and other reads of several statements.
- The objects of running deletions that would come to wait for a new one have that limit too, between them, with their links and steps. Over it, the new one can't be previewed or confirmed until enough of them have gone, or been unlinked from it.
