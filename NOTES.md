# Notes

## Open questions
- **May the object that an operator names have a surviving owner?** The spec says that a cascade never removes such an object, and makes no exception for its root. So the deletion is blocked, until the operator deletes the owner or removes the link.
- **Does a protection mark block the whole deletion, or only spare its object?** It blocks it, since sparing would leave the object with no owner. A marked object that another owner keeps alive blocks nothing.
- **Can a confirmed deletion be stopped?** No. It has to cover exactly the previewed set, and an agent's cleanup can't be undone. So it's too late to protect a doomed object, or to change its owners or its steps.

## Rules that must always hold
1. A cascade never removes an object that has a surviving owner.
2. A cascade never removes an object that has a protection mark.
3. An owner disappears only after its doomed dependents and its own cleanup are finished.
4. A confirmed deletion covers exactly the previewed set, or it is refused.
5. A deletion never stalls without a reason: what can go is gone, and whatever stays names the unfinished steps at or below it.
6. Only the agent that a step names can confirm it, and only operators change the inventory.
