# Cascading Cleanup Planner

Deleting one application from a container cluster can take hundreds of other objects with it. This HTTP service keeps an inventory of those objects in Postgres, shows what a deletion would do, and then carries it out from the bottom up.

Operators register objects with their owners, protection marks and cleanup steps, and they preview and confirm deletions. Agents are the programs that do the cleanup, such as taking a disk's last snapshot. Each step names the agent that has to confirm it. Admins manage the accounts of both.

## Terms
- A **cascade** is the object that an operator wants to delete, called its root, and everything below it.
- A deletion **dooms** its root, and each object that would lose its last live owner. A **doomed** object is removed once its own steps are finished and its doomed dependents have gone. Until it's doomed, an object is **live**.
- An object is **spared** if it would lose an owner, but another live owner keeps it.
- A **blocker** is an object that stops a deletion from starting. It would be doomed but has a protection mark, or it's the root and still has a live owner.
- An unfinished step is **due** when its object is doomed and has no doomed dependents left. It's then offered to its agent, unless it's resting or stuck.
- A step is **resting** if its agent has reported a failure and given a time to try again, which hasn't come yet.
- A step is **stuck** if it won't be offered until an operator retries it or hands it to another agent. That happens after a failure with no time to try again, and from the fifth failure. A doomed object's step is also stuck if its agent has been removed, and then only a handover helps.
- The **stall** of a deletion or of a doomed object is the list of unfinished steps that it's waiting for, at and below it.

NOTES.md has the rules that must always hold, and the finer points that this page leaves out.

## Running it
Postgres 14 or later has to be installed.

    export ADMIN_TOKEN=$(openssl rand -hex 16)
    stet run        # serves http://127.0.0.1:8080, on a development database

ADMIN_TOKEN signs in the first admin. To deploy the service, run `stet release`, which builds out/ to run on the database that DATABASE_URL names. HOST and PORT say where it listens, and HOSTS lists the names that it answers to. Any number of copies can share a database.

## A first deletion
Run these in another shell that has the same ADMIN_TOKEN, while the database is still empty. They add an agent and two applications. `web` has a disk that needs a snapshot, and shares a config with `api`.

```sh
call() { curl -s "127.0.0.1:8080$3" -X "$2" -H "Authorization: Bearer $1" ${4:+--json} ${4:+"$4"}; echo; }

call $ADMIN_TOKEN POST /accounts '{"name": "storage", "role": "agent"}'
AGENT=$(call $ADMIN_TOKEN POST /accounts/2/token | cut -d '"' -f 4)
call $ADMIN_TOKEN POST /objects '{"kind": "App", "name": "web"}'
call $ADMIN_TOKEN POST /objects '{"kind": "App", "name": "api"}'
call $ADMIN_TOKEN POST /objects '{"kind": "Config", "name": "tls", "owner_ids": [1, 2]}'
call $ADMIN_TOKEN POST /objects '{"kind": "Volume", "name": "disk", "owner_ids": [1],
  "steps": [{"name": "snapshot", "agent": "storage"}]}'

call $ADMIN_TOKEN GET /objects/1/preview
```

The preview says that deleting `web` would doom `disk` too, that `api` would keep `tls`, and that nothing blocks it:

```json
{
  "doomed": [
    {"id": 4, "kind": "Volume", "namespace": "", "name": "disk", "is_protected": false,
     "state": "live", "steps": [{"id": 1, "name": "snapshot", "agent": "storage"}]},
    {"id": 1, "kind": "App", "namespace": "", "name": "web", "is_protected": false,
     "state": "live", "steps": []}
  ],
  "spared": [
    {"id": 3, "kind": "Config", "namespace": "", "name": "tls", "is_protected": false,
     "state": "live", "kept_by": [2]}
  ],
  "blockers": [],
  "confirmation": {"root_id": 1, "object_ids": [1, 4], "step_ids": [1]}
}
```

Send its `confirmation` back to start the deletion, which can't be stopped after that. Then ask what it's waiting for.

```sh
call $ADMIN_TOKEN POST /deletions '{"root_id": 1, "object_ids": [1, 4], "step_ids": [1]}'
call $ADMIN_TOKEN GET /deletions/1/stall
```

The stall names the snapshot:

```json
{
  "items": [
    {"id": 1, "name": "snapshot", "agent": "storage", "is_due": true, "deletion_id": 1,
     "object_id": 4, "object_kind": "Volume", "object_namespace": "", "object_name": "disk"}
  ]
}
```

The agent finds its step and confirms it. That removes `disk` and then `web`, so the deletion's `status` is `finished`.

```sh
call $AGENT GET /steps/due
call $AGENT PUT /steps/1/confirmation
call $ADMIN_TOKEN GET /deletions/1
```

## Routes
Each route takes a bearer token, apart from `GET /healthz`. An admin may also do all that an operator may.

| Who | Route | What it does |
|-|-|-|
| Admin | `POST /accounts` | Adds an account from a `name` and a `role`: `agent`, `operator` or `admin` |
| | `POST /accounts/:id/token` | Gives it a new token, and ends the last one that this gave. Only the first admin, whose id is 1, may ask for the first admin's. ADMIN_TOKEN works until the setting is changed |
| | `DELETE /accounts/:id` | Removes any account but the first admin's, for good, and frees its name. An agent's unfinished steps stay, and are stuck once their objects are doomed |
| Operator | `GET /accounts` | Lists the accounts that haven't been removed |
| | `POST /objects` | Registers a `kind` and a `name`, with an optional `namespace`, `is_protected`, `owner_ids` and `steps` |
| | `GET /objects` | Lists objects, by `kind`, `namespace`, `name` or `owner_id` |
| | `GET /objects/:id` | Shows one with its owners, its steps and its `state`, `live` or `doomed` |
| | `PUT` or `DELETE /objects/:id/protection` | Sets or lifts its mark |
| | `PUT` or `DELETE /objects/:id/owners/:owner_id` | Adds or removes an owner |
| | `POST /objects/:id/steps` | Adds a step from a `name` and an `agent`, which is an account's name |
| | `DELETE /objects/:id/steps/:step_id` | Removes a step |
| | `GET /objects/:id/preview` | Shows the `doomed` with their `steps`, the `spared` with the owners that they're `kept_by`, the `blockers` with their `reasons`, and a `confirmation` |
| | `POST /deletions` | Starts a deletion. The body is a preview's `confirmation`: its `root_id`, and in any order the doomed `object_ids` and their `step_ids` |
| | `GET /deletions`, `GET /deletions/:id` | Shows progress. The list takes a `status`, `running` or `finished` |
| | `GET /deletions/:id/objects` | Lists all that it covers, including what's been removed |
| | `GET /deletions/:id/stall`, `GET /objects/:id/stall` | Names the unfinished steps at and below it, with their agents and objects. Those that are stuck come first, and then those that are due |
| | `GET /steps/stuck` | Lists the stuck steps of all deletions |
| | `POST /steps/:id/retry` | Clears a step's failure and its count |
| | `POST /steps/:id/handover` | Gives a doomed object's step to another `agent`, for a `reason`, and clears its failure |
| | `POST /deletions/:id/retry` | Retries each step in its stall that has a failure, and gives their `count` |
| | `POST /deletions/:id/handover` | Hands each step in its stall that belongs to `from` to an `agent`, for a `reason`, and gives their `count`. `from` may name a removed agent |
| | `GET /steps/:id/history` | Lists each `failure`, `retry`, `handover` and `confirmation`, oldest first, with its `type`, `by`, `at` and any `reason`. A handover has `from` and `agent` too |
| Agent | `GET /steps/due` | Lists the agent's steps that can be done now, apart from those that are resting or stuck |
| | `PUT /steps/:id/confirmation` | Confirms one, and removes all that was only waiting for it. It's safe to repeat |
| | `POST /steps/:id/failures` | Reports that a due one failed, for a `reason`. It rests for `retry_in` seconds. Without that, or from its fifth failure, it's stuck |

In a stall, a due list or the stuck list, a step that has failed since it was last retried or handed over has a `failure`, with the latest `reason`, the `count`, `is_stuck`, and `retry_at` unless it's stuck. A removed agent's step always has one, and is stuck until it's handed over.

A list has `items`, and a `next` to pass as `after` if there's more. A change that's sent again with the same `Idempotency-Key` header isn't made twice, apart from a new token.

Every route but `/healthz` refuses a query parameter that it doesn't take with 400, and names it in the `error`. So there's no dry run but a preview. A change that takes no body accepts only none or `{}`. A 401 or a 403 comes before either refusal.

## Refusals
A refusal is JSON, with an `error` and often a `code`.

| Status | Code | Why |
|-|-|-|
| 400 | `unknown_name` | The body has a field that the route doesn't take, which `field` names. |
| 409 | `blocked` | The deletion has a blocker. |
| | `preview_changed` | The deletion would cover other objects or steps than the confirmation names. |
| | `doomed` | The object is already being deleted. |
| | `owner_doomed` | The new owner is being deleted. |
| | `cycle` | The object would own itself, however indirectly. |
| | `name_taken` | Another account has that name, or another object of that kind and namespace, or another step of that object. |
| | `not_due` | The step isn't due, so it can't be confirmed or reported. |
| | `confirmed` | The step is already finished. |
| | `not_failed` | The step has no reported failure to retry. |
| | `not_doomed` | The step's object is live, so it can't be handed over. |
| | `same_agent` | The handover is from an agent to itself. |
| | `first_admin` | The first admin can't be removed. |
| | `key_reused` | The `Idempotency-Key` was used for a different request. |
| | `already_done` | The change was made under that key, but its reply can't be given again, as when the step that it added has been removed. |
| 422 | `unknown_owner` | An owner isn't in the inventory. |
| | `unknown_agent` | No agent has that name. |
| | `too_many_steps`, `cascade_too_large` | The request is over a limit below. |

## Limits
Sizes:
- A kind or a name has 1 to 253 bytes, and a namespace up to 63, with no byte below a space.
- A reason has 1 to 1,000 bytes of any text but a NUL. A `retry_in` is 1 to 86,400 whole seconds.
- An object has up to 100 steps. A request's body has up to 1 MiB, and a list's `limit` is 1 to 500.
- A cascade has up to 50,000 objects, links and steps in all, counting what it spares. A larger one has to be split by unlinking.
- The objects of running deletions that would come to wait for a new one have that limit too, between them, with their links and steps. Over it, the new one can't be previewed or confirmed until enough of them have gone, or been unlinked from it.
- An object's owners aren't limited, but one with about 50,000 makes each of them too large to delete.

Changes take turns. Every change has two minutes, for its wait and its work together, and then gets 503. So give a client a longer timeout than that, and send a mark or a removal again if it gets 503, since a later change may still get its turn. These are the slow changes, which hold up all the others:
- The largest cascade takes about ten seconds to confirm, and as long to retry or hand over. If enough changes queue to take all of a copy's connections, its previews and other reads of several statements wait too.
- A deletion's retry or handover has no size limit, and its stall can grow with later deletions' steps. One of 196,000 steps took 40 s. At that rate, one of over half a million would run out of time and change nothing, so the later deletions would have to be rescued first.
- Confirming a step usually takes about 4 ms, but costs more under an owner that spares many objects, or below a long chain. It took 25 ms under an owner that spared 10,000, and 0.2 s at the bottom of a chain of 16,000.
- Registering an object with 130,000 owners takes about 15 s.

The service gives no warning of these:
- `/healthz` gets 200 while the database is away, though other routes get 503. So it won't tell a load balancer to drop a copy that has lost its database.
- An object and a preview show a removed agent's step like any other. It only shows as stuck once its object is doomed, and by then the deletion can't be stopped.

## Upgrading
The server migrates its database as it starts. Replace all of the copies together, because older builds behave differently:
- A build from before accounts could be removed won't start on a database that this one has migrated. One that's still running can't add accounts, and takes removed agents for current ones, so stop it before removing any.
- A build from before confirmations had `step_ids` still starts. But it refuses those, takes a confirmation without them, ignores unknown parameters and lets any admin take the first admin's token.

## Restoring a backup
A restore brings back the accounts that were removed after the backup, with the tokens that they had. It also gives ids out again, so an old `confirmation` can delete another object that now has the same id. Before you let callers back in:
1. Move the ids on, past any that may have been given out since the backup. This skips a million of each kind:

       select setval(ids, nextval(ids) + 1000000)
       from unnest('{account_id_seq, object_id_seq, step_id_seq, deletion_id_seq}'::regclass[]) ids;

2. Repeat each removal of an account since the backup, and replace again each token that was replaced since.

## Removing an admin who isn't trusted
Removal ends that admin's own token. But it could have taken a token for any other account but the first admin's, or added accounts, and those go on working. So afterward, as the first admin:
1. Change ADMIN_TOKEN on every copy, if they may have known it.
2. Replace the first admin's stored token, by `POST /accounts/1/token`. They may have seen it, or taken it from an older build, which let any admin do so. Changing ADMIN_TOKEN doesn't end it.
3. Remove each account in `GET /accounts` that you don't know, and replace every other admin's token. Until that's done, a token that they kept can take more. So repeat it until there's no new account, and each token that you were given still works.
4. Replace every operator's and agent's token.

## What's proved, checked and tested
**Proved.** The proofs cover the decisions that the server makes from what it has loaded, and which of its functions each route calls. They stop at the SQL: that the right rows are loaded and saved is only tested, apart from the checks at run time below.

Deleting:
- A cascade is worked out from the objects, owners, marks and steps just as they were loaded, with none lost, changed or added.
- It dooms its root and each object whose live owners are all doomed, and nothing else. An object that loses an owner and isn't doomed is spared, and is kept by exactly its other live owners. That a preview shows these answers is only tested.
- A deletion starts only if the operator named exactly the doomed objects and exactly their steps, and none of those objects has a protection mark or a surviving owner. It's started once, for that root and those objects, and only by `POST /deletions`. That the route accepts every such request within the size limits is only tested.
- A doomed object is chosen for removal just when its steps are finished and each of its doomed dependents is chosen too. Finding the unfinished steps and the dependents is only tested.
- Starting a deletion and finishing a step both call the code that removes objects, and no other route does. That this code makes the choice above, for the right objects, and removes just the chosen ones is only tested.

Failures and rescues:
- A report that succeeds records one failure, with the agent's reason, and no other route records one. The step rests as long as the agent asked, or is stuck if it gave no time or this is the fifth failure or later. The report first has to find a due step. That this is the reported step, with the right count of failures, is only tested.
- No step is handed from an agent to itself.
- A deletion's retry or handover answers with the number of steps that it chose to change. Choosing them is only tested.

Tokens:
- The token route's check of an admin passes just when the account isn't the first admin's, or the caller is the first admin. No other route calls the function that sends a token. That the new one is saved for that account alone is only tested.

Taking turns:
- A change waits for its turn before it writes, and before it reads anything but who its caller is. It then checks the caller's token again, and stops if that check fails. The lock, the check and how long a change waits are only tested.

**Checked at run time.** Loaded objects are checked to be in order, with owners first. Whichever route sends it, Postgres refuses a change that:
- dooms an object that has a mark or a live owner, even if it removes it at once
- removes an object outside a deletion, or while it has an unfinished step or a doomed dependent, or brings one back
- leaves a deletion covering anything but the set that it recorded when it was confirmed, or alters that record. A deletion from before those sets were recorded is held to its root and its count
- adds or removes a doomed object's step, gives it a dependent, or takes away one of its owners
- confirms a step that isn't due, or changes one that's confirmed
- changes a step's agent or its failure without adding that to its history, or alters or removes an entry
- records a failure of a step that isn't due or in the name of anyone but its agent, a retry of a step with no failure, or a handover of a live object's step or to anyone but another agent
- removes the first admin, leaves a removed account with a token, alters one or brings it back, or deletes any account's row or changes its id

**Only tested:**
- the SQL that loads a cascade, finds what holds an object, and saves the approved set and the outcome
- that all that can go is gone, so a deletion never stalls without a step to name
- that a due step is always offered to one agent, resting or listed as stuck, even once its agent is removed, and how its failures are counted
- that each route refuses a parameter or a body that it doesn't take, though the compiler keeps a handler from being added without that check
- the replies, including previews, stalls, due steps, histories and a deletion's counts
- that recorded times are in the order of the changes, the limits on a cascade's size, and that the cost of registering and deleting stays in proportion when Postgres's statistics are old, however refusals fall
- that links form no cycle, and the lock itself
- who may call what and confirm which step, even after a handover, though the compiler keeps a route from taking a caller of any role unless it's in src/cleanup.stet
- that the second check of a token refuses one that was replaced, or whose account was removed
- that a removed account isn't listed and can't be given a step, and that its steps and histories are still shown
- that a token isn't stored, and that no reply to another operator or agent depends on it

Tests compare the server with a plain model, on inventories of six objects with two agents, stale previews, failures, rescues and removed agents. Others call every route with stray parameters and bodies, hold each change up for two minutes, race each kind of edit against a deletion, an agent against a handover and admins against their removal, inject crashes and lost replies, and send bad writes straight to the database. The simulations try only some of the orders and faults. The scripts in test/ need Python 3 and psql. They race two copies of the built server, queue edits behind a deletion, an agent's changes behind a handover and changes behind their token's replacement or an account's removal, run the largest cascades, alone and overlapping, and rescue the one with the most steps.
