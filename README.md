# Cascading Cleanup Planner

A cluster inventory on Postgres that previews and carries out deletions through shared ownership links. Operators register objects with their owners, protection marks and cleanup steps. A deletion takes an object and all that would lose its last owner, and removes them from the bottom up as agents confirm their steps. An agent can report that a step failed, and an operator can retry it or hand it to another agent. NOTES.md has the rules, and the choices made where SPEC.md is silent.

## Running it
Postgres 14 or later has to be installed.

    export ADMIN_TOKEN=$(openssl rand -hex 16)
    stet run        # serves http://127.0.0.1:8080, on a development database
    stet release    # builds out/, which runs on the database that DATABASE_URL names

HOST and PORT say where it listens, and HOSTS lists the names that it answers to. Any number of copies can share a database. A build from before accounts could be removed won't start on a database that this one has migrated. One that's still running can't add accounts, and takes removed agents for current ones, so stop it before removing any. One from before confirmations had `step_ids` still starts, but it refuses those, takes one without them, ignores unknown parameters and lets any admin take the first admin's token. So replace all of the copies together.

In another shell with the same ADMIN_TOKEN, and with an empty database:

```sh
call() { curl -s "127.0.0.1:8080$3" -X "$2" -H "Authorization: Bearer $1" ${4:+--json "$4"}; echo; }

# An agent, and two applications. One has a disk, and they share a config.
call $ADMIN_TOKEN POST /accounts '{"name": "storage", "role": "agent"}'
AGENT=$(call $ADMIN_TOKEN POST /accounts/2/token | cut -d '"' -f 4)
call $ADMIN_TOKEN POST /objects '{"kind": "App", "name": "web"}'
call $ADMIN_TOKEN POST /objects '{"kind": "App", "name": "api"}'
call $ADMIN_TOKEN POST /objects '{"kind": "Config", "name": "tls", "owner_ids": [1, 2]}'
call $ADMIN_TOKEN POST /objects '{"kind": "Volume", "name": "disk", "owner_ids": [1],
  "steps": [{"name": "snapshot", "agent": "storage"}]}'

call $ADMIN_TOKEN GET /objects/1/preview     # disk and web are doomed, and api keeps tls
call $ADMIN_TOKEN POST /deletions '{"root_id": 1, "object_ids": [1, 4], "step_ids": [1]}'
call $ADMIN_TOKEN GET /deletions/1/stall     # it's waiting for the snapshot

call $AGENT GET /steps/due
call $AGENT PUT /steps/1/confirmation
call $ADMIN_TOKEN GET /deletions/1           # it has finished
```

## Routes
Each takes a bearer token, apart from `GET /healthz`. An admin may also do all that an operator may.

| Who | Route | What it does |
|-|-|-|
| Admin | `POST /accounts` | Adds an account from a `name` and a `role`: `agent`, `operator` or `admin` |
| | `POST /accounts/:id/token` | Gives it a new token, and ends the last one that this gave. Only the first admin, whose id is 1, may ask for the first admin's. ADMIN_TOKEN works until the setting is changed |
| | `DELETE /accounts/:id` | Removes any account but the first admin's, for good, and frees its name. An agent's unfinished steps stay, and are stuck once their objects are doomed |
| Operator | `GET /accounts` | Lists the accounts that haven't been removed |
| | `POST /objects` | Registers a `kind` and a `name`, with an optional `namespace`, `is_protected`, `owner_ids` and `steps` |
| | `GET /objects` | Lists objects, by `kind`, `namespace`, `name` or `owner_id` |
| | `GET /objects/:id` | Shows one with its owners, its steps and its `state`, `live` or `doomed` |
| | `PUT` or `DELETE /objects/:id/protection` | Sets or lifts its mark |
| | `PUT` or `DELETE /objects/:id/owners/:owner_id` | Adds or removes an owner |
| | `POST /objects/:id/steps` | Adds a step from a `name` and an `agent`, which is an account's name |
| | `DELETE /objects/:id/steps/:step_id` | Removes a step |
| | `GET /objects/:id/preview` | Shows the `doomed` with their `steps`, the `spared` with the owners that they're `kept_by`, the `blockers` with their `reasons`, and a `confirmation` |
| | `POST /deletions` | Starts a deletion. The body is a preview's `confirmation`: its `root_id`, and in any order the doomed `object_ids` and their `step_ids` |
| | `GET /deletions`, `GET /deletions/:id` | Shows progress. The list takes a `status`, `running` or `finished` |
| | `GET /deletions/:id/objects` | Lists all that it covers, including what's been removed |
| | `GET /deletions/:id/stall`, `GET /objects/:id/stall` | Names the unfinished steps at and below it, with their agents and objects. Those that are stuck come first, and then those that are due |
| | `GET /steps/stuck` | Lists the stuck steps of all deletions |
| | `POST /steps/:id/retry` | Clears a step's failure and its count |
| | `POST /steps/:id/handover` | Gives a doomed object's step to another `agent`, for a `reason`, and clears its failure |
| | `POST /deletions/:id/retry` | Retries each step in its stall that has a failure, and gives their `count` |
| | `POST /deletions/:id/handover` | Hands each step in its stall that belongs to `from` to an `agent`, for a `reason`, and gives their `count`. `from` may name a removed agent |
| | `GET /steps/:id/history` | Lists each `failure`, `retry`, `handover` and `confirmation`, oldest first, with its `type`, `by`, `at` and any `reason`. A handover has `from` and `agent` too |
| Agent | `GET /steps/due` | Lists the agent's steps that can be done now, apart from those that are resting or stuck |
| | `PUT /steps/:id/confirmation` | Confirms one, and removes all that was only waiting for it. It's safe to repeat |
| | `POST /steps/:id/failures` | Reports that a due one failed, for a `reason`. It rests for `retry_in` seconds. Without that, or from its fifth failure, it's stuck |

In a stall, a due list or the stuck list, a step that has failed since it was last retried or handed over has a `failure`, with the latest `reason`, the `count`, `is_stuck`, and `retry_at` unless it's stuck. A removed agent's step always has one, and is stuck until it's handed over.

A list has `items`, and a `next` to pass as `after` if there's more. Its `limit` is 500 at most. A change that's sent again with the same `Idempotency-Key` header isn't made twice, apart from a new token.

Changes take turns. Every change has two minutes, for its wait and its work together, and then gets 503. So give a client a longer timeout than that, and send a mark or a removal again if it gets 503, since a later change may still get its turn.

Every route but `/healthz` refuses a query parameter that it doesn't take with 400, and names it in the `error`. So there's no dry run but a preview. A change that takes no body accepts only none or `{}`. A 401 or a 403 comes before either refusal.

A refusal is JSON, with an `error` and often a `code`. With 409 that's `blocked`, `preview_changed`, `doomed`, `owner_doomed`, `not_due`, `confirmed`, `not_failed`, `not_doomed`, `same_agent`, `cycle`, `name_taken` or `first_admin`. With 422 it's `unknown_owner`, `unknown_agent`, `too_many_steps` or `cascade_too_large`.

## Removing an admin who isn't trusted
Removal ends that admin's own token. But it could have taken a token for any other account but the first admin's, or added accounts, and those go on working. So afterward, as the first admin:
1. Change ADMIN_TOKEN on every copy, if they may have known it.
2. Replace the first admin's stored token, by `POST /accounts/1/token`. They may have seen it, or taken it from an older build, which let any admin do so. Changing ADMIN_TOKEN doesn't end it.
3. Remove each account in `GET /accounts` that you don't know, and replace every other admin's token. Until that's done, a token that they kept can take more. So repeat it until there's no new account, and each token that you were given still works.
4. Replace every operator's and agent's token.

## What's proved, checked and tested
**Proved.** The proofs cover the decisions that the server makes from what it has loaded, and which of its functions each route calls. They stop at the SQL: that the right rows are loaded and saved is only tested, apart from the checks at run time below.

Deleting:
- A cascade is worked out from the objects, owners, marks and steps just as they were loaded, with none lost, changed or added.
- It dooms its root and each object whose live owners are all doomed, and nothing else. An object that loses an owner and isn't doomed is spared, and is kept by exactly its other live owners. That a preview shows these answers is only tested.
- A deletion starts only if the operator named exactly the doomed objects and exactly their steps, and none of those objects has a protection mark or a surviving owner. It's started once, for that root and those objects, and only by `POST /deletions`. That the route accepts every such request within the size limits is only tested.
- A doomed object is chosen for removal just when its steps are finished and each of its doomed dependents is chosen too. Finding the unfinished steps and the dependents is only tested.
- Starting a deletion and finishing a step both call the code that removes objects, and no other route does. That this code makes the choice above, for the right objects, and removes just the chosen ones is only tested.

Failures and rescues:
- A report that succeeds records one failure, with the agent's reason, and no other route records one. The step rests as long as the agent asked, or is stuck if it gave no time or this is the fifth failure or later. The report first has to find a due step. That this is the reported step, with the right count of failures, is only tested.
- No step is handed from an agent to itself.
- A deletion's retry or handover answers with the number of steps that it chose to change. Choosing them is only tested.

Tokens:
- The token route's check of an admin passes just when the account isn't the first admin's, or the caller is the first admin. No other route calls the function that sends a token. That the new one is saved for that account alone is only tested.

Taking turns:
- A change waits for its turn before it writes, and before it reads anything but who its caller is. It then checks the caller's token again, and stops if that check fails. The lock, the check and how long a change waits are only tested.

**Checked at run time.** Loaded objects are checked to be in order, with owners first. Whichever route sends it, Postgres refuses a change that:
- dooms an object that has a mark or a live owner, even if it removes it at once
- removes an object outside a deletion, or while it has an unfinished step or a doomed dependent, or brings one back
- leaves a deletion covering anything but the set that it recorded when it was confirmed, or alters that record. A deletion from before those sets were recorded is held to its root and its count
- adds or removes a doomed object's step, gives it a dependent, or takes away one of its owners
- confirms a step that isn't due, or changes one that's confirmed
- changes a step's agent or its failure without adding that to its history, or alters or removes an entry
- records a failure of a step that isn't due or in the name of anyone but its agent, a retry of a step with no failure, or a handover of a live object's step or to anyone but another agent
- removes the first admin, leaves a removed account with a token, alters one or brings it back, or deletes any account's row or changes its id

**Only tested:**
- the SQL that loads a cascade, finds what holds an object, and saves the approved set and the outcome
- that all that can go is gone, so a deletion never stalls without a step to name
- that a due step is always offered to one agent, resting or listed as stuck, even once its agent is removed, and how its failures are counted
- that each route refuses a parameter or a body that it doesn't take, though the compiler keeps a handler from being added without that check
- the replies, including previews, stalls, due steps, histories and a deletion's counts
- that recorded times are in the order of the changes, the limits on a cascade's size, and that the cost of registering and deleting stays in proportion when Postgres's statistics are old, however refusals fall
- that links form no cycle, and the lock itself
- who may call what and confirm which step, even after a handover, though the compiler keeps a route from taking a caller of any role unless it's in src/cleanup.stet
- that the second check of a token refuses one that was replaced, or whose account was removed
- that a removed account isn't listed and can't be given a step, and that its steps and histories are still shown
- that a token isn't stored, and that no reply to another operator or agent depends on it

Tests compare the server with a plain model, on inventories of six objects with two agents, stale previews, failures, rescues and removed agents. Others call every route with stray parameters and bodies, hold each change up for two minutes, race each kind of edit against a deletion, an agent against a handover and admins against their removal, inject crashes and lost replies, and send bad writes straight to the database. The simulations try only some of the orders and faults. The scripts in test/ need Python 3 and psql. They race two copies of the built server, queue edits behind a deletion, an agent's changes behind a handover and changes behind their token's replacement or an account's removal, run the largest cascades, alone and overlapping, and rescue the one with the most steps.
