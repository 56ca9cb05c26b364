#!/usr/bin/env python3
"""Queues changes behind an account's removal, through two copies of the server.

The account is still there when each change arrives, so the change is only refused if it looks
after it has had its turn.
"""
import sys
from concurrent.futures import ThreadPoolExecutor

sys.dont_write_bytecode = True
from service import ADMIN_TOKEN, Client, lock_held, server, sql

DNS, STORAGE, ANN = 2, 3, 4  # two agents and an admin


def saved_rows(removed_id):
    tables = [f"(select * from account where id <> {removed_id})", "object", "link", "step",
              "step_event", "deletion"]
    return [sql(f"select saved::text from {table} saved order by 1") for table in tables]


def refused_behind_removal(account, changes):
    before = saved_rows(account)
    with lock_held() as wait_for_queue:
        removal = pool.submit(Client(first).ok, "DELETE", f"/accounts/{account}")
        wait_for_queue(1)
        replies = [pool.submit(Client(second, token).call, *call) for _, token, *call in changes]
        wait_for_queue(1 + len(changes))

    removal.result()
    for (status, _, *call), reply in zip(changes, replies):
        assert reply.result()[0] == status, (call, reply.result())
    assert saved_rows(account) == before


with server(0) as first, server(1) as second, ThreadPoolExecutor(8) as pool:
    admin = Client(first)
    dns, _ = admin.add_agent("dns"), admin.add_agent("storage")
    admin.ok("POST", "/accounts", {"name": "ann", "role": "admin"})
    ann = admin.ok("POST", f"/accounts/{ANN}/token")["token"]
    admin.add("web", steps=[{"name": "drain", "agent": "dns"}, {"name": "wipe", "agent": "storage"}])
    admin.add("api")
    admin.ok("POST", "/deletions", {"root_id": 1, "object_ids": [1], "step_ids": [1, 2]})
    to_dns = {"agent": "dns", "reason": "away"}

    refused_behind_removal(ANN, [
        (401, ann, "POST", f"/accounts/{ANN}/token"),
        (401, ann, "POST", "/accounts", {"name": "ann", "role": "admin"}),
        (401, ann, "DELETE", f"/accounts/{STORAGE}"),
        (401, ann, "POST", "/deletions", {"root_id": 2, "object_ids": [2], "step_ids": []}),
        (404, ADMIN_TOKEN, "POST", f"/accounts/{ANN}/token"),
        (404, ADMIN_TOKEN, "DELETE", f"/accounts/{ANN}"),
    ])
    refused_behind_removal(DNS, [
        (401, dns, "PUT", "/steps/1/confirmation"),
        (401, dns, "POST", "/steps/1/failures", {"reason": "broken"}),
        (422, ADMIN_TOKEN, "POST", "/objects/2/steps", {"name": "drain", "agent": "dns"}),
        (422, ADMIN_TOKEN, "POST", "/steps/2/handover", to_dns),
        (422, ADMIN_TOKEN, "POST", "/deletions/1/handover", {"from": "storage", **to_dns}),
    ])

    for port in [first, second]:
        assert Client(port, ann).call("GET", "/objects")[0] == 401
        assert Client(port, dns).call("GET", "/steps/due")[0] == 401
    assert [step["name"] for step in admin.ok("GET", "/steps/stuck")["items"]] == ["drain"]
