#!/usr/bin/env python3
"""Queues changes behind an account's removal, through two copies of the server.

The account is still there when each change arrives, so the change is only refused if it looks
after it has had its turn.
"""
import sys
from concurrent.futures import ThreadPoolExecutor

sys.dont_write_bytecode = True
from service import ADMIN_TOKEN, Client, lock_held, server, sql


def saved_rows(removed_id):
    tables = [f"(select * from account where id <> {removed_id})", "object", "link", "step",
              "step_event", "deletion"]
    return [sql(f"select saved::text from {table} saved order by 1") for table in tables]


def refused_behind_removal(account, changes):
    before = saved_rows(account)
    with lock_held() as wait_for_queue:
        removal = pool.submit(Client(first).ok, "DELETE", f"/accounts/{account}")
        wait_for_queue(1)
        replies = [pool.submit(Client(second, token).call, *call) for _, token, *call in changes]
        wait_for_queue(1 + len(changes))

    removal.result()
    for (status, _, *call), reply in zip(changes, replies):
        assert reply.result()[0] == status, (call, reply.result())
    assert saved_rows(account) == before


with server(0) as first, server(1) as second, ThreadPoolExecutor(8) as pool:
    admin = Client(first)
    dns, storage = admin.add_agent("dns"), admin.add_agent("storage")
    ann = admin.add_account("ann", "admin")
    steps = [{"name": "drain", "agent": "dns"}, {"name": "wipe", "agent": "storage"}]
    web, api = admin.add("web", steps=steps), admin.add("api")["id"]
    drain, wipe = (step["id"] for step in web["steps"])
    deletion = admin.delete(web["id"])["id"]
    to_dns = {"agent": "dns", "reason": "away"}

    refused_behind_removal(ann.id, [
        (401, ann.token, "POST", f"/accounts/{ann.id}/token"),
        (401, ann.token, "POST", "/accounts", {"name": "ann", "role": "admin"}),
        (401, ann.token, "DELETE", f"/accounts/{storage.id}"),
        (401, ann.token, "POST", "/deletions", admin.preview(api)["confirmation"]),
        (404, ADMIN_TOKEN, "POST", f"/accounts/{ann.id}/token"),
        (404, ADMIN_TOKEN, "DELETE", f"/accounts/{ann.id}"),
    ])
    refused_behind_removal(dns.id, [
        (401, dns.token, "PUT", f"/steps/{drain}/confirmation"),
        (401, dns.token, "POST", f"/steps/{drain}/failures", {"reason": "broken"}),
        (422, ADMIN_TOKEN, "POST", f"/objects/{api}/steps", {"name": "drain", "agent": "dns"}),
        (422, ADMIN_TOKEN, "POST", f"/steps/{wipe}/handover", to_dns),
        (422, ADMIN_TOKEN, "POST", f"/deletions/{deletion}/handover", {"from": "storage", **to_dns}),
    ])

    for port in [first, second]:
        assert Client(port, ann.token).call("GET", "/objects")[0] == 401
        assert Client(port, dns.token).call("GET", "/steps/due")[0] == 401
    assert [step["name"] for step in admin.ok("GET", "/steps/stuck")["items"]] == ["drain"]
