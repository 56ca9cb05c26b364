#!/usr/bin/env python3
"""Queues changes behind an account's removal, through two copies of the server.

The account is still there when each change arrives, so the change is only refused if it looks
after it has had its turn.
"""
import sys

sys.dont_write_bytecode = True
from database import saved_rows
from service import ADMIN_TOKEN, Client, server
from turns import queue_behind


def refused_behind_removal(account_id, changes):
    """Each change is the status that it should get, a token, a method, a path and any body."""
    before = saved_rows(account_id, "removed_at", "token_hash")
    _, *replies = queue_behind(
        (Client(first), "DELETE", f"/accounts/{account_id}"),
        *[(Client(second, token), *call) for _, token, *call in changes])

    for (expected, _, *call), (status, refusal) in zip(changes, replies):
        assert status == expected, (call, status, refusal)
    assert saved_rows(account_id, "removed_at", "token_hash") == before


with server(0) as first, server(1) as second:
    admin = Client(first)
    dns, storage = admin.add_agent("dns"), admin.add_agent("storage")
    ann = admin.add_account("ann", "admin")
    steps = [{"name": "drain", "agent": "dns"}, {"name": "wipe", "agent": "storage"}]
    web, api = admin.add("web", steps=steps), admin.add("api")["id"]
    drain, wipe = (step["id"] for step in web["steps"])
    deletion = admin.delete(web["id"])["id"]
    to_dns = {"agent": "dns", "reason": "away"}

    refused_behind_removal(ann.id, [
        (401, ann.token, "POST", f"/accounts/{ann.id}/token"),
        (401, ann.token, "POST", "/accounts", {"name": "ann", "role": "admin"}),
        (401, ann.token, "DELETE", f"/accounts/{storage.id}"),
        (401, ann.token, "POST", "/deletions", admin.preview(api)["confirmation"]),
        (404, ADMIN_TOKEN, "POST", f"/accounts/{ann.id}/token"),
        (404, ADMIN_TOKEN, "DELETE", f"/accounts/{ann.id}"),
    ])
    refused_behind_removal(dns.id, [
        (401, dns.token, "PUT", f"/steps/{drain}/confirmation"),
        (401, dns.token, "POST", f"/steps/{drain}/failures", {"reason": "broken"}),
        (422, ADMIN_TOKEN, "POST", f"/objects/{api}/steps", {"name": "drain", "agent": "dns"}),
        (422, ADMIN_TOKEN, "POST", f"/steps/{wipe}/handover", to_dns),
        (422, ADMIN_TOKEN, "POST", f"/deletions/{deletion}/handover", {"from": "storage", **to_dns}),
    ])

    for port in [first, second]:
        assert Client(port, ann.token).call("GET", "/objects")[0] == 401
        assert Client(port, dns.token).call("GET", "/steps/due")[0] == 401
    assert [step["name"] for step in admin.ok("GET", "/steps/stuck")["items"]] == ["drain"]
