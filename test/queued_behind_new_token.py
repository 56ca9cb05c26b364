#!/usr/bin/env python3
"""Queues each kind of change behind the replacement of the token that it was sent with.

The token is still good when the change arrives, so the change is only refused if it looks again
after it has had its turn.
"""
import sys
from concurrent.futures import ThreadPoolExecutor

sys.dont_write_bytecode = True
from service import Client, lock_held, server, sql

DNS, ANN = 2, 3  # an agent and an admin


def saved_rows():
    tables = ["(select id, name, role, removed_at from account)", "object", "link", "step",
              "step_event", "deletion"]
    return [sql(f"select saved::text from {table} saved order by 1") for table in tables]


with server(0) as first, server(1) as second, ThreadPoolExecutor(2) as pool:
    admin = Client(first)
    tokens = {DNS: admin.add_agent("dns")}
    admin.ok("POST", "/accounts", {"name": "ann", "role": "admin"})
    tokens[ANN] = admin.ok("POST", f"/accounts/{ANN}/token")["token"]
    admin.add("web", steps=[{"name": "drain", "agent": "dns"}])
    admin.add_agent("spare")

    for account, method, path, body in [
        (ANN, "POST", "/accounts", {"name": "eve", "role": "admin"}),
        (ANN, "POST", "/accounts/5/token", None),
        (ANN, "DELETE", "/accounts/5", None),
        (ANN, "POST", "/objects", {"kind": "App", "name": "api"}),
        (ANN, "PUT", "/objects/1/protection", None),
        (ANN, "DELETE", "/objects/1/protection", None),
        (ANN, "PUT", "/objects/2/owners/1", None),
        (ANN, "DELETE", "/objects/2/owners/1", None),
        (ANN, "POST", "/objects/1/steps", {"name": "archive", "agent": "dns"}),
        (ANN, "DELETE", "/objects/1/steps/2", None),
        (ANN, "POST", "/deletions", {"root_id": 1, "object_ids": [1], "step_ids": [1]}),
        (DNS, "POST", "/steps/1/failures", {"reason": "broken"}),
        (ANN, "POST", "/steps/1/retry", None),
        (DNS, "POST", "/steps/1/failures", {"reason": "still broken"}),
        (ANN, "POST", "/deletions/1/retry", None),
        (ANN, "POST", "/steps/1/handover", {"agent": "spare", "reason": "away"}),
        (ANN, "POST", "/deletions/1/handover", {"from": "spare", "agent": "dns", "reason": "back"}),
        (DNS, "PUT", "/steps/1/confirmation", None),
    ]:
        before = saved_rows()
        with lock_held() as wait_for_queue:
            replacement = pool.submit(Client(first).ok, "POST", f"/accounts/{account}/token")
            wait_for_queue(1)
            change = pool.submit(Client(second, tokens[account]).call, method, path, body)
            wait_for_queue(2)

        tokens[account] = replacement.result()["token"]
        assert change.result()[0] == 401, (method, path, change.result())

        # Nothing was saved, and only the token was wrong.
        assert saved_rows() == before, (method, path)
        Client(second, tokens[account]).ok(method, path, body)
