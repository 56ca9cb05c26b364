#!/usr/bin/env python3
"""Queues each kind of change behind the replacement of the token that it was sent with.

The token is still good when the change arrives, so the change is only refused if it looks again
after it has had its turn.
"""
import sys

sys.dont_write_bytecode = True
from database import saved_rows
from service import Client, server
from turns import queue_behind

with server(0) as first, server(1) as second:
    admin = Client(first)
    dns, ann = admin.add_agent("dns"), admin.add_account("ann", "admin")
    spare = admin.add_agent("spare")
    tokens = {account.id: account.token for account in [dns, ann]}
    registered = admin.add("web", steps=[{"name": "drain", "agent": "dns"}])
    web, drain = registered["id"], registered["steps"][0]["id"]

    # The ids that the changes below will give out.
    eve, api, archive, deletion = spare.id + 1, web + 1, drain + 1, 1

    for account, method, path, body in [
        (ann.id, "POST", "/accounts", {"name": "eve", "role": "admin"}),
        (ann.id, "POST", f"/accounts/{eve}/token", None),
        (ann.id, "DELETE", f"/accounts/{eve}", None),
        (ann.id, "POST", "/objects", {"kind": "App", "name": "api"}),
        (ann.id, "PUT", f"/objects/{web}/protection", None),
        (ann.id, "DELETE", f"/objects/{web}/protection", None),
        (ann.id, "PUT", f"/objects/{api}/owners/{web}", None),
        (ann.id, "DELETE", f"/objects/{api}/owners/{web}", None),
        (ann.id, "POST", f"/objects/{web}/steps", {"name": "archive", "agent": "dns"}),
        (ann.id, "DELETE", f"/objects/{web}/steps/{archive}", None),
        (ann.id, "POST", "/deletions", admin.preview(web)["confirmation"]),
        (dns.id, "POST", f"/steps/{drain}/failures", {"reason": "broken"}),
        (ann.id, "POST", f"/steps/{drain}/retry", None),
        (dns.id, "POST", f"/steps/{drain}/failures", {"reason": "still broken"}),
        (ann.id, "POST", f"/deletions/{deletion}/retry", None),
        (ann.id, "POST", f"/steps/{drain}/handover", {"agent": "spare", "reason": "away"}),
        (ann.id, "POST", f"/deletions/{deletion}/handover",
         {"from": "spare", "agent": "dns", "reason": "back"}),
        (dns.id, "PUT", f"/steps/{drain}/confirmation", None),
    ]:
        before = saved_rows(account, "token_hash")
        replacement, (status, refusal) = queue_behind(
            (admin, "POST", f"/accounts/{account}/token"),
            (Client(second, tokens[account]), method, path, body))
        tokens[account] = replacement["token"]
        assert status == 401, (method, path, status, refusal)

        # Nothing was saved, and only the token was wrong.
        assert saved_rows(account, "token_hash") == before, (method, path)
        Client(second, tokens[account]).ok(method, path, body)
