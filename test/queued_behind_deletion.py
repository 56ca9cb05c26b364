#!/usr/bin/env python3
"""Queues each kind of edit behind a deletion of its object, through two copies of the server.

The object is still live when the edit arrives, so the edit is only refused if it looks after it has
had its turn.
"""
import sys

sys.dont_write_bytecode = True
from service import Client, server
from turns import queue_behind

with server(0) as first, server(1) as second:
    admin = Client(first)
    admin.add_agent("storage")
    api = admin.add("api")["id"]

    for number, (code, method, path, body) in enumerate([
        ("doomed", "POST", "/objects/{disk}/steps", {"name": "snapshot", "agent": "storage"}),
        ("doomed", "DELETE", "/objects/{disk}/steps/{step}", None),
        ("doomed", "PUT", "/objects/{disk}/owners/{api}", None),
        ("doomed", "DELETE", "/objects/{disk}/owners/{web}", None),
        ("doomed", "PUT", "/objects/{disk}/protection", None),
        ("owner_doomed", "PUT", "/objects/{api}/owners/{disk}", None),
    ]):
        web = admin.add(f"web-{number}")["id"]
        disk = admin.add(f"disk-{number}", [web], [{"name": "detach", "agent": "storage"}])
        path = path.format(web=web, api=api, disk=disk["id"], step=disk["steps"][0]["id"])

        deletion, (status, refusal) = queue_behind(
            (admin, "POST", "/deletions", admin.preview(web)["confirmation"]),
            (Client(second), method, path, body))
        assert status == 409 and refusal["code"] == code, (method, path, status, refusal)
        expected = dict(disk, state="doomed", deletion_id=deletion["id"])
        assert admin.ok("GET", f"/objects/{disk['id']}") == expected, (method, path)
