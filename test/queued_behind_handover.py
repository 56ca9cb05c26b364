#!/usr/bin/env python3
"""Queues an agent's changes behind the handover of its step, through two copies of the server.

The step is still the agent's when its change arrives, so the change is only refused if it looks
after it has had its turn.
"""
import itertools
import sys

sys.dont_write_bytecode = True
from service import Client, server
from turns import queue_behind

TO_SPARE = {"agent": "spare", "reason": "storage is retired"}
HANDOVERS = [
    ("POST", "/steps/{step}/handover", TO_SPARE),
    ("POST", "/deletions/{deletion}/handover", {"from": "storage", **TO_SPARE}),
]
CHANGES = [
    ("PUT", "/steps/{step}/confirmation", None),
    ("POST", "/steps/{step}/failures", {"reason": "broken"}),
]


def sent_by(client, request, ids):
    method, path, body = request
    return client, method, path.format(**ids), body


with server(0) as first, server(1) as second:
    admin = Client(first)
    storage, spare = (Client(second, admin.add_agent(name).token) for name in ["storage", "spare"])

    for number, (handover, change) in enumerate(itertools.product(HANDOVERS, CHANGES)):
        disk = admin.add(f"disk-{number}", steps=[{"name": "snapshot", "agent": "storage"}])
        deletion = admin.delete(disk["id"])
        step = disk["steps"][0]["id"]
        ids = {"step": step, "deletion": deletion["id"]}

        _, (status, refusal) = queue_behind(
            sent_by(admin, handover, ids), sent_by(storage, change, ids))
        assert status == 404, (handover, change, status, refusal)
        [offered] = spare.ok("GET", "/steps/due")["items"]
        assert offered["id"] == step and "failure" not in offered, offered

        spare.finish(step)
        history = admin.ok("GET", f"/steps/{step}/history")["items"]
        assert [(entry["type"], entry["by"]) for entry in history] == [
            ("handover", "admin"), ("confirmation", "spare")], history
