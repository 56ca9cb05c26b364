#!/usr/bin/env python3
"""Queues an agent's changes behind the handover of its step, through two copies of the server.

The step is still the agent's when its change arrives, so the change is only refused if it looks
after it has had its turn.
"""
import itertools
import sys
from concurrent.futures import ThreadPoolExecutor

sys.dont_write_bytecode = True
from service import Client, lock_held, server

TO_SPARE = {"agent": "spare", "reason": "storage is retired"}
HANDOVERS = [
    ("/steps/{step}/handover", TO_SPARE),
    ("/deletions/{deletion}/handover", {"from": "storage", **TO_SPARE}),
]
CHANGES = [
    ("PUT", "/steps/{step}/confirmation", None),
    ("POST", "/steps/{step}/failures", {"reason": "broken"}),
]

with server(0) as first, server(1) as second, ThreadPoolExecutor(2) as pool:
    admin = Client(first)
    storage, spare = (Client(second, admin.add_agent(name).token) for name in ["storage", "spare"])

    for number, (handover, change) in enumerate(itertools.product(HANDOVERS, CHANGES)):
        disk = admin.add(f"disk-{number}", steps=[{"name": "snapshot", "agent": "storage"}])
        deletion = admin.delete(disk["id"])
        step = disk["steps"][0]["id"]

        with lock_held() as wait_for_queue:
            path, body = handover
            moved = pool.submit(admin.ok, "POST", path.format(step=step, deletion=deletion["id"]), body)
            wait_for_queue(1)
            method, path, body = change
            late = pool.submit(storage.call, method, path.format(step=step), body)
            wait_for_queue(2)

        moved.result()
        assert late.result()[0] == 404, (handover, change, late.result())
        [offered] = spare.ok("GET", "/steps/due")["items"]
        assert offered["id"] == step and "failure" not in offered, offered

        spare.finish(step)
        history = admin.ok("GET", f"/steps/{step}/history")["items"]
        assert [(entry["type"], entry["by"]) for entry in history] == [
            ("handover", "admin"), ("confirmation", "spare")], history
