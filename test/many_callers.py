#!/usr/bin/env python3
"""Many callers register and clean up one application at once, through two copies of the server."""
import sys
import time
from concurrent.futures import ThreadPoolExecutor

sys.dont_write_bytecode = True
from service import Client, server

CALLERS, PODS_EACH = 16, 25

with server(0) as first, server(1) as second, ThreadPoolExecutor(CALLERS) as pool:
    ports = [first, second]
    admin = Client(first)
    agents = [admin.add_agent(f"agent-{n}") for n in range(CALLERS)]
    web, api = admin.add("web")["id"], admin.add("api")["id"]
    admin.add("config", [web, api])

    def register(n):
        operator = Client(ports[n % 2])
        steps = [{"name": "drain", "agent": f"agent-{n}"}]
        for count in range(PODS_EACH):
            pod = operator.add(f"pod-{n}-{count}", [web], steps)["id"]
            operator.add(f"disk-{n}-{count}", [pod], steps)

    def clean_up(n):
        agent = Client(ports[n % 2], agents[n].token)
        while due := agent.ok("GET", "/steps/due")["items"]:
            for step in due:
                agent.finish(step["id"])

    started = time.monotonic()
    list(pool.map(register, range(CALLERS)))
    print(f"registered in {time.monotonic() - started:.1f} s")

    deletion = Client(first).delete(web)
    assert deletion["remaining_count"] == 1 + 2 * CALLERS * PODS_EACH, deletion

    started = time.monotonic()
    list(pool.map(clean_up, range(CALLERS)))
    print(f"cleaned up in {time.monotonic() - started:.1f} s")

    admin = Client(second)
    assert admin.ok("GET", f"/deletions/{deletion['id']}")["status"] == "finished"
    assert [left["name"] for left in admin.ok("GET", "/objects")["items"]] == ["api", "config"]
