#!/usr/bin/env python3
"""Takes a cascade with as many steps as the limits allow through each route that rescues them."""
import sys

sys.dont_write_bytecode = True
import seed
from database import sql
from service import Client, server, timed

REASON = '"\n' * 500  # as long as it can be, and JSON doubles it
HANDOVER = {"from": "storage", "agent": "spare", "reason": REASON}

with server() as port:
    storage = Client(port).add_agent("storage")
    spare = Client(port).add_agent("spare")

    ids = seed.objects(200_000, 490)
    seed.fan(ids)
    seed.many_steps_on_each(ids, 100, storage)
    deletion = f"/deletions/{Client(port).delete(ids[0])['id']}"
    assert timed("handover", Client(port).ok, "POST", f"{deletion}/handover", HANDOVER)["count"] == 49_000

    # Every due step fails. Reporting them one by one takes minutes.
    sql(f"""
        insert into step_event (step_id, type, made_by, made_at, reason)
        select id, 'failure', agent_id, now(), '{REASON}' from step where object_id > {ids[0]}
        """)
    assert timed("due", Client(port, spare.token).ok, "GET", "/steps/due")["items"] == []
    stuck = timed("stuck", Client(port).ok, "GET", "/steps/stuck")["items"]
    assert len(stuck) == 500 and stuck[0]["failure"]["reason"] == REASON
    assert timed("stall", Client(port).ok, "GET", f"{deletion}/stall")["items"][0]["failure"]["is_stuck"]

    path = f"/steps/{stuck[0]['id']}"
    timed("report", Client(port, spare.token).ok, "POST", f"{path}/failures", {"reason": REASON})
    assert timed("retry", Client(port).ok, "POST", f"{deletion}/retry")["count"] == 48_900
    assert Client(port).ok("GET", "/steps/stuck")["items"] == []
    history = timed("history", Client(port).ok, "GET", f"{path}/history")["items"]
    assert [entry["type"] for entry in history] == ["handover", "failure", "failure", "retry"]

    # The agent that has them all is removed, and a new one with its name takes them over.
    timed("removal", Client(port).ok, "DELETE", f"/accounts/{spare.id}")
    assert len(timed("stuck", Client(port).ok, "GET", "/steps/stuck")["items"]) == 500
    namesake = Client(port).add_agent("spare")
    adoption = {**HANDOVER, "from": "spare"}
    assert timed("handover", Client(port).ok, "POST", f"{deletion}/handover", adoption)["count"] == 49_000
    assert Client(port).ok("GET", "/steps/stuck")["items"] == []
    assert len(timed("due", Client(port, namesake.token).ok, "GET", "/steps/due")["items"]) == 500
