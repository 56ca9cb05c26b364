#!/usr/bin/env python3
"""The times that a change records are from its own turn, so they're in the order of the changes."""
import sys
from concurrent.futures import ThreadPoolExecutor

sys.dont_write_bytecode = True
from database import sql
from service import Client, server
from turns import lock_held


def after_waiting(send, *arguments):
    """Makes a change wait for its turn, and returns a time at which it was still waiting."""
    with ThreadPoolExecutor(1) as pool:
        with lock_held() as wait_for_queue:
            change = pool.submit(send, *arguments)
            wait_for_queue(1)
            waiting_at = sql("select clock_timestamp()")
        change.result()
    return waiting_at


def is_later(column, table, time):
    return sql(f"select bool_and({column} > '{time}') from {table}") == "t"


with server() as port:
    admin = Client(port)
    agent = Client(port, admin.add_agent("dns").token)
    admin.add_agent("spare")
    web = admin.add("web")["id"]
    drain = admin.add("pod", [web], [{"name": "drain", "agent": "dns"}])["steps"][0]["id"]

    before_deletion = after_waiting(admin.confirm, admin.preview(web))
    before_report = after_waiting(agent.ok, "POST", f"/steps/{drain}/failures",
                                  {"reason": "busy", "retry_in": 1})
    before_retry = after_waiting(admin.ok, "POST", f"/steps/{drain}/retry")
    before_handover = after_waiting(admin.ok, "POST", f"/steps/{drain}/handover",
                                    {"agent": "spare", "reason": "away"})
    admin.ok("POST", f"/steps/{drain}/handover", {"agent": "dns", "reason": "back"})
    before_step = after_waiting(agent.finish, drain)
    too_early = [f"{table}.{column}" for table, column, time in [
        ("deletion", "confirmed_at", before_deletion),
        ("step_event where type = 'failure'", "made_at", before_report),
        ("step_event where type = 'failure'", "retry_at - interval '1 second'", before_report),
        ("step_event where type = 'retry'", "made_at", before_retry),
        ("step_event where type = 'handover'", "made_at", before_handover),
        ("step", "confirmed_at", before_step),
        ("object", "removed_at", before_step),
    ] if not is_later(column, table, time)]
    assert not too_early, too_early

    # An owner isn't shown as going before its dependent, or either before the step.
    assert sql("""
        select step.confirmed_at <= pod.removed_at and pod.removed_at <= web.removed_at
        from step, object pod, object web where pod.name = 'pod' and web.name = 'web'
        """) == "t"
