#!/usr/bin/env python3
"""Takes the largest cascades that the limits allow through each route that reads a whole one.

They're written straight into the database, since registering them one by one takes minutes.
"""
import sys

sys.dont_write_bytecode = True
from database import seed, sql
from service import Client, server, timed

LIMIT = 50_000  # objects, links and steps


def time_deletion(root_id, expected_count):
    shown = timed("preview", Client(port).preview, root_id)
    assert len(shown["doomed"]) == expected_count and shown["doomed"][-1]["id"] == root_id
    deletion = timed("confirm", Client(port).confirm, shown)
    timed("objects", Client(port).ok, "GET", f"/deletions/{deletion['id']}/objects")
    return deletion


def confirm_one_step(deletion):
    """Returns the deletion as it is afterward."""
    path = f"/deletions/{deletion['id']}"
    step = timed("stall", Client(port).ok, "GET", f"{path}/stall")["items"][0]
    assert step["is_due"]
    assert timed("due", Client(port, agent.token).ok, "GET", "/steps/due")["items"]
    timed("step", Client(port, agent.token).finish, step["id"])
    return Client(port).ok("GET", path)


with server() as port:
    agent = Client(port).add_agent('"' * 253)
    count = LIMIT // 2

    print("one owner of all the rest")
    seed(100_000, count, f"select 100000, n from generate_series(100001, {100_000 + count - 1}) n")
    # Statistics with one owner and nothing doomed tempt Postgres into plans that take minutes.
    sql("analyze object, link, step")
    extra = Client(port).add("one too many", [100_000])["id"]
    status, refusal = Client(port).call("GET", "/objects/100000/preview")
    assert (status, refusal["code"]) == (422, "cascade_too_large")
    Client(port).ok("DELETE", f"/objects/{extra}/owners/100000")
    assert time_deletion(100_000, count)["status"] == "finished"

    print("a chain, with a step at the bottom")
    bottom = 200_000 + count - 1
    seed(200_000, count, f"select n - 1, n from generate_series(200001, {bottom}) n",
         f"select {bottom}, 'last'")
    _, refusal = timed("cycle", Client(port).call, "PUT", f"/objects/200000/owners/{bottom}")
    assert refusal["code"] == "cycle"
    deletion = time_deletion(200_000, count)
    assert deletion["remaining_count"] == count
    assert confirm_one_step(deletion)["status"] == "finished"

    print("each object owns all the later ones")
    seed(300_000, 315, """select a, b from generate_series(300000, 300314) a,
        generate_series(a + 1, 300314) b""", "select 300314, 'last'")
    assert confirm_one_step(time_deletion(300_000, 315))["status"] == "finished"

    print("a hundred steps on each object")
    seed(400_000, 490, "select 400000, n from generate_series(400001, 400489) n",
         """select n, rpad(s::text, 253, '"')
            from generate_series(400000, 400489) n, generate_series(1, 100) s""")
    assert confirm_one_step(time_deletion(400_000, 490))["remaining_count"] == 490

    print("a step on each of many objects")
    count = LIMIT // 3
    ids = f"generate_series(500001, {500_000 + count - 1}) n"
    seed(500_000, count, f"select 500000, n from {ids}", f"select n, 'drain' from {ids}")
    assert confirm_one_step(time_deletion(500_000, count))["remaining_count"] == count - 1
