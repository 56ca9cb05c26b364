#!/usr/bin/env python3
"""Takes the largest cascades that the limits allow through each route that reads a whole one."""
import sys

sys.dont_write_bytecode = True
import seed
from database import sql
from service import Client, server, timed

LIMIT = 50_000  # objects, links and steps


def time_deletion(ids):
    """Deletes the first of these objects, which has to take all the rest."""
    root_id = ids[0]
    shown = timed("preview", Client(port).preview, root_id)
    assert len(shown["doomed"]) == len(ids) and shown["doomed"][-1]["id"] == root_id
    deletion = timed("confirm", Client(port).confirm, shown)
    timed("objects", Client(port).ok, "GET", f"/deletions/{deletion['id']}/objects")
    return deletion


def confirm_one_step(deletion):
    """Returns the deletion as it is afterward."""
    path = f"/deletions/{deletion['id']}"
    step = timed("stall", Client(port).ok, "GET", f"{path}/stall")["items"][0]
    assert step["is_due"]
    assert timed("due", Client(port, agent.token).ok, "GET", "/steps/due")["items"]
    timed("step", Client(port, agent.token).finish, step["id"])
    return Client(port).ok("GET", path)


with server() as port:
    agent = Client(port).add_agent('"' * 253)

    print("one owner of all the rest")
    ids = seed.objects(100_000, LIMIT // 2)
    seed.fan(ids)
    # Statistics with one owner and nothing doomed tempt Postgres into plans that take minutes.
    sql("analyze object, link, step")
    extra = Client(port).add("one too many", [ids[0]])["id"]
    status, refusal = Client(port).call("GET", f"/objects/{ids[0]}/preview")
    assert (status, refusal["code"]) == (422, "cascade_too_large")
    Client(port).ok("DELETE", f"/objects/{extra}/owners/{ids[0]}")
    assert time_deletion(ids)["status"] == "finished"

    print("a chain, with a step at the bottom")
    ids = seed.objects(200_000, LIMIT // 2)
    seed.chain(ids)
    seed.step_on_each(ids[-1:], "last", agent)
    _, refusal = timed("cycle", Client(port).call, "PUT", f"/objects/{ids[0]}/owners/{ids[-1]}")
    assert refusal["code"] == "cycle"
    deletion = time_deletion(ids)
    assert deletion["remaining_count"] == len(ids)
    assert confirm_one_step(deletion)["status"] == "finished"

    print("each object owns all the later ones")
    ids = seed.objects(300_000, 315)
    seed.links(f"select a, b from {seed.series(ids)} a, generate_series(a + 1, {ids[-1]}) b")
    seed.step_on_each(ids[-1:], "last", agent)
    assert confirm_one_step(time_deletion(ids))["status"] == "finished"

    print("a hundred steps on each object")
    ids = seed.objects(400_000, 490)
    seed.fan(ids)
    seed.many_steps_on_each(ids, 100, agent)
    assert confirm_one_step(time_deletion(ids))["remaining_count"] == len(ids)

    print("a step on each of many objects")
    ids = seed.objects(500_000, LIMIT // 3)
    seed.fan(ids)
    seed.step_on_each(ids[1:], "drain", agent)
    assert confirm_one_step(time_deletion(ids))["remaining_count"] == len(ids) - 1
