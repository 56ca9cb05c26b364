#!/usr/bin/env python3
"""Hands over a deletion of a thousand volumes partway through, and has the new agent finish it."""
import sys

sys.dont_write_bytecode = True
import seed
from service import Client, server

HANDOVER = {"from": "storage", "agent": "spare", "reason": "storage is retired"}


def all_ids(client, path):
    page = client.ok("GET", path)
    ids = [item["id"] for item in page["items"]]
    while "next" in page:
        page = client.ok("GET", f"{path}?after={page['next']}")
        ids += [item["id"] for item in page["items"]]
    return ids


def finish_all(agent, step_ids):
    for step_id in step_ids:
        agent.finish(step_id)


with server() as port:
    admin = Client(port)
    agents = {name: admin.add_agent(name) for name in ["storage", "spare"]}
    storage, spare = Client(port, agents["storage"].token), Client(port, agents["spare"].token)

    steps = [{"name": "wipe", "agent": "storage"}]
    live, unrelated = admin.add("live", steps=steps), admin.add("unrelated", steps=steps)
    admin.delete(unrelated["id"])
    ids = seed.objects(100_000, 1_001)
    seed.fan(ids)
    seed.step_on_each(ids, "snapshot", agents["storage"])
    deletion = f"/deletions/{Client(port).delete(ids[0])['id']}"
    finish_all(storage, all_ids(storage, "/steps/due")[-10:])

    assert admin.ok("POST", f"{deletion}/handover", HANDOVER) == {"count": 991}
    assert admin.ok("POST", f"{deletion}/handover", HANDOVER) == {"count": 0}
    offered = all_ids(spare, "/steps/due")
    assert len(offered) == 990 and all_ids(storage, "/steps/due") == [unrelated["steps"][0]["id"]]
    assert admin.ok("GET", f"/objects/{live['id']}") == live

    finish_all(spare, offered)
    [last] = all_ids(spare, "/steps/due")
    finish_all(spare, [last])
    assert Client(port).ok("GET", deletion)["status"] == "finished"
    assert all_ids(Client(port), f"{deletion}/objects") == list(ids)
