#!/usr/bin/env python3
"""Deletes an object that running deletions had spared, so that they'd all come to wait for it.

Its last step can then set all of them going in one change, so there's a limit on their size too.
"""
import itertools
import sys

sys.dont_write_bytecode = True
import seed
from service import Client, server

LIMIT = 50_000  # objects, links and steps
first_ids = itertools.count(100_000, 100_000)


def add_live(count):
    """Returns the ids of some new objects."""
    return seed.objects(next(first_ids), count, seed.SHORT_NAMES)


def add_running_chain(count):
    """Adds a deletion of a chain that has a step at its bottom, and returns the chain's ids."""
    ids = add_live(count)
    seed.chain(ids)
    seed.step_on_each(ids[-1:], "drain", dns)
    seed.running_deletion(ids)
    return ids


def add_shared(owner_ids):
    """Adds a live application, and a config with a step that it shares with these doomed owners."""
    app, config = add_live(2)
    seed.links(f"select unnest(array{[app, *owner_ids]}), {config}")
    seed.step_on_each([config], "revoke", dns)
    return app, config


def expect_too_large(label, app, config):
    step_ids = [step["id"] for step in Client(port).ok("GET", f"/objects/{config}")["steps"]]
    confirmation = {"root_id": app, "object_ids": [app, config], "step_ids": step_ids}
    for status, reply in [
        Client(port).call("GET", f"/objects/{app}/preview"),
        Client(port).call("POST", "/deletions", confirmation),
    ]:
        assert (status, reply.get("code")) == (422, "cascade_too_large"), (label, status)


def confirm_steps(object_id):
    for step in Client(port).ok("GET", f"/objects/{object_id}")["steps"]:
        Client(port, dns.token).finish(step["id"])


with server() as port:
    dns = Client(port).add_agent("dns")

    # A chain of n counts as 2n + 1, with its step and its link to the config.
    chains = [add_running_chain(10_000) for _ in range(3)]
    app, config = add_shared([chain[-1] for chain in chains])
    expect_too_large("several deletions", app, config)

    # They don't come to wait for an object that's spared again.
    [other] = add_live(1)
    Client(port).ok("PUT", f"/objects/{config}/owners/{other}")
    assert Client(port).delete(app)["object_count"] == 1

    # Unlinking it from one of them is a way out.
    Client(port).ok("DELETE", f"/objects/{config}/owners/{chains[0][-1]}")
    assert Client(port).delete(other)["object_count"] == 2

    upper, lower = add_running_chain(15_000), add_running_chain(15_000)
    seed.links(f"values ({upper[-1]}, {lower[0]})")
    expect_too_large("a deletion that waits for another", *add_shared([lower[-1]]))

    chain = add_running_chain(600)
    seed.many_steps_on_each(chain, 90, dns)
    expect_too_large("many steps", *add_shared([chain[-1]]))

    chains, spared = [add_running_chain(100) for _ in range(2)], add_live(250)
    for chain in chains:
        seed.links(f"select a, b from {seed.series(chain)} a, {seed.series(spared)} b")
    expect_too_large("many links to what they spare", *add_shared([chain[-1] for chain in chains]))

    chain = add_running_chain(LIMIT // 2 - 1)
    seed.many_steps_on_each(chain[-1:], 2, dns)
    expect_too_large("one over the limit", *add_shared([chain[-1]]))

    # Exactly the limit is allowed, and all of it finishes.
    chain = add_running_chain(LIMIT // 2 - 1)
    seed.many_steps_on_each(chain[-1:], 1, dns)
    app, config = add_shared([chain[-1]])
    deletion = Client(port).delete(app)
    confirm_steps(config)
    confirm_steps(chain[-1])
    for finished_id in [deletion["id"], chain[0]]:
        assert Client(port).ok("GET", f"/deletions/{finished_id}")["status"] == "finished"
