#!/usr/bin/env python3
"""Deletes an object that running deletions had spared, so that they'd all come to wait for it.

Its last step can then set all of them going in one change, so there's a limit on their size too.
"""
import itertools
import sys

sys.dont_write_bytecode = True
from service import Client, server, sql

first_ids = itertools.count(100_000, 100_000)


def unchecked(statements):
    """Writes rows that keep the rules, without the minutes that it takes to check them."""
    off, on = ("".join(f"alter table {table} {verb} trigger user;"
                       for table in ["object", "link", "step", "deletion"])
               for verb in ["disable", "enable"])
    sql(f"{off} {statements}; {on}")


def add_live(count):
    """Returns the ids of some new objects."""
    first = next(first_ids)
    unchecked(f"""
        insert into object (id, kind, namespace, name, is_protected)
        select n, 'App', '', n, false from generate_series({first}, {first + count - 1}) n
        """)
    return range(first, first + count)


def add_running_chain(count):
    """Adds a deletion of a chain that has a step at its bottom, and returns the chain's ids."""
    ids = add_live(count)
    unchecked(f"""
        insert into link select n - 1, n from generate_series({ids[0] + 1}, {ids[-1]}) n;
        insert into step (object_id, name, agent_id) values ({ids[-1]}, 'drain', 2);
        insert into deletion (id, root_id, object_count, confirmed_by)
        values ({ids[0]}, {ids[0]}, {count}, 1);
        update object set deletion_id = {ids[0]} where id between {ids[0]} and {ids[-1]}
        """)
    return ids


def add_shared(owner_ids):
    """Adds a live application, and a config with a step that it shares with these doomed owners."""
    app, config = add_live(2)
    unchecked(f"""
        insert into link select unnest(array{[app, *owner_ids]}), {config};
        insert into step (object_id, name, agent_id) values ({config}, 'revoke', 2)
        """)
    return app, config


def expect_too_large(app, config):
    for status, reply in [
        Client(port).call("GET", f"/objects/{app}/preview"),
        Client(port).call("POST", "/deletions", {"root_id": app, "object_ids": [app, config]}),
    ]:
        assert (status, reply.get("code")) == (422, "cascade_too_large"), (app, status)


with server() as port:
    token = Client(port).add_agent("dns")

    print("several deletions, each well under the limit")
    expect_too_large(*add_shared([add_running_chain(10_000)[-1] for _ in range(3)]))
