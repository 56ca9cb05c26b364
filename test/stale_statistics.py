#!/usr/bin/env python3
"""Registers and deletes an application that's far larger than what Postgres's statistics describe.

This counts the rows that Postgres reads, since that doesn't depend on how busy the machine is.
"""
import sys

sys.dont_write_bytecode = True
from database import rows_read, sql, stop_autovacuum
from service import Client, server

COUNT = 1_000

# Postgres rightly scans a table while it has a few hundred rows, which comes to about 650 here. If
# it goes on scanning, that's thousands.
MOST_READS_EACH = 1_000


def add_application(admin, name, count):
    """Adds objects that each own ten more, and returns the root's id."""
    ids = [admin.add(name)["id"]]
    for n in range(1, count):
        ids.append(admin.add(f"{name}-{n}", [ids[n // 10]])["id"])
    return ids[0]


def reads_each(name):
    """Registers an application and deletes it, through a server that has made its plans already."""
    before = rows_read()
    with server() as port:
        admin = Client(port)
        for n, count in enumerate([3] * 10 + [COUNT]):
            root_id = add_application(admin, f"{name}{n}", count)
            assert admin.delete(root_id)["status"] == "finished"
    return (rows_read() - before) // COUNT


with server() as port:
    # Autovacuum may take a minute to notice new rows, and ignores them if they're under a tenth.
    stop_autovacuum()
    tiny = add_application(Client(port), "tiny", 20)

found = {}
sql("analyze object, link, step")
found["a few objects"] = reads_each("a")

with server() as port:
    assert Client(port).delete(tiny)["status"] == "finished"
sql("analyze object, link, step")
found["nothing"] = reads_each("b")

sql("vacuum analyze object, link, step")
found["nothing, and vacuumed"] = reads_each("c")

with server() as port:
    for n in range(200):
        Client(port).add(f"lone-{n}")
sql("analyze object, link, step")
found["objects with no links"] = reads_each("d")

print("rows read for each object, by what Postgres last saw:", found)
assert max(found.values()) <= MOST_READS_EACH, found
