#!/usr/bin/env python3
"""Refills an inventory that has a long history, with refusals between the registrations.

This counts the rows that Postgres reads, since that doesn't depend on how busy the machine is.
"""
import sys

sys.dont_write_bytecode = True
import seed
from database import rows_read, sql, stop_autovacuum
from service import Client, server

REMOVED, COUNT = 250_000, 1_000

# Postgres rightly scans a table while it's small, which comes to about 400 here. If it goes on
# scanning, that's over 2,000, and grows with the count.
MOST_READS_EACH = 1_000


def reads_each(refusals_first, refusals_each):
    """Registers an owner and its dependents, and then deletes them."""
    sql("vacuum analyze object, link, step, deletion")

    # The owner's id ends in 001, as if no others had come before it.
    sql("select setval('object_id_seq', (select max(id) / 1000 * 1000 + 1000 from object))")
    before = rows_read()
    with server() as port:
        admin = Client(port)
        owner = admin.add("ns")["id"]
        for n in range(COUNT):
            for _ in range(refusals_each + (refusals_first if n == 0 else 0)):
                status, refusal = admin.call("POST", "/objects", {"kind": "App", "name": "ns"})
                assert (status, refusal["code"]) == (409, "name_taken")
            admin.add(f"pod-{n}", [owner])
    reads = rows_read() - before

    with server() as port:
        assert Client(port).delete(owner)["status"] == "finished"
    return reads // COUNT


with server():
    # Autovacuum ignores new rows while they're under a tenth of a table.
    stop_autovacuum()
    seed.removed_objects(range(1, REMOVED + 1))

found = {refusals: reads_each(*refusals) for refusals in [(0, 1), (1, 1), (0, 3)]}
print("rows read for each object, by the refusals at the start and before each:", found)
assert max(found.values()) <= MOST_READS_EACH, found
