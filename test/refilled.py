#!/usr/bin/env python3
"""Deletes an application from an inventory that was empty when Postgres last took its statistics.

This counts the rows that Postgres reads, since that doesn't depend on how busy the machine is.
"""
import sys
import time

sys.dont_write_bytecode = True
from service import Client, server, sql

COUNT = 1_000
MOST_READS_EACH = 200  # A plan that scans a whole table for each object reads thousands.


def rows_read():
    """A connection only has to report its reads as it closes, so the server has to be stopped."""
    deadline = time.monotonic() + 20
    while sql("""
        select count(*) from pg_stat_activity where datname = current_database()
          and backend_type = 'client backend' and pid <> pg_backend_pid()
        """) != "0":
        assert time.monotonic() < deadline, "the server's connections didn't close"
        time.sleep(0.1)

    return int(sql("""
        select (select sum(seq_tup_read) from pg_stat_user_tables)
          + (select sum(idx_tup_read) from pg_stat_user_indexes)
        """))


def add_application(admin, name, count):
    """Adds objects that each own ten more, and returns the root's id."""
    ids = [admin.add(name)["id"]]
    for n in range(1, count):
        ids.append(admin.add(f"{name}-{n}", [ids[n // 10]])["id"])
    return ids[0]


def delete(admin, root_id):
    confirmation = admin.ok("GET", f"/objects/{root_id}/preview")["confirmation"]
    assert admin.ok("POST", "/deletions", confirmation)["status"] == "finished"


with server() as port:
    # Autovacuum may take a minute to notice new rows, and ignores them if they're under a tenth.
    for table in ["object", "link", "step"]:
        sql(f"alter table {table} set (autovacuum_enabled = false)")
    delete(Client(port), add_application(Client(port), "first", 300))

sql("analyze object, link, step")
before = rows_read()
with server() as port:
    delete(Client(port), add_application(Client(port), "second", COUNT))

reads_each = (rows_read() - before) // COUNT
assert reads_each <= MOST_READS_EACH, f"{reads_each} rows were read for each object"
