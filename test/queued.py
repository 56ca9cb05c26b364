#!/usr/bin/env python3
"""Queues each kind of edit behind a deletion of its object, through two copies of the server.

The object is still live when the edit arrives, so the edit is only refused if it looks after it has
had its turn. This holds the lock itself until both are waiting, so the order is never left to luck.
"""
import contextlib
import os
import subprocess
import sys
import time
from concurrent.futures import ThreadPoolExecutor

sys.dont_write_bytecode = True
from service import Client, server

LOCK_KEY = 1  # as in src/turns.stet
COUNT_WAITING = """
    select count(*) from pg_locks where not granted and pg_backend_pid() = any(pg_blocking_pids(pid))
    """


@contextlib.contextmanager
def lock_held():
    """Holds up all changes until the block ends. Yields a function that waits for them to queue."""
    command = ["psql", "-qAt", "-v", "ON_ERROR_STOP=1", os.environ["DATABASE_URL"]]
    with subprocess.Popen(command, stdin=subprocess.PIPE, stdout=subprocess.PIPE, text=True) as psql:

        def ask(query):
            print(query + ";", file=psql.stdin, flush=True)
            return psql.stdout.readline()

        def wait_for_queue(size):
            deadline = time.monotonic() + 20
            while int(ask(COUNT_WAITING)) != size:
                assert time.monotonic() < deadline, "a change didn't wait for its turn"
                time.sleep(0.02)

        ask(f"select pg_advisory_lock({LOCK_KEY})")
        yield wait_for_queue
        ask(f"select pg_advisory_unlock({LOCK_KEY})")


with server(0) as first, server(1) as second, ThreadPoolExecutor(2) as pool:
    admin = Client(first)
    admin.add_agent("storage")
    api = admin.add("api")["id"]

    for number, (code, method, path, body) in enumerate([
        ("doomed", "POST", "/objects/{disk}/steps", {"name": "snapshot", "agent": "storage"}),
        ("doomed", "DELETE", "/objects/{disk}/steps/{step}", None),
        ("doomed", "PUT", "/objects/{disk}/owners/{api}", None),
        ("doomed", "DELETE", "/objects/{disk}/owners/{web}", None),
        ("doomed", "PUT", "/objects/{disk}/protection", None),
        ("owner_doomed", "PUT", "/objects/{api}/owners/{disk}", None),
    ]):
        web = admin.add(f"web-{number}")["id"]
        disk = admin.add(f"disk-{number}", [web], [{"name": "detach", "agent": "storage"}])
        path = path.format(web=web, api=api, disk=disk["id"], step=disk["steps"][0]["id"])
        confirmation = admin.ok("GET", f"/objects/{web}/preview")["confirmation"]

        with lock_held() as wait_for_queue:
            deletion = pool.submit(Client(first).ok, "POST", "/deletions", confirmation)
            wait_for_queue(1)
            edit = pool.submit(Client(second).call, method, path, body)
            wait_for_queue(2)

        status, refusal = edit.result()
        assert status == 409 and refusal["code"] == code, (method, path, status, refusal)
        expected = dict(disk, state="doomed", deletion_id=deletion.result()["id"])
        assert admin.ok("GET", f"/objects/{disk['id']}") == expected, (method, path)
