"""Holds the lock by which changes take turns, so that their order is never left to luck."""
import contextlib
import subprocess
import time
from concurrent.futures import ThreadPoolExecutor

from database import psql
from service import Client

LOCK_KEY = 1  # as in src/turns.stet
COUNT_WAITING = """
    select count(*) from pg_locks where not granted and pg_backend_pid() = any(pg_blocking_pids(pid))
    """


@contextlib.contextmanager
def lock_held():
    """Holds up all changes until the block ends. Yields a function that waits for them to queue."""
    with subprocess.Popen(psql(), stdin=subprocess.PIPE, stdout=subprocess.PIPE, text=True) as holder:

        def ask(query):
            print(query + ";", file=holder.stdin, flush=True)
            return holder.stdout.readline()

        def wait_for_queue(size):
            deadline = time.monotonic() + 20
            while int(ask(COUNT_WAITING)) != size:
                assert time.monotonic() < deadline, "a change didn't wait for its turn"
                time.sleep(0.02)

        ask(f"select pg_advisory_lock({LOCK_KEY})")
        yield wait_for_queue
        ask(f"select pg_advisory_unlock({LOCK_KEY})")


def queue_behind(ahead, *behind):
    """Makes changes wait behind one that has to succeed, and then lets them all take their turns.

    Each is a client, a method, a path and any body. Returns the JSON of the one ahead, and then
    the status and the JSON of each of the others.
    """
    with ThreadPoolExecutor(1 + len(behind)) as pool:
        with lock_held() as wait_for_queue:
            replies = [pool.submit(Client.ok, *ahead)]
            wait_for_queue(1)
            replies += [pool.submit(Client.call, *change) for change in behind]
            wait_for_queue(len(replies))
        return [reply.result() for reply in replies]
