"""What the scripts share: a running copy of the built server, a client for it, and its database."""
import collections
import contextlib
import http.client
import json
import os
import subprocess
import time

ADMIN_TOKEN = "the-admin-token-for-scripts"
LOCK_KEY = 1  # as in src/turns.stet
COUNT_WAITING = """
    select count(*) from pg_locks where not granted and pg_backend_pid() = any(pg_blocking_pids(pid))
    """

Account = collections.namedtuple("Account", ["id", "token"])


class Client:
    """One connection, so a thread needs its own."""

    def __init__(self, port, token=ADMIN_TOKEN):
        self.connection = http.client.HTTPConnection("127.0.0.1", port, timeout=90)
        self.headers = {"authorization": f"Bearer {token}", "content-type": "application/json"}

    def call(self, method, path, body=None):
        """Returns the reply's status and its JSON."""
        self.connection.request(method, path, body and json.dumps(body), self.headers)
        reply = self.connection.getresponse()
        return reply.status, json.loads(reply.read() or "null")

    def ok(self, method, path, body=None):
        status, reply = self.call(method, path, body)
        assert status in (200, 201, 204), (method, path, status, reply)
        return reply

    def add_account(self, name, role):
        account_id = self.ok("POST", "/accounts", {"name": name, "role": role})["id"]
        return Account(account_id, self.new_token(account_id))

    def add_agent(self, name):
        return self.add_account(name, "agent")

    def new_token(self, account_id):
        return self.ok("POST", f"/accounts/{account_id}/token")["token"]

    def add(self, name, owner_ids=(), steps=()):
        body = {"kind": "App", "name": name, "owner_ids": list(owner_ids), "steps": list(steps)}
        return self.ok("POST", "/objects", body)

    def preview(self, root_id):
        return self.ok("GET", f"/objects/{root_id}/preview")

    def confirm(self, preview):
        """Returns the new deletion."""
        return self.ok("POST", "/deletions", preview["confirmation"])

    def delete(self, root_id):
        return self.confirm(self.preview(root_id))

    def finish(self, step_id):
        self.ok("PUT", f"/steps/{step_id}/confirmation")


@contextlib.contextmanager
def server(copy=0):
    """Runs a copy of the server until the block ends, and yields its port."""
    port = int(os.environ["PORT"]) + copy
    environment = dict(os.environ, PORT=str(port), ADMIN_TOKEN=ADMIN_TOKEN)
    with open(f"server-{copy}.log", "w+") as log:
        process = subprocess.Popen([os.environ["PROGRAM"]], env=environment, stderr=log)
        try:
            wait_until_listening(port, process)
            yield port
        except BaseException:
            log.seek(0)
            print(*[line for line in log if "audit" not in line][-20:], sep="")
            raise
        finally:
            process.terminate()
            process.wait()


def wait_until_listening(port, process):
    deadline = time.monotonic() + 60
    while True:
        try:
            return Client(port).ok("GET", "/accounts")
        except ConnectionError:
            assert process.poll() is None and time.monotonic() < deadline, "it didn't start"
            time.sleep(0.1)


def psql():
    return ["psql", "-qAt", "-v", "ON_ERROR_STOP=1", os.environ["DATABASE_URL"]]


def sql(statements):
    """Returns what they print."""
    return subprocess.check_output([*psql(), "-c", statements], text=True).strip()


def rows_read():
    """A connection only has to report its reads as it closes, so the server has to be stopped."""
    deadline = time.monotonic() + 20
    while sql("""
        select count(*) from pg_stat_activity where datname = current_database()
          and backend_type = 'client backend' and pid <> pg_backend_pid()
        """) != "0":
        assert time.monotonic() < deadline, "the server's connections didn't close"
        time.sleep(0.1)

    return int(sql("""
        select (select sum(seq_tup_read) from pg_stat_user_tables)
          + (select sum(idx_tup_read) from pg_stat_user_indexes)
        """))


def seed(first_id, count, links, steps="select 0, '' where false"):
    """Adds `count` objects, and the links and steps that the queries give.

    The names are as long as they can be, and made of quotes, which JSON doubles. All of the
    objects are live, so they can't break a rule, and it's much quicker to leave those unchecked.
    """
    sql(f"""
        alter table object disable trigger user;
        alter table link disable trigger user;
        insert into object (id, kind, namespace, name, is_protected)
        select n, rpad('', 253, '"'), rpad('', 63, '"'),
          rpad(n::text, 253, '"'), false
        from generate_series({first_id}, {first_id + count - 1}) n;
        insert into link (owner_id, dependent_id) {links};
        insert into step (object_id, name, agent_id) select *, 2 from ({steps}) chosen;
        alter table object enable trigger user;
        alter table link enable trigger user
        """)


def timed(label, send, *arguments):
    """Calls one of a client's methods, and prints how long that took."""
    started = time.monotonic()
    reply = send(*arguments)
    print(f"  {label}: {time.monotonic() - started:.2f} s", flush=True)
    return reply


@contextlib.contextmanager
def lock_held():
    """Holds up all changes until the block ends. Yields a function that waits for them to queue."""
    with subprocess.Popen(psql(), stdin=subprocess.PIPE, stdout=subprocess.PIPE, text=True) as holder:

        def ask(query):
            print(query + ";", file=holder.stdin, flush=True)
            return holder.stdout.readline()

        def wait_for_queue(size):
            deadline = time.monotonic() + 20
            while int(ask(COUNT_WAITING)) != size:
                assert time.monotonic() < deadline, "a change didn't wait for its turn"
                time.sleep(0.02)

        ask(f"select pg_advisory_lock({LOCK_KEY})")
        yield wait_for_queue
        ask(f"select pg_advisory_unlock({LOCK_KEY})")
