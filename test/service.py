"""What the scripts share: a running copy of the built server, and a client for it."""
import collections
import contextlib
import http.client
import json
import os
import subprocess
import time

ADMIN_TOKEN = "the-admin-token-for-scripts"

Account = collections.namedtuple("Account", ["id", "token"])


class Client:
    """One connection, so a thread needs its own."""

    def __init__(self, port, token=ADMIN_TOKEN):
        self.connection = http.client.HTTPConnection("127.0.0.1", port, timeout=90)
        self.headers = {"authorization": f"Bearer {token}", "content-type": "application/json"}

    def call(self, method, path, body=None):
        """Returns the reply's status and its JSON."""
        self.connection.request(method, path, body and json.dumps(body), self.headers)
        reply = self.connection.getresponse()
        return reply.status, json.loads(reply.read() or "null")

    def ok(self, method, path, body=None):
        status, reply = self.call(method, path, body)
        assert status in (200, 201, 204), (method, path, status, reply)
        return reply

    def add_account(self, name, role):
        account_id = self.ok("POST", "/accounts", {"name": name, "role": role})["id"]
        return Account(account_id, self.new_token(account_id))

    def add_agent(self, name):
        return self.add_account(name, "agent")

    def new_token(self, account_id):
        return self.ok("POST", f"/accounts/{account_id}/token")["token"]

    def add(self, name, owner_ids=(), steps=()):
        body = {"kind": "App", "name": name, "owner_ids": list(owner_ids), "steps": list(steps)}
        return self.ok("POST", "/objects", body)

    def preview(self, root_id):
        return self.ok("GET", f"/objects/{root_id}/preview")

    def confirm(self, preview):
        """Returns the new deletion."""
        return self.ok("POST", "/deletions", preview["confirmation"])

    def delete(self, root_id):
        return self.confirm(self.preview(root_id))

    def finish(self, step_id):
        self.ok("PUT", f"/steps/{step_id}/confirmation")


@contextlib.contextmanager
def server(copy=0):
    """Runs a copy of the server until the block ends, and yields its port."""
    port = int(os.environ["PORT"]) + copy
    environment = dict(os.environ, PORT=str(port), ADMIN_TOKEN=ADMIN_TOKEN)
    with open(f"server-{copy}.log", "w+") as log:
        process = subprocess.Popen([os.environ["PROGRAM"]], env=environment, stderr=log)
        try:
            wait_until_listening(port, process)
            yield port
        except BaseException:
            log.seek(0)
            print(*[line for line in log if "audit" not in line][-20:], sep="")
            raise
        finally:
            process.terminate()
            process.wait()


def wait_until_listening(port, process):
    deadline = time.monotonic() + 60
    while True:
        try:
            return Client(port).ok("GET", "/accounts")
        except ConnectionError:
            assert process.poll() is None and time.monotonic() < deadline, "it didn't start"
            time.sleep(0.1)


def timed(label, send, *arguments):
    """Calls one of a client's methods, and prints how long that took."""
    started = time.monotonic()
    reply = send(*arguments)
    print(f"  {label}: {time.monotonic() - started:.2f} s", flush=True)
    return reply
