"""Starts and calls the built server, and reaches its database, for the scripts beside this file."""
import contextlib
import http.client
import json
import os
import subprocess
from decimal import Decimal

PAYROLL = "the admin's token for scripts"


class Server:
    def __init__(self, port, process):
        self.port, self.process = port, process

    def send(self, method, path, body=None, token=PAYROLL, key=None):
        """Returns the reply's status and its JSON, in which money is a Decimal."""
        headers = {"Content-Type": "application/json", "Authorization": f"Bearer {token}"}
        if key:
            headers["Idempotency-Key"] = key
        with contextlib.closing(http.client.HTTPConnection("127.0.0.1", self.port, timeout=150)) as connection:
            connection.request(method, path, None if body is None else json.dumps(body), headers)
            reply = connection.getresponse()
            text = reply.read()
        return reply.status, json.loads(text, parse_float=Decimal) if text else None

    def call(self, method, path, body=None, token=PAYROLL, key=None):
        """Like send, for a request that has to succeed."""
        status, reply = self.send(method, path, body, token, key)
        assert 200 <= status < 300, (method, path, status, reply)
        return reply

    def hire(self, name):
        """Returns the new account's id and token."""
        account = self.call("POST", "/accounts", {"name": name, "role": "employee"})["id"]
        return account, self.call("POST", f"/accounts/{account}/token")["token"]


@contextlib.contextmanager
def running(copy=0, **overrides):
    port = int(os.environ["PORT"]) + copy
    settings = {**os.environ, "PORT": str(port), "ADMIN_TOKEN": PAYROLL, **overrides}
    process = subprocess.Popen([os.environ["PROGRAM"]], env=settings, stdout=subprocess.PIPE, text=True)
    try:
        assert process.stdout.readline().startswith("ready"), "the server didn't start"
        yield Server(port, process)
    finally:
        process.terminate()
        process.wait()


def psql(*arguments):
    return ["psql", "-qAt", "-v", "ON_ERROR_STOP=1", *arguments, os.environ["DATABASE_URL"]]


def sql(*statements):
    return subprocess.check_output(psql(*(f"--command={each}" for each in statements)), text=True).strip()


@contextlib.contextmanager
def holding(statement):
    """Runs the statement in a transaction, which keeps its locks until the block ends and is then rolled back."""
    with subprocess.Popen(psql(), stdin=subprocess.PIPE, stdout=subprocess.PIPE, text=True) as holder:
        print(f"begin; {statement}; select 'held';", file=holder.stdin, flush=True)
        assert holder.stdout.readline() == "held\n", statement
        yield
    assert holder.returncode == 0, statement
